#!/bin/sh
# Runs each of the README's examples in a project that imports the package, and mustn't have to
# repeat its proofs. It would if a `pub` function had a `proved require`.
set -eu

package=$PWD
project=$(mktemp -d)
trap 'rm -rf "$project"' EXIT

stet new "$project/app" tool empty
cd "$project/app"
rm -f src/*.tests
stet add "$package" local/subgraph
awk '/^```/ { file = /stet/ ? "../example" ++count ".stet" : ""; next } file { print > file }' \
  "$package/README.md"

for example in ../example*.stet; do
  cp "$example" src/main.stet
  stet run src/main.stet > ../printed
  sed -n 's|.*Console.print.*// ||p' src/main.stet | diff - ../printed

  stet prove > ../proved 2>&1 || { cat ../proved; exit 1; }
  if grep '^Proved' ../proved; then
    echo "an importer had to prove the package's claims"
    exit 1
  fi
done
