#!/bin/sh
# Runs the README's example in a project of its own, which mustn't have to repeat the package's
# proofs. It would if a `pub` function had a `proved require`.
set -eu

package=$PWD
project=$(mktemp -d)
trap 'rm -rf "$project"' EXIT

stet new "$project/app" tool empty
cd "$project/app"
rm -f src/*.tests
sed -n '/^```stet/,/^```$/p' "$package/README.md" | grep -v '^```' > src/main.stet
stet add "$package" local/subgraph

stet run src/main.stet > ../printed
sed -n 's|.*Console.print.*// ||p' src/main.stet | diff - ../printed

stet prove > ../proved 2>&1 || { cat ../proved; exit 1; }
if grep '^Proved' ../proved; then
  echo "an importer had to prove the package's claims"
  exit 1
fi
