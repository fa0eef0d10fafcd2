#!/bin/sh
# Runs a benchmark from an optimized build, which `stet run` doesn't make.
# Usage, from the package's folder: bench/run.sh NAME [ARGUMENT]
set -eu

name=$1
shift
folder=$(mktemp -d)
trap 'rm -rf "$folder"' EXIT

stet build "bench/$name.stet" -o "$folder/$name"
"$folder/$name" "$@"
