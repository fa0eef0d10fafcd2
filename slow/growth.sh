#!/bin/sh
# Checks that easy searches stay quick on large graphs, which takes an optimized build.
set -eu

folder=$(mktemp -d)
trap 'rm -rf "$folder"' EXIT

stet build bench/growth.stet -o "$folder/growth"
"$folder/growth"
