#!/bin/sh
# Checks that offers stay quick on large graphs, which takes an optimized build.
set -eu

folder=$(mktemp -d)
trap 'rm -rf "$folder"' EXIT

stet build bench/offers.stet -o "$folder/offers"
"$folder/offers"
