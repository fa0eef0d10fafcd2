#!/bin/sh
# Checks that a large plan is soon compared with a changed wing, which takes an optimized build.
set -eu

folder=$(mktemp -d)
trap 'rm -rf "$folder"' EXIT

stet build bench/wings.stet -o "$folder/wings"
"$folder/wings"
