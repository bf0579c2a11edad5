#!/bin/sh
# Runs a few thousand studies on ladders. They take minutes unless they're optimized.
set -eu

folder=$(mktemp -d)
trap 'rm -rf "$folder"' EXIT
stet build tests/ladders/main.stet -o "$folder/ladders"
"$folder/ladders"
