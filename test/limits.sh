#!/bin/sh
# Times 100,000 items that are fitted to corner limits, with an optimized build.
set -e
folder=$(mktemp -d)
trap 'rm -rf "$folder"' EXIT
stet build bench/limits.stet -o "$folder/limits"
timeout 600 "$folder/limits"
