#!/bin/sh
# Times points that are in long rows, with an optimized build.
set -e
folder=$(mktemp -d)
trap 'rm -rf "$folder"' EXIT
stet build bench/rows.stet -o "$folder/rows"
timeout 600 "$folder/rows"
