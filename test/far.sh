#!/bin/sh
# Times a dense plot with a far road and a stray, with an optimized build.
set -e
folder=$(mktemp -d)
trap 'rm -rf "$folder"' EXIT
stet build bench/far.stet -o "$folder/far"
timeout 600 "$folder/far"
