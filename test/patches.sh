#!/bin/sh
# Times 100,000 items that make one patch, thousands or none, with an optimized build.
set -e
folder=$(mktemp -d)
trap 'rm -rf "$folder"' EXIT
stet build bench/patches.stet -o "$folder/patches"
timeout 600 "$folder/patches"
