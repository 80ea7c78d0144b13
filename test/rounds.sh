#!/bin/sh
# Times patches that need many rounds of joining, with an optimized build.
set -e
folder=$(mktemp -d)
trap 'rm -rf "$folder"' EXIT
stet build bench/rounds.stet -o "$folder/rounds"
timeout 600 "$folder/rounds"
