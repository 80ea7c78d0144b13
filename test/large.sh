#!/bin/sh
# Outlines a million points with an optimized build.
#
# No claim is about speed, and a search that stopped skipping the far parts of the tree would still
# be right. But it would run far past this limit, where a good run takes about half a minute.
set -e
folder=$(mktemp -d)
trap 'rm -rf "$folder"' EXIT
stet build bench/grid.stet -o "$folder/grid"
timeout 150 "$folder/grid"
