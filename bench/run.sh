#!/bin/sh
# Runs one benchmark with an optimized build, from the project's top.
#
# Usage: sh bench/run.sh NAME [SECONDS]
#
# It fails if bench/NAME.stet does, or if that runs for longer than SECONDS, which is 600 by default.
set -e
folder=$(mktemp -d)
trap 'rm -rf "$folder"' EXIT
stet build "bench/$1.stet" -o "$folder/$1"
timeout "${2:-600}" "$folder/$1"
