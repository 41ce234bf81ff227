#!/bin/sh
# Runs the benchmark as an optimized build, so that the real vector instructions are checked too.
set -e

folder=$(mktemp -d)
trap 'rm -rf "$folder"' EXIT
stet build bench/main.stet -o "$folder/bench"
"$folder/bench"
