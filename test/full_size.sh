#!/bin/sh
# Runs the benchmark as an optimized build, so that the real vector instructions are checked too.
# It's built twice, since most machines run the version without AVX-512.
set -e

folder=$(mktemp -d)
trap 'rm -rf "$folder"' EXIT
stet build bench/main.stet -o "$folder/bench"
"$folder/bench"
stet build bench/main.stet --no-avx512 -o "$folder/bench"
"$folder/bench"
