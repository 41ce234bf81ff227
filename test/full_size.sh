#!/bin/sh
# Runs checks/full_size.stet as an optimized build, so that the real vector instructions are tried.
# It's built twice, since most machines run the version without AVX-512.
set -e

folder=$(mktemp -d)
trap 'rm -rf "$folder"' EXIT
stet build checks/full_size.stet -o "$folder/full_size"
"$folder/full_size"
stet build checks/full_size.stet --no-avx512 -o "$folder/full_size"
"$folder/full_size"
