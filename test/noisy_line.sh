#!/bin/sh
# Gives an optimized receiver streams of full size, and checks its reports and its time.
set -e

folder=$(mktemp -d)
trap 'rm -rf "$folder"' EXIT
stet build bench/line.stet -o "$folder/line"
"$folder/line"
