#!/bin/sh
# Gives an optimized receiver and relay streams of full size, and checks their reports and times.
set -e

folder=$(mktemp -d)
trap 'rm -rf "$folder"' EXIT
stet build checks/noisy_line.stet -o "$folder/noisy_line"
"$folder/noisy_line"
