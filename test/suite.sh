#!/bin/sh
# Checks the optimized code on screens of an application.
set -e
folder=$(mktemp -d)
trap 'rm -rf "$folder"' EXIT

stet build bench/compare.stet -o "$folder/compare"
"$folder/compare"

stet build bench/suite.stet -o "$folder/suite"
"$folder/suite" | tee "$folder/report"

# These are the places of the scan that scored every position, before there were sketches or estimates.
grep -qx 'digest of places 197b85c82b3e9e44' "$folder/report"
grep -qx 'digest of differences dfbd1c4d19183d2f' "$folder/report"
