#!/bin/sh
# Checks the optimized code on screens of an application.
set -e
folder=$(mktemp -d)
trap 'rm -rf "$folder"' EXIT

stet build bench/compare.stet -o "$folder/compare"
"$folder/compare"

stet build bench/suite.stet -o "$folder/suite"
"$folder/suite" | tee "$folder/report"

# These record the package's own answers, to catch any change in them. It's compare, above, that
# checks answers against a plain scan. Only update a digest when its answers are meant to change.
grep -qx 'digest of places 197b85c82b3e9e44' "$folder/report"
grep -qx 'digest of differences dfbd1c4d19183d2f' "$folder/report"
