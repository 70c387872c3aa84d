#!/bin/sh
# Checks the optimized code on screens of an application.
set -e
folder=$(mktemp -d)
trap 'rm -rf "$folder"' EXIT

stet build bench/compare.stet -o "$folder/compare"
"$folder/compare"

# This digest came from the scan that scored every position, before there were sketches or estimates.
stet build bench/suite.stet -o "$folder/suite"
"$folder/suite" | tee "$folder/report"
grep -qx 'digest c608b5210e9fdf8f' "$folder/report"
