#!/bin/sh
# Checks the optimized code on screens of an application.
set -e
folder=$(mktemp -d)
trap 'rm -rf "$folder"' EXIT

stet build bench/compare.stet -o "$folder/compare"
"$folder/compare"

stet build bench/suite.stet -o "$folder/suite"
"$folder/suite" | tee "$folder/report"

# These are the places of the scan that scored every position, before there were sketches or estimates.
grep -qx 'digest of places 2371f0e833598212' "$folder/report"
grep -qx 'digest of differences e28ac15359082920' "$folder/report"
