#!/bin/sh
# Runs the optimized vector code on screens of real sizes. The benchmarks check their own answers.
set -e
folder=$(mktemp -d)
trap 'rm -rf "$folder"' EXIT
stet build bench/main.stet -o "$folder/bench"
"$folder/bench"
stet build bench/scales.stet -o "$folder/scales"
"$folder/scales"
stet build bench/regions.stet -o "$folder/regions"
"$folder/regions"
stet build bench/ties.stet -o "$folder/ties"
for scale_count in 1 5 21; do
  "$folder/ties" one $scale_count
  "$folder/ties" all $scale_count
done
for seed in 0 1 2 3 4 5; do
  "$folder/ties" drawn $seed
done
