#!/bin/sh
set -e

# The check needs an optimized build, both for its time limit and to run the real vector code.
folder=$(mktemp -d)
trap 'rm -r "$folder"' EXIT

stet build tests/million_digits.stet -o "$folder/widest"
"$folder/widest"

stet build tests/million_digits.stet --no-avx512 -o "$folder/narrower"
"$folder/narrower"
