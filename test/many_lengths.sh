#!/bin/sh
set -e

# Only a built program runs the real vector code, and runs jobs on several cores.
folder=$(mktemp -d)
trap 'rm -r "$folder"' EXIT

stet build tests/many_lengths.stet -o "$folder/widest"
"$folder/widest"

stet build tests/many_lengths.stet --no-avx512 -o "$folder/narrower"
STET_CORES=1 "$folder/narrower"
