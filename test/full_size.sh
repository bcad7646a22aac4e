#!/bin/sh
# Runs the largest loops through an optimised build, since only that one has vector code.
set -e
folder=$(mktemp -d)
trap 'rm -r "$folder"' EXIT

stet build examples/full_size.stet -o "$folder/widest"
"$folder/widest"

# This is the code that a processor without AVX-512 runs.
stet build examples/full_size.stet --no-avx512 -o "$folder/narrower"
"$folder/narrower"
