#!/bin/sh
# Runs the largest loops through an optimised build, since only that one has vector code.
. tests/programs/build.sh

build full_size
"$folder/full_size"

# This is the code that a processor without AVX-512 runs.
build full_size --no-avx512
"$folder/full_size"
