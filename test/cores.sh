#!/bin/sh
# The largest loops have to match the same checksums however many cores share the encoding.
. tests/programs/build.sh

build full_size
for cores in 1 2 3 7; do
  STET_CORES=$cores "$folder/full_size"
done
