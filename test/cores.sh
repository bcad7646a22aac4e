#!/bin/sh
# The largest loops have to match the same checksums however many cores share the encoding.
set -e
folder=$(mktemp -d)
trap 'rm -r "$folder"' EXIT

stet build examples/full_size.stet -o "$folder/full_size"
for cores in 1 2 3 7; do
  STET_CORES=$cores "$folder/full_size"
done
