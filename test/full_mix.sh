#!/bin/sh
# An hour of mixing, and a time for a full mixer, both take an optimised build.
set -e
folder=$(mktemp -d)
trap 'rm -r "$folder"' EXIT

stet build examples/full_mix.stet -o "$folder/full_mix"
"$folder/full_mix"
