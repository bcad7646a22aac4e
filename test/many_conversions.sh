#!/bin/sh
# An ideal conversion is slow, so trying hundreds of tones and rates takes an optimised build.
set -e
folder=$(mktemp -d)
trap 'rm -r "$folder"' EXIT

stet build examples/many_conversions.stet -o "$folder/many_conversions"
"$folder/many_conversions" 300
