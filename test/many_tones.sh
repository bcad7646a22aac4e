#!/bin/sh
# Few tones are hard to code at the join, so this draws thousands, which takes an optimised build.
set -e
folder=$(mktemp -d)
trap 'rm -r "$folder"' EXIT

stet build examples/many_tones.stet -o "$folder/many_tones"
"$folder/many_tones" 8000 4000
