#!/bin/sh
# Tries a loop of every short length, which takes an optimised build.
set -e
folder=$(mktemp -d)
trap 'rm -r "$folder"' EXIT

stet build examples/every_length.stet -o "$folder/every_length"
"$folder/every_length"
