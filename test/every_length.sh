#!/bin/sh
# Tries a loop of every short length, which takes an optimised build.
. tests/programs/build.sh

build every_length
"$folder/every_length"
