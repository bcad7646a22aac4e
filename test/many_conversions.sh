#!/bin/sh
# An ideal conversion is slow, so trying hundreds of tones and rates takes an optimised build.
. tests/programs/build.sh

build many_conversions
"$folder/many_conversions" 300
