#!/bin/sh
# An hour of mixing, and a time for a full mixer, both take an optimised build.
. tests/programs/build.sh

build full_mix
"$folder/full_mix"
