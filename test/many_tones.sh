#!/bin/sh
# Few tones are hard to code at the join, so this draws thousands, which takes an optimised build.
. tests/programs/build.sh

build many_tones
"$folder/many_tones"
