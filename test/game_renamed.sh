#!/bin/sh
# A game chooses the package's name, so nothing may depend on the one that README.md uses.
exec sh test/game.sh studio/ambience
