#!/bin/sh
# Adds the package to a new game outside the project, as README.md says to. Stet has rules for an
# added package that it doesn't apply inside the project, so no other test can see a break of those.
set -e
project=$PWD
folder=$(mktemp -d)
trap 'rm -rf "$folder"' EXIT

stet new "$folder/game" tool empty
cd "$folder/game"
stet add "$project" local/ambience

awk '/^```stet/ { inside = (++count == 1); next } /^```/ { inside = 0 } inside' \
  "$project/README.md" > src/main.stet
stet build -o tmp/main
tmp/main > printed
echo "3971 bytes, now at 156" | diff - printed

sed "s#^import ambience#import local/ambience#" "$project/examples/every_call.stet" > src/main.stet
stet build -o tmp/main
tmp/main
