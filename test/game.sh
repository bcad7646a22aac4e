#!/bin/sh
# Adds the package to a new game outside the project, as README.md says to, and uses it there. Stet
# has rules for an added package that it doesn't apply inside the project, so no other test can see
# one of those broken. An argument gives the package another name.
. tests/programs/build.sh

name=${1:-local/ambience}
project=$PWD

cd "$folder"
sed "s#local/ambience#$name#g" "$project/README.md" > README.md
sed "s#^import ambience#import $name#" "$project/tests/programs/every_call.stet" > every_call.stet
awk '/^```/ { file = /stet/ ? sprintf("example_%02d.stet", ++count) : ""; next }
  file { print > file }' README.md

# The command is README.md's own, so that it can't go out of date.
add=$(grep -o 'stet add [^`]*' README.md | sed 's#PATH/TO/THIS/FOLDER#"$project"#')
stet new game tool empty
cd game
eval "$add"

for program in ../example_*.stet ../every_call.stet; do
  echo "trying $(basename "$program")"
  cp "$program" src/main.stet
  stet build -o tmp/main
  tmp/main >> ../printed
done

diff - ../printed <<'END'
3971 bytes, now at 156
playing rain, light, from 3999 bytes
indoors after 96000 samples
END
