# The scripts in test/ begin by reading this file. It stops a script at its first failure, and gives
# it a folder that's removed when it ends.
set -e
folder=$(mktemp -d)
trap 'rm -rf "$folder"' EXIT

# Makes an optimised build of one of the programs here, as $folder/NAME. Any further arguments are
# for `stet build`.
build() {
  program=$1
  shift
  stet build "tests/programs/$program.stet" "$@" -o "$folder/$program"
}
