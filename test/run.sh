#!/bin/sh
# Tries the built program, $PROGRAM, on a real disk. It runs in an empty folder.
set -eu

purge() { "$PROGRAM" --state state "$@"; }

expect_same() {
  [ "$1" = "$2" ] || { printf 'expected:\n%s\nbut got:\n%s\n' "$2" "$1"; exit 1; }
}

# Names and kinds of file that could trip a scan, and a path that's longer than PATH_MAX.
mkdir -p scratch/p/odd home
echo precious > home/file
ln -s ../../../home scratch/p/odd/link
ln home/file scratch/p/odd/hard-link
mkfifo scratch/p/odd/pipe
echo odd > "scratch/p/odd/$(printf 'a\nb\377')"
mkdir deep
echo deep > deep/file
ln -s file deep/link
for _ in $(seq 100); do
  mkdir outer
  mv deep "outer/$(printf '%0100d' 0)"
  mv outer deep
done
mv deep scratch/p/odd

purge init scratch --keep 3s --notice 1s --depth 2
expect_same "$(purge scan scratch)" 'scanned 6 files in 1 dataset'
expect_same "$(stat -c %a state)" 700
