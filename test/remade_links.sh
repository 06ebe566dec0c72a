#!/bin/sh
# Links that are made again are new, and one that's moved out and back isn't.
set -eu
. "$(dirname "$0")/helpers.sh"

build_links() {
  mkdir -p scratch/p/in
  for name in 1 2 3; do ln -s "target$name" "scratch/p/in/$name"; done
}

build_links
if [ "$(stat -c %W scratch/p/in/1)" = 0 ]; then
  echo 'this disk has no birth times' > "$SKIP_FILE"
  exit 0
fi

purge init scratch --keep 1s --notice 1s --depth 2
purge scan scratch > /dev/null
sleep 1
expect_same "$(purge warn scratch | tail -n 1)" '1 dataset is on the warning lists'
sleep 1

rm -r scratch/p/in
build_links  # On ext4, they usually get the old ones' inode numbers.
expect_same "$(purge remove scratch)" 'scanned 3 files in 1 dataset'

sleep 1
mv scratch/p/in/1 away
purge scan scratch > /dev/null
mv away scratch/p/in/1
expect_same "$(purge warn scratch | tail -n 1)" '1 dataset is on the warning lists'
