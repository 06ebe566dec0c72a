#!/bin/sh
# A symbolic link that's away with its folder keeps its age, and one that's made again doesn't.
set -eu
. "$(dirname "$0")/helpers.sh"

mkdir -p scratch/travels/sub scratch/remade
if [ "$(stat -c %W scratch)" = 0 ]; then
  echo 'this disk has no birth times' > "$SKIP_FILE"
  exit 0
fi

echo data > scratch/travels/data
ln -s ../data scratch/travels/sub/link
ln -s target scratch/remade/link
purge init scratch --keep 2s --notice 1h --depth 1
purge scan scratch > /dev/null
sleep 2

mv scratch/travels away
rm scratch/remade/link
purge scan scratch > /dev/null
touch -h away/sub/link away/sub away/data
mv away scratch/travels
ln -s target scratch/remade/link  # On ext4, it usually gets the old one's inode number.

purge warn scratch > /dev/null
listed=$(grep '^  ' "state/warnings/$(id -u).txt" || true)
[ "$listed" = '  travels/data
  travels/sub/link' ] || { printf 'the list has:\n%s\n' "$listed"; exit 1; }
