#!/bin/sh
# Goes from init to remove on a real disk, with odd names and kinds of file, forged times, an unpacked
# archive and a file that's open for writing.
set -eu
. "$(dirname "$0")/helpers.sh"

# Names and kinds of file that could trip a scan, and a path that's longer than PATH_MAX.
mkdir -p scratch/p/odd/empty/a/b scratch/p/odd/empty/c scratch/p/odd/empty-too home
echo precious > home/file
ln -s ../../../home scratch/p/odd/link
ln home/file scratch/p/odd/hard-link
mkfifo scratch/p/odd/pipe
echo odd > "scratch/p/odd/$(printf 'a\nb\377')"
mkdir deep
echo deep > deep/file
ln -s file deep/link
for _ in $(seq 100); do
  mkdir outer
  mv deep "outer/$(printf '%0100d' 0)"
  mv outer deep
done
mv deep scratch/p/odd

for name in touched accessed renamed forged unpacked busy; do
  mkdir "scratch/p/$name"
  echo before > "scratch/p/$name/data"
done
touch -d 1985-01-01 scratch/p/forged/data scratch/p/unpacked/data
tar -C scratch/p -cf archive.tar unpacked

# No check below depends on how quickly the machine gets from one command to the next.
purge init scratch --keep 1s --notice 1s --depth 2
expect_same "$(stat -c %a state)" 700
expect_same "$(purge warn scratch)" 'scanned 12 files in 7 datasets
0 datasets are on the warning lists'

sleep 2.1  # Long enough for the stamps to settle, too.
expect_same "$(purge warn scratch | tail -n 1)" '7 datasets are on the warning lists'
grep -qxF '  p/odd/a\x0ab\xff' "state/warnings/$(id -u).txt"

touch scratch/p/touched/data
touch -a scratch/p/accessed/data
mv scratch/p/renamed scratch/p/new-name
echo after! > scratch/p/forged/data
touch -d 1985-01-01 scratch/p/forged/data
tar -C scratch/p -xf archive.tar  # On ext4, the new file usually gets the old one's inode number.
purge scan scratch > /dev/null
expect_same "$(purge report | sed '1,/SWEEPS/d' | cut -d ' ' -f 1)" 'p/accessed
p/touched
p/unpacked'

sleep 1
exec 3>> scratch/p/busy/data
expect_same "$(purge remove scratch)" 'scanned 12 files in 7 datasets
removed p/accessed (1 file, 7 B)
kept p/busy: a program has one of its files open for writing
removed p/new-name (1 file, 7 B)
removed p/odd (6 files, 35 B)
removed p/touched (1 file, 7 B)'
expect_same "$(echo scratch/p/*)" 'scratch/p/busy scratch/p/forged scratch/p/unpacked'
expect_same "$(cat home/file)" precious
