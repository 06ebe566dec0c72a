#!/bin/sh
# A huge sparse file is scanned and removed in the time that its data takes.
set -eu
. "$(dirname "$0")/helpers.sh"
seconds_allowed=20

mkdir -p scratch/p/d
if ! truncate -s 15T scratch/p/d/f; then
  echo "this disk can't hold a file of 15 TiB" > "$SKIP_FILE"
  exit 0
fi

for at in 0 $((7 << 40)) $(((15 << 40) - 4)); do
  printf data | dd of=scratch/p/d/f bs=1 seek="$at" conv=notrunc status=none
done

purge init scratch --keep 1s --notice 1s --depth 2
purge scan scratch > /dev/null
sleep 1
touch scratch/p/d/f
purge warn scratch > /dev/null
sleep 1
touch scratch/p/d/f  # So that the recheck and the last check read it too.
printed=$(purge remove scratch)
expect_same "$printed" 'scanned 1 file in 1 dataset
removed p/d (1 file, 15.0 TiB)'
