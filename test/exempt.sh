#!/bin/sh
# Exempts folders with odd names on a real disk, and lets an exemption lapse by the real clock.
set -eu
. "$(dirname "$0")/helpers.sh"

# The byte \200 isn't UTF-8, and comes before the first of é.
invalid=$(printf '\200')
lines=$(printf 'a\nb')
for folder in é "$invalid" "$lines" brief; do
  mkdir -p "scratch/$folder"
  echo data > "scratch/$folder/data"
done

purge init scratch --keep 1ms --notice 1ms --depth 1
for command in scan warn; do
  purge "$command" scratch > /dev/null
  sleep 0.1
done

for folder in é "$invalid" "$lines"; do
  purge exempt scratch "$folder" --until 2099-06-30 --reason "$folder" > /dev/null
done

until=$(date -u -d '5 seconds' +%FT%TZ)
purge exempt scratch brief --until "$until" --reason 'for a moment' > /dev/null
sleep 5
expect_same "$(purge exemptions)" 'a\x0ab until 2099-06-30T23:59:59Z (1 file, 5 B): a\x0ab
brief ended '"$until"' (1 file, 5 B): for a moment
\x80 until 2099-06-30T23:59:59Z (1 file, 5 B): \x80
é until 2099-06-30T23:59:59Z (1 file, 5 B): é'

purge unexempt "$invalid"
expect_same "$(purge remove scratch)" 'scanned 4 files in 4 datasets'
expect_same "$(purge warn scratch | tail -n 2)" '2 datasets are on the warning lists
2 expired datasets are exempt'
sleep 0.1
expect_same "$(purge remove scratch)" 'scanned 4 files in 4 datasets
removed brief (1 file, 5 B)
removed \x80 (1 file, 5 B)'
