#!/bin/sh
# Runs `growth --moves` of the built program, $PROGRAM, on look-alike folders that moved unchanged.
set -eu
export LC_ALL=C

# Takes a survey's name, the range of its uploads' numbers, and 1 if they're filed by their first digits.
uploads() {
  awk -v first="$2" -v end="$3" -v is_filed="$4" 'BEGIN {
    for (i = first; i < end; i++) {
      id = sprintf("%02x%06x", i % 256, i)
      folder = "uploads/" (is_filed ? substr(id, 1, 2) "/" : "") id
      size = 2097152 + (i * 3888329) % 6291456  # No two are the same.
      print size, folder "/original.jpg"
      print int(size / 10), folder "/medium.jpg"
      print int(size / 100), folder "/thumb.jpg"
    }
  }' | "$PROGRAM" pack - -o "$1" --force
}

# Takes a count of uploads. It times their moves alone, so that the limit suits this machine.
start_with() {
  uploads before 0 "$1" 0
  uploads after 0 "$1" 1
  start=$(date +%s)
  "$PROGRAM" growth before after --moves -n 9999999 > report
  limit=$((4 * ($(date +%s) - start + 1)))
}

# Takes how many uploads have to be followed to their own new folders.
follows() {
  timeout $limit "$PROGRAM" growth before after --moves -n 9999999 > report
  [ "$(awk -F/ '/^moved/ && $3 == $7' report | wc -l)" -eq "$1" ]
}

start_with 1000000
uploads after 0 1010000 1
follows 1000000
head -n 1 report | grep -q 'everything else$'  # The new ones are spread too thinly to be named.

# Folders with no partner may be on either side or on both, and there may be many.
start_with 150000
for range in '0 200000' '50000 150000' '25000 175000'; do
  uploads after $range 1
  follows $((150000 - ${range% *}))
done
