#!/bin/sh
# Runs `growth --moves` of the built program, $PROGRAM, on look-alike folders that moved unchanged.
. "$(dirname "$0")/visits.sh"

# Takes a visit's name, and the range of its uploads' numbers. Later, they're filed by their first
# digits.
uploads() {
  visit "$1" 'for (i = '"$2"'; i < '"$3"'; i++) {
    id = sprintf("%02x%06x", i % 256, i)
    folder = "uploads/" (later ? substr(id, 1, 2) "/" : "") id
    size = 2097152 + (i * 3888329) % 6291456  # No two are the same.
    print size, folder "/original.jpg"
    print int(size / 10), folder "/medium.jpg"
    print int(size / 100), folder "/thumb.jpg"
  }'
}

# Takes a count of uploads. Their moves alone are the unit of time.
start_with() {
  uploads before 0 "$1"
  uploads after 0 "$1"
  measure_unit 9999999
}

# Takes how many uploads have to be followed to their own new folders.
follows() {
  find_moves_within 4
  [ "$(awk -F/ '/^moved/ && $3 == $7' report | wc -l)" -eq "$1" ]
}

start_with 1000000
uploads after 0 1010000
follows 1000000
head -n 1 report | grep -q 'everything else$'  # The new ones are spread too thinly to be named.

# Folders with no partner may be on either side or on both, and there may be many.
start_with 150000
for range in '0 200000' '50000 150000' '25000 175000'; do
  uploads after $range
  follows $((150000 - ${range% *}))
done
