#!/bin/sh
# Runs `growth --moves` of the built program, $PROGRAM, where comparing every pair would take hours.
. "$(dirname "$0")/visits.sh"

# Takes the lines that the report should have with -n 1, without their padding.
reports() {
  find_moves 1
  printf '%s\n' "$@" > expected
  sed 's/^ *//; s/  */ /g' report | cmp expected -
}

# Of a million files, 300,000 moved, and one of those grew.
visit_twice 'for (i = 0; i < 1000000; i++) {
  top = i % 10 < 3 ? (later ? "mnt/photos" : "old") : "d" i % 10
  print 1024 + 500 * (later && i == 0), top "/e" int(i / 10) % 100 "/photo-" i
}'
reports '+500 +500 B /mnt/photos/e0/photo-0 (was 1.0 KiB)' '0 0 B everything else' \
  '+500 +500 B total of / (was 976.6 MiB)' 'moved /old/ -> /mnt/photos/ (was 293.0 MiB)'

# Identical folders were each renamed. They pair up in the order of their paths.
for count in 2000 100000; do
  visit_twice 'for (i = 0; i < 8 * '$count'; i++) {
    printf "131072 %s%06d/f%d\n", later ? "new" : "old", i / 8, i % 8
  }'
  find_moves $count
  tail -n +3 report > moves
  awk -v count=$count 'BEGIN {
    for (i = 0; i < count; i++) printf "moved /old%06d/ -> /new%06d/  (was 1.0 MiB)\n", i, i
  }' | cmp moves -
done

# Every pair of these folders matches, but a small file tells which is which.
visit_twice 'for (i = 0; i < 100000; i++) {
  folder = later ? "new" (99999 - i) : "old" i
  print 1048576, folder "/data"; print 1, folder "/id" i
}'
reports '0 0 B everything else' '0 0 B total of / (was 97.7 GiB)' \
  'moved /old0/ -> /new99999/ (was 1.0 MiB)' 'and 99,999 more moved'

# Every pair of these shares as much, so their sizes decide.
visit_twice 'for (i = 0; i < 100000; i++) {
  folder = later ? "new" (99999 - i) : "old" i
  print 1048576, folder "/a"; print 1048576, folder "/b"; print i, folder "/" folder ".log"
}'
reports '0 0 B everything else' '0 0 B total of / (was 200.0 GiB)' \
  'moved /old0/ -> /new99999/ (was 2.0 MiB)' 'and 99,999 more moved'

# The top of 200,000 nested folders was renamed.
visit_twice 'printf "1048576 %s", later ? "new" : "old"
  for (i = 0; i < 200000; i++) printf "/a"
  print "/end"'
reports '0 0 B everything else' '0 0 B total of / (was 1.0 MiB)' 'moved /old/ -> /new/ (was 1.0 MiB)'
