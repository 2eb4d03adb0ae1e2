#!/bin/sh
# Runs `growth --moves` of the built program, $PROGRAM, on caches whose folders were all replaced.
# Nearly every old folder matches every new one.
set -eu
export LC_ALL=C

# Takes a count of folders, and awk statements that call `add` with each of a folder's files.
replace_cache() {
  for day in 1 2; do
    awk -v count="$1" -v day=$day '
      function below(n) { state = state * 48271 % 2147483647; return state % n }
      function any_size() { return 1048576 + below(2097152) }
      function add(name, size) { printf "%.0f /cache/v%d_%05d/ %s\n", size, day, folder, name }
      BEGIN { state = 123456789 + day * day; for (folder = 0; folder < count; folder++) { '"$2"' } }
    ' > files$day
    sed 's|/ |/|' files$day | "$PROGRAM" pack - -o survey$day --force
  done
}

# Takes a limit in seconds of the processor's time, which other scripts can't use up.
find_moves() {
  (ulimit -t "$1"; "$PROGRAM" growth survey1 survey2 --moves -n 99999 > report)
  awk '/^moved/ { print $2, $4 }' report > moves
}

videos='for (i = 0; i < 20; i++) add("seg" i ".ts", any_size())'
replace_cache 16000 "$videos"
find_moves 40
[ "$(wc -l < moves)" -eq 16000 ]
