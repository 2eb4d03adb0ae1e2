#!/bin/sh
# Runs `growth --moves` of the built program, $PROGRAM, on caches whose folders were all replaced.
# Nearly every old folder matches every new one.
. "$(dirname "$0")/visits.sh"

functions='
  function below(n) { state = state * 48271 % 2147483647; return state % n }
  function any_size() { return 1048576 + below(2097152) }
  function add(name, size) { printf "%.0f /cache/v%d_%05d/%s\n", size, day, folder, name }
'

# Takes a count of folders, and awk statements that call `add` with each of a folder's files.
replace_cache() {
  cache="day = later + 1; state = 123456789 + day * day
    for (folder = 0; folder < $1; folder++) { $2 }"
  visit_twice "$cache"
}

# Prints each move's old path and its new one.
moves() { awk '/^moved/ { print $2, $4 }' report; }

# Identical folders need no search.
replace_cache 300000 'for (i = 0; i < 10; i++) add(i, 1048576)'
measure_unit 10

videos='for (i = 0; i < 20; i++) add("seg" i ".ts", any_size())'
replace_cache 16000 "$videos"
find_moves_within 20
[ "$(moves | wc -l)" -eq 16000 ]

# The folders may have more files, or subfolders, or differ in which files they have.
long='for (i = 0; i < 100; i++) add("seg" i ".ts", any_size())'
nested='for (i = 0; i < 20; i++) add("q" i % 4 "/seg" int(i / 4) ".ts", any_size())'
patchy='for (i = 0; i < 24; i++) if (below(20) > 0) add("seg" i ".ts", any_size())'
for kind in "4000 $long" "8000 $nested" "8000 $patchy"; do
  count=${kind%% *}
  replace_cache "$count" "${kind#* }"
  find_moves_within 8
  [ "$(moves | wc -l)" -eq "$count" ]
done

# There are enough of these for several rounds of each search. The moves have to be just those that
# comparing every pair gives, also where most tie, or differ by a few bytes in a terabyte.
tied='for (i = 0; i < 6; i++) add(i, (3 + below(2)) * 1048576); add(day "_" folder "/log", below(99))'
huge='for (i = 0; i < 6; i++) add(i, 2 ^ 40 + below(9999))'
sparse='for (i = 0; i < 1500; i++) if (below(5) > 0) add(i, any_size())'
for kind in "400 $videos" "400 $tied" "400 $huge" "30 $sparse"; do
  replace_cache "${kind%% *}" "${kind#* }"
  find_moves_within 8
  moves > found

  # Each line of these has a size, a folder of the cache, and a path inside that.
  for name in before after; do listing $name "$cache" | sed 's|/|/ |3' > $name.files; done
  awk '
    NR == FNR { old[$2] += $1; name[$2, count[$2]++] = $3 }
    NR != FNR { new[$2] += $1 }
    { size[$2 $3] = $1 }
    END {
      for (a in old) for (b in new) {
        shared = 0
        for (i = 0; i < count[a]; i++) {
          x = size[a name[a, i]]; y = size[b name[a, i]]
          shared += x < y ? x : y
        }
        if (2 * shared > old[a] && 2 * shared > new[b]) {
          printf "%.0f %.0f %s %s\n", shared, old[a] + new[b], a, b
        }
      }
    }
  ' before.files after.files | sort -k1,1nr -k2,2n -k3 |
    awk '!taken[$3] && !taken[$4] { taken[$3] = taken[$4] = 1; print $3, $4 }' | cmp found -
done
