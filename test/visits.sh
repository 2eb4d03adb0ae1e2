# Helpers for the scripts that run `growth --moves`. They describe a disk by awk statements that
# print its listing, in which `later` is 0 on the visit `before` and 1 on the visit `after`.
set -eu
export LC_ALL=C

functions=''  # A script may set this to awk functions that its disks call.

# Takes a visit's name, and a disk.
listing() { awk -v visit="$1" "$functions BEGIN { later = visit == \"after\"; $2 }"; }

# Takes the same, and packs a survey with the visit's name.
visit() { listing "$1" "$2" | "$PROGRAM" pack - -o "$1" --force; }

visit_twice() {
  visit before "$1"
  visit after "$1"
}

# Takes a value for -n, and writes the file `report`.
find_moves() { "$PROGRAM" growth before after --moves -n "$1" > report; }

# Times `find_moves` on an easy case, to get a unit that suits this machine and this build.
measure_unit() {
  start=$(date +%s)
  find_moves "$1"
  unit=$(($(date +%s) - start + 1))
}

# Takes a limit in those units, and lists every move. The limit is on the processor's time, which
# other scripts can't use up.
find_moves_within() { (ulimit -t $(($1 * unit)); find_moves 9999999); }
