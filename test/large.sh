#!/bin/sh
# Runs each command of the built program, $PROGRAM, on a large disk, a wide one and a deep one.
set -eu
export LC_ALL=C

# Prints the exact number in each line of a report, and then its path or label.
numbers() { awk '{ gsub(/[,+]/, "", $1); print $1, $4 }'; }

# A million files. `growth` is added to each of the 1,000 in /d3/e07.
disk() {
  awk -v growth="$1" 'BEGIN {
    for (i = 0; i < 1000000; i++) {
      size = (i * 7919) % 65521 + (i % 10 == 3 && int(i / 10) % 100 == 7 ? growth : 0)
      printf "%d\t/d%d/e%02d/photo-%d.jpg\n", size, i % 10, int(i / 10) % 100, (i * 31) % 200003
    }
  }'
}

disk 0 > listing
"$PROGRAM" pack listing -o before
[ "$(wc -c < before)" -lt 5000000 ]  # Under five bytes a file.
sort -n listing | "$PROGRAM" pack - -o reordered
cmp before reordered
sort -k2 listing > sorted
"$PROGRAM" dump before | cmp - sorted

awk '{ sum[substr($2, 1, 4)] += $1; total += $1 }
  END { for (folder in sum) printf "%.0f %s\n", sum[folder], folder; printf "%.0f total\n", total }
' listing | sort > expected
"$PROGRAM" ls before | numbers | sort | diff expected -

sort -s -k1,1nr sorted | awk 'NR <= 40 { print $1, $2 }' > expected
"$PROGRAM" top before -n 40 | numbers | awk 'NR <= 40' | diff expected -

disk 500 | "$PROGRAM" pack - -o after
printf '500000 /d3/e07/\n0 everything\n500000 total\n' > expected
"$PROGRAM" growth before after | numbers | diff expected -
printf '500000 /d3/e07/\n0 /d3/e08/\n0 everything\n500000 total\n' > expected
"$PROGRAM" growth before after --watch d3/e08 | numbers | diff expected -

# Takes the start of the message with which the listing `bad` is refused, from a file or a pipe.
is_refused() {
  "$PROGRAM" pack bad -o unwritten 2>&1 | grep -q "^survey: $1"
  cat bad | "$PROGRAM" pack - -o unwritten 2>&1 | grep -q "^survey: $1"
  [ ! -e unwritten ]
}

head -c -3 listing > bad
is_refused "line 1000000: there's no newline at its end"

# From Windows it's the same survey, but one line that ends the other way is refused.
sed 's/$/\r/' listing | "$PROGRAM" pack - -o windows
cmp before windows
sed '900000s/$/\r/' listing > bad
is_refused 'line 900000: its ending differs'
sed '900000!s/$/\r/' listing > bad
is_refused 'line 900000: its ending differs'

# A survey may come through a pipe, and damage is found even where a command has no need to look.
"$PROGRAM" top before > expected
cat before | "$PROGRAM" top /dev/stdin | diff expected -
cp before damaged
printf 'oops' | dd of=damaged bs=1 seek=1500000 conv=notrunc 2> /dev/null
"$PROGRAM" ls damaged /d0/e00 2>&1 | grep -q 'its checksum is wrong'

# Half a million files in one folder.
awk 'BEGIN { for (i = 0; i < 500000; i++) print 2, "mail/" i }' | "$PROGRAM" pack - -o wide
"$PROGRAM" dump wide | sed 's/^2/3/' | "$PROGRAM" pack - -o wider
[ "$("$PROGRAM" ls wide mail -n 500000 | wc -l)" -eq 500001 ]
printf '500000 everything\n500000 total\n' > expected
"$PROGRAM" growth wide wider | numbers | diff expected -
printf '500000 /mail/\n0 everything\n500000 total\n' > expected
"$PROGRAM" growth wide wider --watch mail | numbers | diff expected -
{ "$PROGRAM" dump wider; echo 0 other; } | "$PROGRAM" pack - -o beside
"$PROGRAM" growth wide beside | numbers | diff expected -
printf '1 /mail/499999\n499999 everything\n500000 total\n' > expected
"$PROGRAM" growth wide wider --watch mail/499999 | numbers | diff expected -

# One file below 200,000 folders.
awk 'BEGIN { printf "1\t"; for (i = 0; i < 200000; i++) printf "/a"; print "/end" }' > listing
"$PROGRAM" pack listing -o deep
"$PROGRAM" dump deep | cmp - listing
sed 's/^1/8/' listing | "$PROGRAM" pack - -o deeper
"$PROGRAM" top deep | grep -c '/a/end$' > /dev/null
"$PROGRAM" growth deep deeper | numbers | grep -c '^7 /a/a/.*/end$' > /dev/null
{ "$PROGRAM" dump deeper; echo 0 other; } | "$PROGRAM" pack - -o beside --force
"$PROGRAM" growth deep beside | numbers | grep -c '^7 /a/a/' > /dev/null

# That's too deep for one argument, so this watches a folder that's 60,000 down.
item=$(cut -c 3-120002 listing)
printf '7 %s/\n0 everything\n7 total\n' "$item" > expected
"$PROGRAM" growth deep deeper --watch "$item" | numbers | cmp expected -
