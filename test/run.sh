#!/bin/sh
# Surveys a real folder with the built program, $PROGRAM. It runs in an empty folder.
set -eu

mkdir -p disk/log
printf 'hello' > 'disk/a b'
head -c 3000 /dev/zero > disk/log/app
find disk -type f -printf '%s\t%p\0' | "$PROGRAM" pack - -0 -o before
find disk -type f -printf '%s\t%p\n' | sort -r | "$PROGRAM" pack - -o reordered
cmp before reordered
