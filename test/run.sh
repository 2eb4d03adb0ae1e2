#!/bin/sh
# Surveys a real folder with the built program, $PROGRAM. It runs in an empty folder.
set -eu

odd=$(printf 'caf\351')  # This isn't UTF-8.
mkdir -p disk/log "disk/$odd"
printf 'hello' > "disk/$odd/a b"
head -c 3000 /dev/zero > disk/log/app
find disk -type f -printf '%s\t%p\0' | "$PROGRAM" pack - -0 -o before
find disk -type f -printf '%s\t%p\n' | sort -r | "$PROGRAM" pack - -o reordered
cmp before reordered

"$PROGRAM" ls before "disk/$odd" > out
diff - out <<'END'
5  5 B  /disk/caf\xe9/a b
5  5 B  total of /disk/caf\xe9/  (1 file)
END

head -c 5000 /dev/zero >> disk/log/app
find disk -type f -printf '%s\t%p\0' | "$PROGRAM" pack - -0 -o after
"$PROGRAM" growth before after > out
diff - out <<'END'
+5,000  +4.9 KiB  /disk/log/app  (was 2.9 KiB)
     0       0 B  everything else
+5,000  +4.9 KiB  total of /  (was 2.9 KiB)
END

"$PROGRAM" growth before after --watch "disk/$odd" -n 1 > out
diff - out <<'END'
     0       0 B  /disk/caf\xe9/  (was 5 B)
+5,000  +4.9 KiB  everything else
+5,000  +4.9 KiB  total of /  (was 2.9 KiB)
END

# Output that was lost is an error.
code=0
"$PROGRAM" dump before > /dev/full || code=$?
[ "$code" = 2 ]

# However the listing is given, and by whichever name, pack never replaces it.
echo '1 a' > listing
ln listing hard
ln -s listing soft
"$PROGRAM" pack listing -o expected
for name in listing ./listing hard soft; do
  for source in "$name" - /dev/stdin; do
    for target in listing hard soft; do
      code=0
      "$PROGRAM" pack "$source" -o "$target" --force < "$name" 2> out || code=$?
      [ "$code" = 1 ]
      echo 'survey: the survey would replace its own listing' | diff - out
      echo '1 a' | cmp - "$target"
    done

    cp before copy
    "$PROGRAM" pack "$source" -o copy --force < "$name"
    cmp expected copy
  done
done

# Input that's wrong from its start is refused without being read to its end, since it may be a
# whole disk. Takes the message, and then a command, which is piped far more than a pipe holds.
refuses_early() {
  message=$1
  shift
  code=0
  { head -c 100000000 /dev/zero && touch finished; } | "$PROGRAM" "$@" 2> out || code=$?
  [ "$code" = 1 ]
  echo "survey: $message" | diff - out
  [ ! -e finished ]
}

refuses_early "/dev/stdin: this isn't a survey" ls /dev/stdin
refuses_early "/dev/stdin: this isn't a survey" top /dev/stdin
refuses_early "/dev/stdin: this isn't a survey" dump /dev/stdin
refuses_early "/dev/stdin: this isn't a survey" growth /dev/stdin after
refuses_early "/dev/stdin: this isn't a survey" growth before /dev/stdin
for source in - /dev/stdin; do
  refuses_early "line 1: there's a NUL byte. If those end the lines, use -0" pack "$source" -o new
done

# Nor is the listing read if the output isn't a survey.
truncate -s 2G huge
for target in listing soft huge; do
  refuses_early "$target isn't a survey, so --force won't replace it" pack - -0 -o "$target" --force
done

echo '1 a' | cmp - listing
[ "$(wc -c < huge)" -eq 2147483648 ]

# An output that isn't a plain file is an error, and pack doesn't wait to read it.
mkfifo pipe
for target in disk pipe /dev/null /dev/stdout; do
  code=0
  "$PROGRAM" pack listing -o "$target" --force > printed 2> out || code=$?
  [ "$code" = 2 ]
  grep -q "^survey: \"$target\": " out
done
