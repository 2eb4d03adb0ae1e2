# Pocket Disk Survey

`survey` tells you what made a disk fill up. You survey the disk today, come back later to survey it
again, and it names the few files and folders that explain the growth. A survey records every file's
path and size in a few bytes, so it's small enough to carry away and keep.

## See what grew
Build the program, and make a small folder to stand in for a disk:

    $ stet build -o survey
    $ mkdir -p tmp/disk/home/ann tmp/disk/home/bob tmp/disk/var/log
    $ truncate -s 90000 tmp/disk/home/ann/video.mp4
    $ truncate -s 500 tmp/disk/home/bob/todo
    $ truncate -s 2000 tmp/disk/var/log/app.log

To survey it, list its files with GNU find, and pack that listing:

    $ find tmp/disk -xdev -type f -printf '%s\t%P\0' | ./survey pack - -0 -o jan.survey
    Recorded 3 files (90.3 KiB) in 252 bytes, 84.0 per file.

A month later, a log has run away, a list has grown a little, and there's a new user:

    $ truncate -s 52000 tmp/disk/var/log/app.log
    $ truncate -s 600 tmp/disk/home/bob/todo
    $ mkdir tmp/disk/home/eve
    $ truncate -s 12000 tmp/disk/home/eve/mail

Survey the disk again in the same way, and ask what grew:

    $ find tmp/disk -xdev -type f -printf '%s\t%P\0' | ./survey pack - -0 -o feb.survey
    Recorded 4 files (151.0 KiB) in 271 bytes, 67.8 per file.
    $ ./survey growth jan.survey feb.survey
    +50,000  +48.8 KiB  /var/log/app.log  (was 2.0 KiB)
    +12,000  +11.7 KiB  /home/eve/  (new)
       +100     +100 B  everything else
    +62,100  +60.6 KiB  total of /  (was 90.3 KiB)

The lines above the total add up to it exactly. You can also browse one survey without the disk:

    $ ./survey ls feb.survey /home
     90,000   87.9 KiB  /home/ann/  (1 file)
     12,000   11.7 KiB  /home/eve/  (1 file)
        600      600 B  /home/bob/  (1 file)
    102,600  100.2 KiB  total of /home/  (3 files)

For a real disk, give find its mount point in place of tmp/disk.

## How far you can trust it
Stet's prover checks some of the program's rules for every input. These are proved:
- In a sound survey that's in memory, a folder's size is exactly the sum of the files beneath it.
- The growth report never names both a folder and something inside it, and its entries plus
  "everything else" equal the total change.
- Only `pack` writes files, and it replaces none unless you give `--force`.

Most of the rest is only tested, often against a plain version of the same rule. That includes:
- that `pack` records every file with its name and size, whatever the listing's order
- reading a survey of more than about 8,000 files, which is fetched from its file as it's needed
- which items a report chooses, which moves it finds, and how it's printed.

Every command that reads a survey verifies its checksum, and refuses it if it's damaged. The last
section of this page has the details.

## Commands
| Command | What it does |
|-|-|
| `pack LISTING -o SURVEY [-0] [--force]` | Makes a survey. `-` is standard input. Only `--force` replaces a survey. |
| `ls SURVEY [PATH] [-n 20]` | Shows a folder's size and its largest children. |
| `top SURVEY [PATH] [-n 10] [--folders]` | Shows the largest files, or folders, at any depth. |
| `growth BEFORE AFTER [PATH] [-n 10] [--moves] [--watch ITEM]` | Names the few items that explain the change. `--moves` sees through what moved, and `--watch` always names ITEM. |
| `dump SURVEY [-0]` | Prints the listing again, in the order of its paths. |

A listing has a line for each file, and none for folders: the size in bytes, one tab or space, and
the path. With `-0`, lines end with NUL, and names may hold line breaks. The exit code is 1 if the
input is refused, and 2 for a wrong option or a file that can't be read or written.

Every line needs its ending, even the last. Otherwise the listing is refused as cut short, which is
what a full disk does to one. A listing that stops between two lines can't be told from a whole one.

Without `-0`, either every file's line ends with CR and newline, and that CR is dropped, or none
does. Empty lines don't count. A mix is refused, since a CR may then be part of a name, as in a
Mac's `Icon\r`. This packs such a listing with its names intact:

    LC_ALL=C tr '\n' '\0' < mac.txt | ./survey pack - -0 -o mac.survey

If every name ends with a CR, the listing is taken to be from Windows, so only `-0` keeps those CRs.

`--force` replaces only an empty file, or one that begins with a survey's mark and version, even if
it's damaged further on. Any other file is refused by its first bytes, before the listing is read.

## Limits that you may meet
- Two surveys only match up if they were listed from the same place.
- Only slashes divide folders. Backslashes don't, so `C:\Users\ann\a.txt` is packed as one name in
  the root, with no warning. Change them to slashes before you pack a listing from Windows.
- Reports show control characters and bytes that aren't UTF-8 as `\xNN`, and a backslash as `\\`. A
  path that's shown with such an escape can't be pasted back as PATH or ITEM. Give its real bytes,
  as in `"$(printf '/caf\351')"` for `/caf\xe9`.
- Fifty children that grew equally get no entry, whatever `-n` is, since each is worth too little
  by the rule below. At best, the report names their folder. If that's the starting folder, or change
  is spread as thinly in another way, the report has only "everything else" and any watched item.
- If another program writes into a large survey or listing while it's being read, that's noticed by
  the file's size and time. A write that keeps both may go unseen, and give a mix of old and new.

## How growth is explained
The starting folder has the whole explanation. Each folder divides its share among its children, in
proportion to how much each grew or shrank. An item `d` levels down is worth `d / (d + 1)` of its
share, less 1% of the whole, and the report names the separate items that are worth most together.

So one runaway log is named itself, and a thousand small mails are named by their folder. A folder
that's new or gone is named whole.

An item that changed over ten times as much as its folder did, such as a rotated log, is taken to be
canceled by its neighbors. It isn't named, and such items count only for their net change. So a
large rotated log can still be named if its folder grew by a tenth of it. The starting folder's own
children are never canceled, so to see inside any folder, give its path.

The starting folder is PATH. If that's the root or isn't given, it's the deepest folder that holds
every file of both surveys, though the total's line still says `/`. So a listing of /mnt/data gets
the same entries with whole paths as from inside. With `--moves`, that folder is found once the
moves are made.

## Watching one item
`--watch ITEM` gives one file or folder an entry, however little it changed:

    $ ./survey growth jan.survey feb.survey --watch /home/bob
    +50,000  +48.8 KiB  /var/log/app.log  (was 2.0 KiB)
    +12,000  +11.7 KiB  /home/eve/  (new)
       +100     +100 B  /home/bob/  (was 500 B)
          0        0 B  everything else
    +62,100  +60.6 KiB  total of /  (was 90.3 KiB)

It counts as one of the `-n` entries. The rest are chosen by the rule above, from the items that
neither hold ITEM nor lie inside it, so if ITEM would have been named anyway, the report is the
same. If ITEM is inside a new or gone folder, or a path that changed between a file and a folder,
the rest of that goes to "everything else". If ITEM holds every file, it's the only entry.

ITEM is a whole path from the root, and has to be strictly beneath PATH. If it isn't, or there's a
second `--watch`, the exit code is 2. If neither survey has it, the exit code is 1. With `--moves`,
give a moved item by its new path. Its old path is refused with exit code 1, and the message gives
the path to watch instead. A gone folder that the moves emptied is refused too, with the message
that everything in it moved.

## Seeing through moves
A folder that moved shows up as gone and as new, which can hide the growth. `--moves` prints the
report that you'd get had the moves been made before the first survey, and then lists them:

    $ printf '3000000000 /var/db/orders\n900000000 /var/db/users\n2000000 /var/log/app.log\n' | ./survey pack - -o mar.survey
    Recorded 3 files (3.6 GiB) in 227 bytes, 75.7 per file.
    $ printf '3040000000 /data/db/orders\n900000000 /data/db/users\n52000000 /var/log/app.log\n' | ./survey pack - -o apr.survey
    Recorded 3 files (3.7 GiB) in 237 bytes, 79.0 per file.
    $ ./survey growth mar.survey apr.survey --moves
    +50,000,000  +47.7 MiB  /var/log/app.log  (was 1.9 MiB)
    +40,000,000  +38.1 MiB  /data/db/orders  (was 2.8 GiB)
              0        0 B  everything else
    +90,000,000  +85.8 MiB  total of /  (was 3.6 GiB)
    moved /var/db/ -> /data/db/  (was 3.6 GiB)

`-n` limits the list separately from the entries, and moves that aren't shown still apply. Gone and
new items are matched at any depth beneath PATH:
- Two files match if they have the same name and size, and they share that size.
- Two folders share the smaller size of each file that both have at the same relative path. They
  match, whatever their names, if that's over half of each one's size.
- A match has to share at least 1 MiB. Those that share most are taken first, and one is skipped if
  either of its items is, holds or lies inside one that's been taken.
- Of those that share equally many bytes, the first is the one whose old and new sizes add up to
  least, even if it lies inside another. So an exact match beats a larger look-alike.

A survey holds no contents, so a move is a guess:
- A copy isn't a move, since the original isn't gone.
- A renamed file isn't found. Nor is one that moved by itself and changed its size.
- Unrelated items that look alike are taken for a move.
- Path alone decides between equally good partners, such as two copies of one folder.
- An item that left PATH is simply gone. Nothing is matched at or beneath a path that's a file in one
  survey and a folder in the other.

## Size and speed
A survey of a real /usr with 126,000 files takes 7.6 bytes a file, where its listing takes 76. The
tree's shape takes two bits an item, and each distinct name is stored once, compressed. Sizes are
stored as running totals, so a folder's size is one subtraction. The top of src/survey.stet
describes the format.

The scripts in bench/ make and time a file server of ten million files, half of which have names of
their own. Its listing is 805 MB, and its survey 104 MB. These times are on four cores, with the
files in the cache:

| Command | Time | Memory |
|-|-|-|
| `pack`, in the order that find prints | 1.0 s | 510 MB |
| `pack`, shuffled | 1.2 s | 490 MB |
| `ls`, `top` or `top --folders` | 9 ms | 4 MB |
| `growth` | 23 ms | 7 MB |
| `dump` | 0.6 s | 250 MB |

Most of a report's time goes on checking every byte of the survey. `pack` takes about a second
longer from a pipe than from a file. To use fewer cores, set `STET_CORES`.

`--moves` reads all of both surveys, and packs the first again in memory if anything moved. These
times are from bench/time_moves.py, and vary by a third from run to run:

| What moved | Time | Memory |
|-|-|-|
| Nothing, on that file server | 2 s | 520 MB |
| Three million of its files, in one folder | 5 s | 1.2 GB |
| The same files, each to a folder of its own | 12 s | 2.4 GB |
| 2,000 identical folders of 20 files, each renamed | 20 ms | 14 MB |
| 300,000 identical folders of 10 files | 2 s | 500 MB |
| 300,000 folders with the same 10 file names and other sizes, a tenth of which changed | 4 s | 530 MB |
| A million uploads, each a folder of three pictures, unchanged | 9 s | 930 MB |
| The same, with 10,000 new uploads as well | 9 s | 930 MB |
| Nothing, but a cache's 16,000 folders of 20 files were replaced by 16,000 others | 8 s | 110 MB |

Folders that look alike, and also changed or were replaced, take time that grows with the square of
their number. So can a chain of nested folders above a file that changed or was replaced.

## What's proved and what's tested, in detail
The claims are beside the code, and the longer lemmas are in src/proofs/. A claim about a result
says nothing of a run that panics.

### A folder's size
These are proved for any tree of fewer than 2^31 files, as src/model.stet defines a tree:
- Running totals are written exactly as src/totals_format.stet defines them, however the work is
  divided, and each one reads back.
- Given a tree's shape and sizes, `pack` puts together a file in which a reader finds that shape and
  those sizes, if it accepts the file.
- In such a survey, the root, each child of a folder and whatever a path leads to has exactly the sum
  of the files beneath it as its size. The sizes that are read for `dump` are exact too.

The proofs about reading are of a survey in memory. One of over 64 KiB, which is about 8,000 files,
is read in place by the same code, and fetching its bytes from the file is only tested. So is the
rest of the way: that `pack` turns a listing into the right shape and sizes, that a whole sound
survey is accepted, that each item has the right name and is found by it, which items `ls` and `top`
show, their "everything else", and printing the numbers.

### The growth report
These are proved of any report that's made:
- No path in it is named twice, or along with one that's inside it. This relies on a check at run
  time, which refuses a forged survey's repeated name or name with a slash.
- Each entry's change is its item's later size less its earlier one, and the total is the starting
  folder's change. The entries plus the remainder equal the total.
- The remainder is the change in the files that no entry has, if each item's size is the sum of its
  files. That no two entries share a file is checked on every call.
- It has no more entries than you asked for.
- A watched item has exactly one entry. From a given starting folder, watching doesn't change the
  total.

None of that says that the entries explain the growth well. These are only tested:
- The entries are those that the rule above chooses, with the largest change first.
- The root's report starts at the deepest folder that holds every file, so its total is the root's,
  and the same folders in front of every path change only the paths that it shows.
- A rotated log that the rule cancels doesn't crowd out real growth.
- Watching an item that would be named anyway changes nothing.
- Each entry, watched or not, has the sizes of the item at its path, and the watched item is the one
  that you gave.
- Sound surveys always get a report, and it's printed correctly.

### Moves
With `--moves`, the program rebuilds the first survey as if the moves had been made, and the proofs
above hold of the report on that survey. That it's rebuilt correctly is only tested.

It's proved that the least that an item has to share to match is worked out as "over half of its
size, and at least 1 MiB". That every move shares that much is only tested.

Two rules are checked on every call. One is that no file, in either survey, is part of two moves,
and that check is proved to catch any overlap. The other is that the moves leave PATH's size, and so
the total, as it was.

The rest is only tested, against a plain version on generated disks. The tests cover what's gone or
new, what two items share, which matches are taken and in what order, that `--watch` doesn't change
them, and that the report is exactly what plain `growth` prints had the moves been made first. They
also check that a folder that moved unchanged is followed among look-alikes, and what's said of a
watched item that moved.

### Order, and getting every file back
That the listing's order never affects the file, and that every file comes back with its name and
size, are only tested as a whole. These parts are proved:
- A line that the fast reader accepts has the size that its digits say, and the name that follows its
  last slash. A size and a name that are put in one of `pack`'s working records read back unchanged.
- Names are sorted in groups. Each group is sorted exactly, with its repeats marked, given that no
  name has a NUL.
- Bits that are written in pieces, on several cores, join up as one string.
- When names are compressed, each byte is written as its Huffman code, and the table that decodes one
  byte at a time gives the right byte for each code.

The fast reader leaves some lines to a slower one, which is only tested. Those include every file of
10 MB or more, and every name that ends with a dot. Nor are there proofs of dividing names into
groups, gathering them into folders, or the rest of storing and decoding them, such as the faster
table that `dump` uses. The tests compare all of those with plain versions on generated disks:
however `pack` divides its work, it writes the same bytes as a plain packer, or names the same
mistake in the listing. `ls` and `top` are compared with plain versions too.

It's also only tested that a listing that stops inside a line is refused, from a file or a pipe, and
that mixed line endings are refused, whatever the order of the lines.

### Keeping a survey safe
These are proved:
- Only `pack` writes files, and without `--force` only by the call that refuses to replace one.
- With `--force`, the output is looked at again as it's replaced, and that goes ahead just if it's
  missing, is empty or begins as a survey. What another program writes there in the instant between
  the last look and the rename can still be lost.

Every run checks the CRC-32 of the whole survey, so that a damaged or incomplete one is refused. A
report is printed only once that check has passed. That's no defense against forgery: a survey
that's altered along with its checksum may give wrong answers. A file that's read in place is also
checked for a change in its size or time.

These are only tested:
- Every command refuses a damaged survey, and prints none of it.
- A write into a survey or a listing, between any two of a command's reads, never gives a mix of the
  old file and the new, unless it keeps the file's size and time. A small file is read again, and a
  large one ends the command with exit code 2.
- Damaged, forged or overwritten bytes in a survey don't make a command panic or hang. But a survey
  that's forged to repeat a huge name can use up the memory.
- `pack` doesn't replace the file that it's reading, and refuses an output that isn't a survey before
  it reads the listing.
- Input that doesn't begin as a survey, or a listing that needs `-0`, is refused without being read to
  its end.
- A kill, a power cut or a failing disk during `pack --force` leaves the old survey or the new one.
