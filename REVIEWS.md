# Reviews

## 2027-01-08, of commit 911abb4
One bug was found, and it's about time. No answer broke a stated rule, and nothing panicked.

### Bug: `growth --moves` takes minutes on a cache whose contents were replaced
The input is a video cache of 16,000 folders, each with seg0.ts to seg19.ts of 1 to 3 MiB. By the
second visit, 16,000 other videos have taken their place. Each survey has 320,000 files, in 1.6 MB.

    cat > cache.py <<'END'
    import random, sys
    day, count = int(sys.argv[1]), int(sys.argv[2])
    rng = random.Random(day)
    for video in range(count):
        for part in range(20):
            print(rng.randrange(1 << 20, 3 << 20), f"/cache/v{day}_{video}/seg{part}.ts")
    END
    python3 cache.py 0 16000 | ./survey pack - -o jan.survey
    python3 cache.py 1 16000 | ./survey pack - -o feb.survey
    ./survey growth jan.survey feb.survey --moves

**The right answer** is the same report, in seconds. The ticket for `--moves` asked for "seconds, not
minutes" on a disk with thirty times as many files. A throwaway C program, written for just this
input, compared every pair of folders and took all 16,000 matches in 3.2 s. Its first ten were the
ten that `survey` lists.

**The program took 122 s**, and printed nothing meanwhile. Plain `growth` takes 10 ms. With other
counts, run side by side, 4,000 folders took 5 s, 8,000 took 22 s and 24,000 took 316 s. README.md
does warn that such time grows with the square, but its one figure is 19 s for 300,000 folders.

### For the owner to decide
README.md or NOTES.md allows each of these. Each was tried, and could hurt a user.

1. **Watching an item can hide the main growth.** If /home is new, with a 50 GB /home/eve/video and a
   10-byte /home/eve/mail, `--watch /home/eve/mail` names only the 10 bytes, and the video goes to
   "everything else". That's the open question in NOTES.md. It also happens in a folder that isn't
   new: if 1,000 mailboxes each grew by 10 MB, `growth` names /var/mail/, but watching one mailbox
   leaves 99.9% of the growth unexplained.
2. **With `--moves`, watching can refuse an item that BEFORE has.** If /var/mail's only file, of 5 MB,
   moved to a home folder, `--watch /var/mail` gets "/var/mail isn't in the survey", like a typing
   mistake. The spool has no new path to give instead. And if /old moved to /data and /old/db/tmp was
   deleted, that path is refused, while /data/db/tmp, which neither survey has, gets an entry.
3. **Unrelated folders are listed as moves.** Nothing moved in the cache above, but the report lists
   16,000 moves, and doesn't itself say that they're guesses.
4. **A listing that's cut between two lines replaces a whole survey.** After
   `survey dump S | head -n 5 | survey pack - -o S --force`, a survey of 480,000 files has five. Only
   the count in `pack`'s summary shows it.
5. **A write that keeps a survey's size and time gives wrong numbers.** With eight bytes overwritten
   during a `dump`, and the time put back, it printed wrong sizes with exit code 0. The owner has
   accepted this one already.

### What else was tried
- About 57,000 `growth` reports on 9,600 generated pairs of disks, against a separate model of
  README.md's rules. They mixed PATH, `-n`, `--moves` and `--watch`, with ties, sizes around 1 MiB,
  wide folders, and files that became folders. The changes, total worth, order and moves all agreed,
  and watching an entry that was named anyway changed nothing.
- 1,400 listings of up to about 130,000 files, with names of any bytes and of up to 360 KB, and totals
  up to 2^63 - 1. Each gave the same survey when shuffled, respelled, partly repeated and piped in, on
  one to four cores. `dump` gave every file back, and `ls` and `top` had the right sizes.
- 300 cut, doubled or bit-flipped surveys, small and large. Every command that reads one refused them.
- A survey that was overwritten, cut or replaced during `dump`, and 100 kills timed across a
  `pack --force`. Outputs through links, surveys through pipes, `dump` piped into `pack` on one file,
  partly read standard input, and a full standard output.
- `--watch` repeated, empty, with `=`, with `..`, and with a name that isn't UTF-8.
- `--moves` on 150,000 look-alike folders of 20 files, where each folder moved by itself and each file
  grew by up to a tenth. It took 42 s.

## 2027-01-08, a second review, of commit ffd983b
The code is the same as above. One more bug was found, again about the time that `--moves` takes. No
answer broke a stated rule, and nothing panicked.

### Bug: a few new folders make `growth --moves` take minutes on folders that moved unchanged
The input is a million uploads, each a folder of three pictures. By the second visit, each has moved
from /uploads/ID/ to /uploads/xx/ID/ with no file changed, and there are 1% more uploads.

    cat > uploads.py <<'END'
    import random, sys
    later, count, extra = map(int, sys.argv[1:])
    rng = random.Random(1)
    for _ in range(count + later * extra):
        id, size = f"{rng.getrandbits(64):016x}", rng.randrange(2 << 20, 8 << 20)
        folder = f"/uploads/{id[:2]}/{id}" if later else f"/uploads/{id}"
        for name, part in ("original", 1), ("medium", 10), ("thumb", 100):
            print(size // part, f"{folder}/{name}.jpg")
    END
    python3 uploads.py 0 1000000 10000 | ./survey pack - -o jan.survey
    python3 uploads.py 1 1000000 10000 | ./survey pack - -o feb.survey
    ./survey growth jan.survey feb.survey --moves

**The right answer** is the same report, in seconds. The ticket for `--moves` asked for "seconds, not
minutes" when three million files moved, as they did here. README.md's warning is about folders that
"look alike and also changed", and none of these changed. A throwaway Python script, written for just
this input, found the same million moves in the same order in 28 s.

**The program took 223 s.** Without the 10,000 new uploads, it takes 12 s. For a quicker trial,
100,000 uploads take 1 s with no new ones, 2.6 s with 1,000 and 11 s with 10,000.

### For the owner to decide
None of these breaks a stated rule. Each was tried, and could hurt a user.

1. **With `--moves`, a folder's exact match can lose to an unrelated larger one**, since both share
   as much, and the tie goes by path. Move /vm/web, with its 30 GB disk.img, to /pool/web, and add
   /pool/db with a 50 GB disk.img. The report says `moved /vm/web/ -> /pool/db/`, calls /pool/web/
   new, and says that db's disk grew by 20 GB. In the uploads above, 46,445 folders get the wrong
   partner, and the report puts 54 GiB of growth in /uploads/fd/, fe/ and ff/, which got 0.7 GiB.
2. **The only entry can be the folder that was surveyed.** List a disk by `find /mnt/data`, as
   README.md does /usr. If ann/app.log grew by 8 GB, and 100 other folders by 20 MB each, `growth`
   names only /mnt/data/, even with `-n 50`. README.md says that "one runaway log is named itself",
   but here that takes giving /mnt/data as PATH, or listing from inside it.
3. **No `-n` shows what's in a folder of 50 children that grew equally.** If 49 disk images each grew
   by 1 GB, `growth A B /vm -n 100` names all 49. With 50, it names none.
4. **A Windows listing with backslashes is packed with no folders, and no warning.** README.md speaks
   of listings from Windows, but `C:\Users\ann\a.txt` becomes one name in the root. Likewise, a second
   space after a size puts that file under a folder whose name is a space.
5. **A path that's shown with an escape can't be pasted back.** `ls` shows `/j/caf\xe9/`, and giving
   that as PATH gets "isn't in the survey". The same goes for a name with a backslash.
6. **A mistyped folder in `-o` is only reported once the whole listing has been read**, so with a
   pipe from find, the disk has to be listed again.

### What else was tried
- Disks beyond the benchmark: 60 million files with distinct names (a 5.3 GB listing and a 2.2 GB
  survey), 40 million files in one folder, and 20 million folders with the same file. `dump` gave each
  listing back, and `growth` and `top` found the one file that grew. Nothing took over 34 s or 10 GB.
- Injected failures of system calls: a full disk, a failed sync, rename or read, and a system without
  locks, chmod or the newer calls on files. `pack` always left the old survey or the new one, and no
  other file. With reads that kept failing, every command gave exit code 2 and no report.
- Six `pack`s at once on one output, 60 times. Without `--force` just one won, and the survey was
  always whole. 120 interrupts, terminations and hangups as a piped listing ended kept the old survey.
- Closed standard streams, a socket as input, non-blocking pipes, and 7, 64 and 256 cores.
- Options joined, bundled, repeated and shortened, `-n` from -1 to 2^63, output names that are odd or
  255 bytes long, a replaced survey's permissions, and rounded sizes at the edge of a unit.
- `--moves` on dated backups that were all replaced: 30 of 100,000 files took 2 s, and 180 of 20,000
  files took 10 s.
