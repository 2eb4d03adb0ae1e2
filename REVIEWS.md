# Reviews

## 2027-01-08, of commit 911abb4
One bug was found, and it's about time. No answer broke a stated rule, and nothing panicked.

### Bug: `growth --moves` takes minutes on a cache whose contents were replaced
The input is a video cache of 16,000 folders, each with seg0.ts to seg19.ts of 1 to 3 MiB. By the
second visit, 16,000 other videos have taken their place. Each survey has 320,000 files, in 1.6 MB.

    cat > cache.py <<'END'
    import random, sys
    day, count = int(sys.argv[1]), int(sys.argv[2])
    rng = random.Random(day)
    for video in range(count):
        for part in range(20):
            print(rng.randrange(1 << 20, 3 << 20), f"/cache/v{day}_{video}/seg{part}.ts")
    END
    python3 cache.py 0 16000 | ./survey pack - -o jan.survey
    python3 cache.py 1 16000 | ./survey pack - -o feb.survey
    ./survey growth jan.survey feb.survey --moves

**The right answer** is the same report, in seconds. The ticket for `--moves` asked for "seconds, not
minutes" on a disk with thirty times as many files. A throwaway C program, written for just this
input, compared every pair of folders and took all 16,000 matches in 3.2 s. Its first ten were the
ten that `survey` lists.

**The program took 122 s**, and printed nothing meanwhile. Plain `growth` takes 10 ms. With other
counts, run side by side, 4,000 folders took 5 s, 8,000 took 22 s and 24,000 took 316 s. README.md
does warn that such time grows with the square, but its one figure is 19 s for 300,000 folders.

### For the owner to decide
README.md or NOTES.md allows each of these. Each was tried, and could hurt a user.

1. **Watching an item can hide the main growth.** If /home is new, with a 50 GB /home/eve/video and a
   10-byte /home/eve/mail, `--watch /home/eve/mail` names only the 10 bytes, and the video goes to
   "everything else". That's the open question in NOTES.md. It also happens in a folder that isn't
   new: if 1,000 mailboxes each grew by 10 MB, `growth` names /var/mail/, but watching one mailbox
   leaves 99.9% of the growth unexplained.
2. **With `--moves`, watching can refuse an item that BEFORE has.** If /var/mail's only file, of 5 MB,
   moved to a home folder, `--watch /var/mail` gets "/var/mail isn't in the survey", like a typing
   mistake. The spool has no new path to give instead. And if /old moved to /data and /old/db/tmp was
   deleted, that path is refused, while /data/db/tmp, which neither survey has, gets an entry.
3. **Unrelated folders are listed as moves.** Nothing moved in the cache above, but the report lists
   16,000 moves, and doesn't itself say that they're guesses.
4. **A listing that's cut between two lines replaces a whole survey.** After
   `survey dump S | head -n 5 | survey pack - -o S --force`, a survey of 480,000 files has five. Only
   the count in `pack`'s summary shows it.
5. **A write that keeps a survey's size and time gives wrong numbers.** With eight bytes overwritten
   during a `dump`, and the time put back, it printed wrong sizes with exit code 0. The owner has
   accepted this one already.

### What else was tried
- About 57,000 `growth` reports on 9,600 generated pairs of disks, against a separate model of
  README.md's rules. They mixed PATH, `-n`, `--moves` and `--watch`, with ties, sizes around 1 MiB,
  wide folders, and files that became folders. The changes, total worth, order and moves all agreed,
  and watching an entry that was named anyway changed nothing.
- 1,400 listings of up to about 130,000 files, with names of any bytes and of up to 360 KB, and totals
  up to 2^63 - 1. Each gave the same survey when shuffled, respelled, partly repeated and piped in, on
  one to four cores. `dump` gave every file back, and `ls` and `top` had the right sizes.
- 300 cut, doubled or bit-flipped surveys, small and large. Every command that reads one refused them.
- A survey that was overwritten, cut or replaced during `dump`, and 100 kills timed across a
  `pack --force`. Outputs through links, surveys through pipes, `dump` piped into `pack` on one file,
  partly read standard input, and a full standard output.
- `--watch` repeated, empty, with `=`, with `..`, and with a name that isn't UTF-8.
- `--moves` on 150,000 look-alike folders of 20 files, where each folder moved by itself and each file
  grew by up to a tenth. It took 42 s.
