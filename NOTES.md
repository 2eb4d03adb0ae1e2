# Notes

## Open questions
None.

## Rules that must always hold
1. A folder's size is exactly the sum of the files beneath it.
2. Every file that I listed comes back with its exact name and size.
3. The listing's order never affects the survey file, or whether its line endings are accepted.
4. A listing that stops inside a line is never packed, whatever its size, from a file or a pipe.
5. `pack` never loses or half overwrites a survey that I already have, and never replaces a file that holds anything else.
6. A damaged survey is refused, and never gives me wrong numbers.
7. The growth report never names both a folder and something inside it.
8. The growth report's entries plus its remainder equal the total change, and neither `--moves` nor `--watch` changes that total.
9. Putting the same folders in front of every path in both listings changes the root's growth report only in the paths of its entries and moves.
10. Every report with `--watch` has exactly one entry for the watched item, with its exact change.
11. Down to its total, the report of `growth --moves` is exactly what plain `growth` would print had I made those moves before taking the first survey.
12. Which moves are found follows the stated rules exactly, however many folders look alike, and no file in either survey is part of two moves.

## Other rules
### Listings and `pack`
- Sizes are taken as given, so a file with two hard links counts twice if both are listed. An empty folder isn't recorded.
- `/a/b`, `./a/b` and `a//b` are one path, which is shown as `/a/b`. Names have no longest size, and are compared byte by byte, so case matters.
- A line that's repeated counts once. Empty lines are skipped.
- A listing is refused, and nothing is written, if a line is malformed, a path has `..` or ends in a slash, a path has two sizes or is both a file and a folder, or there are no files.
- Of several bad lines, the first is named. A malformed line is named for that, and not for a CR that differs from the first file's. A last line with no ending is called cut short, whatever else is wrong with it, unless it has a NUL and so needs `-0`.
- A survey holds less than 2^63 bytes, and fewer than 2^31 files and folders.
- `pack` won't write over its listing, even with `--force`, whether that's given by name or by `< FILE`. It prints its summary to standard error.
- `--force` doesn't replace a survey of another version, or one that ends before its version. An output that's read-only, or isn't a plain file, gives exit code 2 whatever it holds.

### Reading files
- A survey or a listing of over 64 KiB is read in place, so a command fails with exit code 2 if another program writes into that file meanwhile. `dump` may have printed lines by then, and `pack` writes nothing. A smaller file is read again. `pack --force` replaces a survey whole, which doesn't disturb a reader.
- Defense against forged surveys isn't wanted, and one of 30 KB can make `growth` take 3 GB. But `growth` refuses a survey as damaged if the items that it looks at have names that no listing could give, such as one with a slash, or if two entries would share a file. `--moves` looks at every name.

### Reports
- Items of equal size, or equal change, are shown in the order of their paths. Growth is ordered by the size of the change, whatever its sign.
- Every count has commas, as in "and 1,990 more moved".
- `top --folders` may show a folder and one inside it, so it has no total.
- `dump` prints names as they are, and without `-0` it refuses a survey in which a name has a newline or ends with a CR.
- A path that was a file and is now a folder, or the reverse, is one entry in the growth report.

### `--watch` and `--moves`
- Whether a watched item is beneath PATH goes by their names alone, and is checked before either survey is opened. If neither survey has PATH, the refusal names PATH and not the item.
- An item is gone if only BEFORE has its path, and new if only AFTER has. PATH itself is neither.
- Matches that share equally many bytes and whose sizes add up to the same are taken in the order of their old paths, and then of their new ones. In that order, a folder comes before what's in it.
- A folder that the moves leave empty is no longer in BEFORE, so it's "new" if AFTER has it. A folder that they fill is in BEFORE, so it "was" the size of what moved in.
- A watched item is looked for once the moves are made. So a file that was deleted from a moved folder is watched by the path that it would have had, which neither survey has.
