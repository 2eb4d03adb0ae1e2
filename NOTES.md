# Notes

## Open questions about the spec
- **May the growth report name a file?** The spec speaks of "the few folders", but also of "something inside" a folder. It names a file when that file is the explanation, such as one runaway log.
- **Which folders "explain" the growth?** The spec doesn't say. README.md gives the rule that was chosen. Changes that cancel inside a folder aren't growth, so they aren't reported.
- **What does a listing look like?** The spec doesn't say. It's a size and a path for each file, and has no lines for folders, so an empty folder isn't recorded. Sizes are taken as given: a file with two hard links counts twice if both are listed.

## Rules that must always hold
1. A folder's size is exactly the sum of the files beneath it.
2. The growth report never names both a folder and something inside it.
3. The growth report's entries plus its remainder equal the total change.
4. The listing's order never affects the survey file.
5. Every file that I listed comes back with its exact name and size.
6. A damaged survey is refused, and never gives me wrong numbers.
7. A survey that I already have is never lost or half overwritten.
