# Pocket Disk Survey

`survey` freezes a machine's directory tree into a few bytes per file. Later, and without unpacking
it, you can browse its sizes, or compare two surveys to see what grew.

    stet build -o survey

## Try it

    $ printf '90000 /home/ann/video.mp4\n500 /home/bob/todo\n2000 /var/log/app.log\n' | ./survey pack - -o jan.survey
    $ printf '90000 /home/ann/video.mp4\n600 /home/bob/todo\n52000 /var/log/app.log\n12000 /home/eve/a\n' | ./survey pack - -o feb.survey
    $ ./survey ls feb.survey /home
     90,000   87.9 KiB  /home/ann/  (1 file)
     12,000   11.7 KiB  /home/eve/  (1 file)
        600      600 B  /home/bob/  (1 file)
    102,600  100.2 KiB  total of /home/  (3 files)
    $ ./survey growth jan.survey feb.survey
    +50,000  +48.8 KiB  /var/log/app.log  (was 2.0 KiB)
    +12,000  +11.7 KiB  /home/eve/  (new)
       +100     +100 B  everything else
    +62,100  +60.6 KiB  total of /  (was 90.3 KiB)

To survey a real tree, with GNU find:

    find /usr -xdev -type f -printf '%s\t%p\0' | ./survey pack - -0 -o usr.survey

| Command | What it does |
|-|-|
| `pack LISTING -o SURVEY [-0] [--force]` | Makes a survey. `-` is standard input. Only `--force` replaces a file. |
| `ls SURVEY [PATH] [-n 20]` | Shows a folder's size and its largest children. |
| `top SURVEY [PATH] [-n 10] [--folders]` | Shows the largest files, or folders, at any depth. |
| `growth BEFORE AFTER [PATH] [-n 10]` | Names the few items that explain the change. |
| `dump SURVEY [-0]` | Prints the listing again, in the order of its paths. |

A listing has a line for each file, and none for folders: the size in bytes, one tab or space, and
the path. With `-0`, lines end with NUL, and names may hold line breaks. The exit code is 1 if the
input is refused, and 2 for a wrong option or a file that can't be read or written.

## How growth is explained
The starting folder has the whole explanation. Each folder divides its share among its children, in
proportion to how much each grew or shrank. An item `d` levels down is worth `d / (d + 1)` of its
share, less 1% of the whole, and the report names the separate items that are worth most together.

So one runaway log is named itself, and a thousand small mails are named by their folder. A folder
that's new or gone is named whole. Changes that cancel inside a folder, such as rotated logs, don't
count. To look inside any folder, give its path.

## Size and speed
The tree's shape takes two bits an item, as unary child counts in depth-first order. Sizes are
Elias-Fano running totals, so a folder's size is one subtraction. Each distinct name is stored once,
front-coded and Huffman-coded. The top of src/survey.stet has the layout.

A real /usr of 126,000 files takes 7.6 bytes a file, and its listing 76.

The scripts in bench/ make and time a file server of ten million files, half of which have names of
their own. Its listing is 805 MB, and its survey 104 MB. On four cores, with the files in the cache:

| Command | Time | Memory |
|-|-|-|
| `pack`, in the order that find prints | 1.0 s | 510 MB |
| `pack`, shuffled | 1.2 s | 490 MB |
| `ls`, `top` or `top --folders` | 9 ms | 4 MB |
| `growth` | 23 ms | 7 MB |
| `dump` | 0.6 s | 250 MB |

Most of a report's time goes on checking every byte of the survey. `pack` takes about a second longer
from a pipe than from a file. To use fewer cores, set `STET_CORES`.

## What's proved, and what's tested
Proved:
- The growth report's entries plus its remainder equal its total, which is the later size less the
  earlier one. It has no more entries than you asked for. Printing those numbers is only tested.
- Of the candidates for that report, none is chosen twice, or along with one that it's inside.
  Finding the candidates and spelling their paths is only tested.
- Without `--force`, `pack` writes only by the call that refuses to replace a file.

Tested, against plain versions on generated disks:
- A folder's size is exactly the sum of the files beneath it, and every file comes back with its name
  and size.
- The listing's order never affects the survey file.
- No path in a growth report is inside another, and the remainder is the change in all other files.
- `ls` and `top` show the largest items, and `growth` names the items that its rule chooses.
- However `pack` divides its work, it writes the same bytes as a plain packer, or names the same
  mistake in the listing.

Also tested: a kill, a power cut or a failing disk during `pack --force` leaves the old survey or the
new one.

Checked on every run: the CRC-32 of the whole survey, so that a damaged or incomplete one is refused.
A report is worked out during that check, and printed only once it has passed. That's no defense
against forgery: a survey that's altered along with its checksum may give wrong answers. It's only
tested that a damaged or forged survey can't crash the program.
