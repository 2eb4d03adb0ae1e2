// These tests run the real main on a simulated machine.
import file_details
import random
import server/scenarios {
  CommandResult, check_all_or_nothing, check_concurrent, read_file, read_file_bytes, run_command,
}
import sim
import ./plain_moves
import ./samples { File }

const january = """
  4000\t/home/ann/notes.txt
  90000\t/home/ann/video.mp4
  500\t/home/bob/todo
  2000\t/var/log/app.log
  7000\t/var/db
  4000\t/swap\n
  """

fn with_tool(scene: fn()) {
  scenarios.run(main, autostart: false, files: [("jan.txt", january), ("one.txt", "1 a\n")], scene)
}

fn refused(message: Str) -> CommandResult {
  CommandResult { exit_code: 1, stderr: "survey: {message}\n" }
}

test "pack reads a file or standard input" with scenarios {
  with_tool(() => {
    summary = CommandResult {
      stderr: "Recorded 6 files (105.0 KiB) in 292 bytes, 48.7 per file.\n",
    }

    expect run_command("pack jan.txt -o a") == summary
    expect run_command("pack - -o b", input: january) == summary
    expect run_command("pack - -0 -o c", input: january.replace("\n", "\0")) == summary
    for name in ["a", "b", "c"] { expect read_file_bytes(name) == samples.pack(january) }
  })
}

test "a bad listing is explained, and writes nothing" with scenarios {
  with_tool(() => {
    expect run_command("pack - -o a", input: "1 a\n2 b/\n")
      == refused("line 2: the path doesn't end in a file's name")
    expect run_command("pack - -o a", input: "1 a\u{1b}\n2 a\u{1b}\n")
      == refused(`/a\x1b is listed with two different sizes`)
    expect run_command("pack - -o a", input: "5 /a/b\n6 ./a//b\n")
      == refused("/a/b is listed with two different sizes")
    expect run_command("pack - -o a", input: "1 a/b\n1 a\n")
      == refused("/a is listed as a file, but has files beneath it. List only files")
    expect run_command("pack - -o a", input: "9223372036854775807 a\n1 b\n")
      == refused("the sizes add up to 2^63 bytes or more")
    expect run_command("pack - -o a") == refused("the listing has no files")
    expect run_command("pack - -o a", input: "1 a\02 b\0")
      == refused("line 1: there's a NUL byte. If those end the lines, use -0")
    expect run_command("pack - -0 -o a", input: "1 a\02 b")
      == refused("line 2: there's no NUL at its end, so the listing was cut short")
    expect run_command("pack x -o a")
      == CommandResult { exit_code: 2, stderr: "survey: \"x\": no such file or folder\n" }
    expect read_file_bytes("a") is none
  })
}

fn cut_short(line: Int) -> CommandResult {
  refused("line {line}: there's no newline at its end, so the listing was cut short")
}

test "a listing that was cut off inside a path is refused" with scenarios {
  with_january(() => {
    for output in ["a", "jan --force"] {
      expect run_command("pack - -o {output}", input: "100 /home/ann/a\n9000 /var/lo")
        == cut_short(2)
    }

    expect read_file_bytes("a") is none
    expect read_file_bytes("jan") == samples.pack(january)
  })
}

test "a name that ends with a CR is refused, and comes back whole with -0" with scenarios {
  with_tool(() => {
    lines = "0 /p/Icon\r\n5 /p/a\n"
    expect run_command("pack - -o a", input: lines) == refused(
      "line 2: its ending differs from the first file's, so a CR may be part of a name. Use -0"
    )
    expect read_file_bytes("a") is none
    expect run_command("pack - -0 -o a", input: lines.replace("\n", "\0")).exit_code == 0
    expect run_command("dump a -0") == CommandResult { stdout: "0\t/p/Icon\r\05\t/p/a\0" }
  })
}

test "a survey is replaced only with --force, and a listing never is" with scenarios {
  with_tool(() => {
    expect run_command("pack jan.txt -o a").exit_code == 0
    expect run_command("pack one.txt -o a")
      == refused("a exists already. To replace it, use --force")
    expect read_file_bytes("a") == samples.pack(january)
    expect run_command("pack one.txt -o a --force").exit_code == 0
    expect read_file_bytes("a") == samples.pack("1 a\n")
    expect run_command("pack one.txt -o ./one.txt --force")
      == refused("the survey would replace its own listing")
    expect read_file("one.txt") == "1 a\n"
  })
}

fn not_replaced(name: Str) -> CommandResult {
  refused("{name} isn't a survey, so --force won't replace it")
}

test "--force doesn't replace a listing that comes through a pipe" with scenarios {
  with_tool(() => {
    expect run_command("pack - -o jan.txt --force", input: january) == not_replaced("jan.txt")
    expect read_file("jan.txt") == january
  })
}

test "--force replaces just an empty file, or one that begins as a survey" (rest: List<u8>)
    with scenarios {
  with_tool(() => {
    start = "SURVEY\u{1}".bytes
    for matching in 0..=start.size {
      held = concat([start[..matching], rest])
      scenarios.write_file("a", held)
      result = run_command("pack one.txt -o a --force")
      if held.is_empty() or held.starts_with(start) {
        expect result.exit_code == 0 and read_file_bytes("a") == samples.pack("1 a\n")
      } else {
        expect result == not_replaced("a") and read_file_bytes("a") == held
      }
    }
  })
}

test "--force replaces a damaged survey, but not notes that start with its mark" with scenarios {
  with_tool(() => {
    scenarios.write_file("a", "SURVEY\u{1}\u{1}\u{1}")
    expect run_command("pack - -o a --force", input: "\n5 /b\r\n\r\n\n7 /a\r\n").exit_code == 0
    expect run_command("dump a") == printed(["7\t/a", "5\t/b"])
    scenarios.write_file("notes", "SURVEY of the mail server\n")
    expect run_command("pack - -o notes --force", input: "5 /a\n") == not_replaced("notes")
  })
}

test "--force keeps the old survey if the listing is refused" with scenarios {
  with_tool(() => {
    scenarios.write_file("L", "100 /home/ann/a\n9000 /var/log/app.log\n")
    expect run_command("pack L -o s").exit_code == 0
    input = each("100 /home/ann/a\n9000 /var/lo", "0 /p/Icon\r\n5 /p/a\n")
    expect run_command("pack - -o s --force", input).exit_code == 1
    expect run_command("dump s") == printed(["100\t/home/ann/a", "9000\t/var/log/app.log"])
  })
}

fn is_on_disk(bytes: [u8]) -> Bool {
  scenarios.main_host().edit_disk(disk => disk.files.any((_, held) => held == bytes))
}

test "--force doesn't replace notes that are put there while pack runs" with scenarios {
  with_tool(() => {
    held: List<u8>? = each(none, [], samples.pack(january))
    if held is some(bytes) { scenarios.write_file("a", bytes) }
    (operation, packed) = (each(1..=30), samples.pack("1 a\n"))
    (result, was_packed) = sim.pause_at_file_operation(
      operation,
      1m,
      () => run_command("pack one.txt -o a --force"),
      _ => {
        is_packed = is_on_disk(packed)
        scenarios.write_file("a", "notes")
        is_packed
      },
    )

    // Once the new survey is written beside the file, no look at it can be in one step with the
    // rename (`stet doc io.update`).
    if was_packed == false {
      expect result == not_replaced("a") and read_file("a") == "notes"
      expect operation < 30  // So none was left out.
    }
  })
}

test "an output that can't be written is an error, whatever it holds" with scenarios {
  with_tool(() => {
    scenarios.write_file("a", each([], concat(["notes"]), samples.pack(january)))
    with Disk = scenarios.SceneDisk {}, FileControl = scenarios.SceneFileControl {} {
      file_details.chmod("a", 0o444)
    }

    expect run_command("pack one.txt -o a --force")
      == CommandResult { exit_code: 2, stderr: "survey: \"a\": access is denied\n" }
  })
}

test "whatever fails, the survey is the old one or the new one" with scenarios {
  with_tool(() => {
    expect run_command("pack jan.txt -o a").exit_code == 0
    check_all_or_nothing("pack one.txt -o a --force")
  })
}

table Concurrent | arguments: Str {
  first          | "pack jan.txt -o a"
  second         | "pack one.txt -o a"
  forced         | "pack one.txt -o a --force"
}

test "two commands at once act as if one ran after the other" (
  first: Concurrent,
  second: Concurrent,
) with scenarios {
  with_tool(() => check_concurrent(first.arguments, second.arguments))
}

fn printed(lines: [Str]) -> CommandResult { CommandResult { stdout: lines.join("\n") + "\n" } }

fn with_january(scene: fn()) {
  with_tool(() => {
    scenarios.write_file("jan", samples.pack(january))
    scene()
  })
}

// Packs two listings as the surveys jan and feb.
fn with_visits(old_listing: Str, new_listing: Str, scene: fn()) {
  with_tool(() => {
    expect run_command("pack - -o jan", input: old_listing).exit_code == 0
    expect run_command("pack - -o feb", input: new_listing).exit_code == 0
    scene()
  })
}

test "ls shows children that add up to their folder" with scenarios {
  with_january(() => {
    expect run_command("ls jan") == printed([
      " 94,500   92.3 KiB  /home/  (3 files)",
      "  9,000    8.8 KiB  /var/  (2 files)",
      "  4,000    3.9 KiB  /swap",
      "107,500  105.0 KiB  total of /  (6 files)",
    ])
    expect run_command("ls jan ./home/ -n 1") == printed([
      "94,000  91.8 KiB  /home/ann/  (2 files)",
      "   500     500 B  everything else  (1 file)",
      "94,500  92.3 KiB  total of /home/  (3 files)",
    ])
    expect run_command("ls jan /var/db") == printed(["7,000  6.8 KiB  /var/db"])
  })
}

test "top shows the largest files or folders" with scenarios {
  with_january(() => {
    expect run_command("top jan -n 3") == printed([
      " 90,000   87.9 KiB  /home/ann/video.mp4",
      "  7,000    6.8 KiB  /var/db",
      "  4,000    3.9 KiB  /home/ann/notes.txt",
      "  6,500    6.3 KiB  everything else  (3 files)",
      "107,500  105.0 KiB  total of /  (6 files)",
    ])
    expect run_command("top jan --folders -n 2")
      == printed(["94,500  92.3 KiB  /home/  (3 files)", "94,000  91.8 KiB  /home/ann/  (2 files)"])
  })
}

test "a wrong path, limit or file is explained" with scenarios {
  with_january(() => {
    expect run_command("ls jan home/eve") == refused("/home/eve isn't in the survey")
    expect run_command("top jan -n 0").exit_code == 2
    expect run_command("ls jan.txt") == refused("jan.txt: this isn't a survey")
    scenarios.write_file("cut", samples.pack(january)[..100])
    expect run_command("top cut")
      == refused("cut: this survey is damaged or incomplete: its checksum is wrong")
  })
}

test "dump prints the listing, with NULs if it has to" with scenarios {
  with_tool(() => {
    expect run_command("pack - -0 -o a", input: "2 b\01 a/x\ny\0").exit_code == 0
    expect run_command("dump a") == refused(`the name x\x0ay has a line break. Use -0`)
    expect run_command("dump a -0") == CommandResult { stdout: "1\t/a/x\ny\02\t/b\0" }
    expect run_command("pack one.txt -o b").exit_code == 0
    expect run_command("dump b") == printed(["1\t/a"])
  })
}

// Its paths are spelled in several ways, /swap is there twice, and one name has to be escaped.
const untidy_january = [
  "90000 /home/ann/video.mp4",
  "7000 /home/bob/to\ndo\\x",
  "0 /empty",
  "7000 var//db",
  "7000 ./swap",
  "1048576 /var/log/app-01",
  "2000 /var/log/db.log",
  "7000 /swap",
].join("\0") + "\0"

const untidy_february = [
  "90000 /home/ann/video.mp4",
  "7000 /home/bob/to\ndo\\x",
  "0 /empty",
  "16000 /var/db/data",
  "1048576 /var/log/app-02",
  "52000 /var/log/db.log",
].join("\0") + "\0"

test "each report on an untidy listing has plain paths, escaped names and ties in order"
    with scenarios {
  with_tool(() => {
    expect run_command("pack - -0 -o jan", input: untidy_january).exit_code == 0
    expect run_command("pack - -0 -o feb", input: untidy_february).exit_code == 0
    expect run_command("ls jan -n 3") == printed([
      "1,057,576   1.0 MiB  /var/  (3 files)",
      "   97,000  94.7 KiB  /home/  (2 files)",
      "    7,000   6.8 KiB  /swap",
      "        0       0 B  everything else  (1 file)",
      "1,161,576   1.1 MiB  total of /  (7 files)",
    ])
    expect run_command("top jan -n 4") == printed([
      "1,048,576   1.0 MiB  /var/log/app-01",
      "   90,000  87.9 KiB  /home/ann/video.mp4",
      `    7,000   6.8 KiB  /home/bob/to\x0ado\\x`,
      "    7,000   6.8 KiB  /swap",
      "    9,000   8.8 KiB  everything else  (3 files)",
      "1,161,576   1.1 MiB  total of /  (7 files)",
    ])
    expect run_command("top jan --folders -n 3") == printed([
      "1,057,576   1.0 MiB  /var/  (3 files)",
      "1,050,576   1.0 MiB  /var/log/  (2 files)",
      "   97,000  94.7 KiB  /home/  (2 files)",
    ])
    expect run_command("growth jan feb") == printed([
      "+50,000  +48.8 KiB  /var/log/db.log  (was 2.0 KiB)",
      " +9,000   +8.8 KiB  /var/db/  (was a file of 6.8 KiB)",
      " -7,000   -6.8 KiB  /swap  (gone)",
      "      0        0 B  everything else",
      "+52,000  +50.8 KiB  total of /  (was 1.1 MiB)",
    ])
    expect run_command("dump jan") == refused(`the name to\x0ado\\x has a line break. Use -0`)
  })
}

const february = """
  4100\t/home/ann/notes.txt
  90000\t/home/ann/video.mp4
  12000\t/home/eve/a/b
  500\t/home/bob/todo
  52000\t/var/log/app.log
  16000\t/var/db/data\n
  """

test "growth names what changed, and its lines add up" with scenarios {
  with_visits(january, february, () => {
    expect run_command("growth jan feb") == printed([
      "+50,000  +48.8 KiB  /var/log/app.log  (was 2.0 KiB)",
      "+12,000  +11.7 KiB  /home/eve/  (new)",
      " +9,000   +8.8 KiB  /var/db/  (was a file of 6.8 KiB)",
      " -4,000   -3.9 KiB  /swap  (gone)",
      "   +100     +100 B  everything else",
      "+67,100  +65.5 KiB  total of /  (was 105.0 KiB)",
    ])
    expect run_command("growth feb jan home/eve") == printed([
      "-12,000  -11.7 KiB  /home/eve/a/  (gone)",
      "      0        0 B  everything else",
      "-12,000  -11.7 KiB  total of /home/eve/  (gone)",
    ])
    expect run_command("growth jan jan -n 1")
      == printed(["0  0 B  everything else", "0  0 B  total of /  (was 105.0 KiB)"])
    expect run_command("growth jan feb opt") == refused("/opt isn't in the survey")
    expect run_command("growth jan jan.txt") == refused("jan.txt: this isn't a survey")
    expect run_command("growth one.txt jan") == refused("one.txt: this isn't a survey")
  })
}

test "growth looks inside the one folder that was surveyed" with scenarios {
  with_tool(() => {
    for (name, log, other) in [("a", 0, 0), ("b", 8 << 30, 20 << 20)] {
      others = List.filled_by(100, i => "{other} /mnt/data/user{i}/file\n").join("")
      scenarios.write_file(name, samples.pack("{log} /mnt/data/ann/app.log\n{others}"))
    }

    expect run_command("growth a b {each("", "/", "-n 50", "--moves")}") == printed([
      " +8,589,934,592   +8.0 GiB  /mnt/data/ann/app.log  (was 0 B)",
      " +2,097,152,000   +2.0 GiB  everything else",
      "+10,687,086,592  +10.0 GiB  total of /  (was 0 B)",
    ])
  })
}

test "where nothing moved, --moves changes no answer or refusal" with scenarios {
  with_visits(january, february, () => {
    paths = ["", "home/eve", "swap", "var/db", "opt"].map(path => "jan feb {path}")
    for operands in paths + ["jan jan", "jan jan.txt", "missing feb", "jan feb -n 0"] {
      expect run_command("growth {operands} --moves") == run_command("growth {operands}")
    }
  })
}

test "--moves shows the growth that a moved file would hide" with scenarios {
  with_visits("629145600 win.img\n10 log\n", "629145600 vm/win.img\n90 log\n", () => {
    expect run_command("growth jan feb --moves") == printed([
      "+80  +80 B  /log  (was 10 B)",
      "  0    0 B  everything else",
      "+80  +80 B  total of /  (was 600.0 MiB)",
      "moved /win.img -> /vm/win.img  (was 600.0 MiB)",
    ])
  })
}

const before_moves = """
  500 /var/lib/state
  600 /home/bob/todo
  104857600 /home/vm/old.img
  2097152 /edge/kept/k
  3145728000 /var/lib/db/orders
  1048576000 /var/lib/db/users
  10485760 /var/log/app.log
  629145600 /home/bob/win.img
  2097152 /edge/half/p
  2097152 /edge/half/q
  1048575 /edge/small/s
  1048576 /edge/one/u
  3145728 /edge/a.iso
  2097152 /tie/a.b/in/f
  2097152 /tie/a/in/f
  4194304 /tie/c/g\n
  """

const after_moves = """
  500 /var/lib/state
  600 /home/bob/todo
  104857600 /home/vm/old.img
  2097152 /edge/kept/k
  3187671040 /data/db/orders
  1048576000 /data/db/users
  62914560 /var/log/app.log
  629145600 /home/vm/win.img
  2097152 /edge/half2/p
  1048576 /edge/half2/r
  1048575 /edge/small2/s
  1048576 /edge/one2/u
  3145728 /edge/b.iso
  2097152 /edge/copy/k
  2097152 /tie/x/in/f
  3145728 /tie/y/g
  5242880 /tie/z/g\n
  """

test "only --moves sees the growth inside a moved folder" with scenarios {
  with_visits(before_moves, after_moves, () => {
    expect run_command("growth jan feb --moves -n 2") == printed([
      "+52,428,800  +50.0 MiB  /var/log/app.log  (was 10.0 MiB)",
      "+41,943,040  +40.0 MiB  /data/db/orders  (was 2.9 GiB)",
      " +3,145,728   +3.0 MiB  everything else",
      "+97,517,568  +93.0 MiB  total of /  (was 4.6 GiB)",
      "moved /var/lib/db/ -> /data/db/  (was 3.9 GiB)",
      "moved /home/bob/win.img -> /home/vm/win.img  (was 600.0 MiB)",
      "and 4 more moved",
    ])
    expect run_command("growth jan feb") == printed([
      "+4,236,247,040   +3.9 GiB  /data/  (new)",
      "-4,194,304,000   -3.9 GiB  /var/lib/db/  (gone)",
      "   +55,574,528  +53.0 MiB  everything else",
      "   +97,517,568  +93.0 MiB  total of /  (was 4.6 GiB)",
    ])
  })
}

test "what left the starting folder is simply gone" with scenarios {
  with_visits(before_moves, after_moves, () => {
    expect run_command("growth jan feb /home --moves") == printed([
      "0  0 B  everything else",
      "0  0 B  total of /home/  (was 700.0 MiB)",
      "moved /home/bob/win.img -> /home/vm/win.img  (was 600.0 MiB)",
    ])
    expect run_command("growth jan feb /var --moves") == printed([
      "-4,194,304,000   -3.9 GiB  /var/lib/db/  (gone)",
      "   +52,428,800  +50.0 MiB  everything else",
      "-4,141,875,200   -3.9 GiB  total of /var/  (was 3.9 GiB)",
    ])
  })
}

test "halves, small folders, renamed files and copies aren't moves" with scenarios {
  with_visits(before_moves, after_moves, () => {
    expect run_command("growth jan feb /edge --moves") == printed([
      "-3,145,728  -3.0 MiB  /edge/a.iso  (gone)",
      "+3,145,728  +3.0 MiB  /edge/b.iso  (new)",
      "+2,097,152  +2.0 MiB  /edge/copy/  (new)",
      "-2,097,152  -2.0 MiB  /edge/half/  (gone)",
      "+1,048,576  +1.0 MiB  /edge/half2/r  (new)",
      "-1,048,575  -1.0 MiB  /edge/small/  (gone)",
      "+1,048,575  +1.0 MiB  /edge/small2/  (new)",
      "         0       0 B  everything else",
      "+1,048,576  +1.0 MiB  total of /edge/  (was 11.0 MiB)",
      "moved /edge/half/p -> /edge/half2/p  (was 2.0 MiB)",
      "moved /edge/one/ -> /edge/one2/  (was 1.0 MiB)",
    ])
  })
}

test "the most shared bytes win, and then the first path" with scenarios {
  with_visits(before_moves, after_moves, () => {
    expect run_command("growth jan feb /tie --moves") == printed([
      "+3,145,728  +3.0 MiB  /tie/y/  (new)",
      "-2,097,152  -2.0 MiB  /tie/a.b/  (gone)",
      "+1,048,576  +1.0 MiB  /tie/z/g  (was 4.0 MiB)",
      "         0       0 B  everything else",
      "+2,097,152  +2.0 MiB  total of /tie/  (was 8.0 MiB)",
      "moved /tie/c/ -> /tie/z/  (was 4.0 MiB)",
      "moved /tie/a/ -> /tie/x/  (was 2.0 MiB)",
    ])
  })
}

test "a folder that moved unchanged isn't paired with a larger new one" with scenarios {
  kept = "1 vm/notes\n1 pool/notes\n"
  before = "{kept}{30 << 30} vm/web/disk.img\n"
  after = "{kept}{30 << 30} pool/web/disk.img\n{50 << 30} pool/db/disk.img\n"
  with_visits(before, after, () => {
    expect run_command("growth jan feb --moves") == printed([
      "+53,687,091,200  +50.0 GiB  /pool/db/  (new)",
      "              0        0 B  everything else",
      "+53,687,091,200  +50.0 GiB  total of /  (was 30.0 GiB)",
      "moved /vm/web/ -> /pool/web/  (was 30.0 GiB)",
    ])
  })
}

const before_mail = """
  10485760 /var/log/app.log
  1000 /var/mail/root
  2000 /var/mail/ann
  94371840 /home/ann/video
  300 /etc/hosts
  2097152 /old/db/orders\n
  """

const after_mail = """
  534773760 /var/log/app.log
  1500 /var/mail/root
  2200 /var/mail/ann
  94371840 /home/ann/video
  209715200 /home/eve/a
  300 /etc/hosts
  2101248 /data/db/orders\n
  """

test "--watch names an item however little it changed, as one of the -n entries" with scenarios {
  with_visits(before_mail, after_mail, () => {
    expect run_command("growth jan feb --watch /var/mail") == printed([
      "+524,288,000  +500.0 MiB  /var/log/app.log  (was 10.0 MiB)",
      "+209,715,200  +200.0 MiB  /home/eve/  (new)",
      "        +700      +700 B  /var/mail/  (was 2.9 KiB)",
      "      +4,096    +4.0 KiB  everything else",
      "+734,007,996  +700.0 MiB  total of /  (was 102.0 MiB)",
    ])
    expect run_command("growth jan feb --watch /etc/hosts -n 2") == printed([
      "+524,288,000  +500.0 MiB  /var/log/app.log  (was 10.0 MiB)",
      "           0         0 B  /etc/hosts  (was 300 B)",
      "+209,719,996  +200.0 MiB  everything else",
      "+734,007,996  +700.0 MiB  total of /  (was 102.0 MiB)",
    ])
  })
}

test "--watch changes nothing if its item is named anyway" with scenarios {
  with_visits(before_mail, after_mail, () => {
    expect run_command("growth jan feb --watch ./home//eve/") == printed([
      "+524,288,000  +500.0 MiB  /var/log/app.log  (was 10.0 MiB)",
      "+209,715,200  +200.0 MiB  /home/eve/  (new)",
      "      +4,796    +4.7 KiB  everything else",
      "+734,007,996  +700.0 MiB  total of /  (was 102.0 MiB)",
    ])
    expect run_command("growth jan feb --watch home/eve") == run_command("growth jan feb")
  })
}

test "a watched item's path is from the root, whatever the starting folder" with scenarios {
  with_visits(before_mail, after_mail, () => {
    expect run_command("growth feb jan home/ --watch home/eve/a") == printed([
      "-209,715,200  -200.0 MiB  /home/eve/a  (gone)",
      "           0         0 B  everything else",
      "-209,715,200  -200.0 MiB  total of /home/  (was 290.0 MiB)",
    ])
  })
}

test "with --moves, a moved item is watched by its new path" with scenarios {
  with_visits(before_mail, after_mail, () => {
    expect run_command("growth jan feb --moves --watch /data/db") == printed([
      "+524,288,000  +500.0 MiB  /var/log/app.log  (was 10.0 MiB)",
      "+209,715,200  +200.0 MiB  /home/eve/  (new)",
      "      +4,096    +4.0 KiB  /data/db/  (was 2.0 MiB)",
      "        +700      +700 B  everything else",
      "+734,007,996  +700.0 MiB  total of /  (was 102.0 MiB)",
      "moved /old/ -> /data/  (was 2.0 MiB)",
    ])
    expect run_command("growth jan feb --moves --watch /old/db")
      == refused("/old/db moved, so watch /data/db instead")
  })
}

test "an item is still watched if --moves finds none" with scenarios {
  with_visits(before_mail, after_mail, () => {
    (folder, item) = each(("/var", "/var/mail/ann"), ("/data", "/data/db/orders"))
    result = run_command("growth jan feb {folder} --moves --watch {item}")
    expect result == run_command("growth jan feb {folder} --watch {item}")
    expect result.stdout.contains(item)
  })
}

test "a watched item that neither survey has is refused" with scenarios {
  with_visits(before_mail, after_mail, () => {
    for command in ["growth jan feb", "growth jan feb --moves"] {
      for item in ["/var/mial", "/etc/hosts/x", "/var/../etc"] {
        expect run_command("{command} --watch {item}") == refused("{item} isn't in the survey")
      }

      expect run_command("{command} /opt --watch /opt/x") == refused("/opt isn't in the survey")
    }
  })
}

const before_data = """
  32212254720 /mnt/data/vm/web/disk.img
  500 /mnt/data/vm/notes
  600 /mnt/data/pool/notes
  1000 /mnt/data/ann/app.log
  5242880 /mnt/data/mail/mbox
  4294967296 /mnt/data/vm/git/repo.pack\n
  """

const after_data = """
  32212254720 /mnt/data/pool/web/disk.img
  53687091200 /mnt/data/pool/db/disk.img
  500 /mnt/data/vm/notes
  600 /mnt/data/pool/notes
  8589935592 /mnt/data/ann/app.log
  5242880 /mnt/data/ann/mbox
  7516192768 /mnt/data/pool/ci/repo.pack
  6442450944 /mnt/data/pool/scm/repo.pack\n
  """

test "a disk that was listed as /mnt/data, from the root and from /mnt" with scenarios {
  with_visits(before_data, after_data, () => {
    expect run_command("growth jan feb --moves") == printed([
      "+53,687,091,200  +50.0 GiB  /mnt/data/pool/db/  (new)",
      " +8,589,934,592   +8.0 GiB  /mnt/data/ann/app.log  (was 1000 B)",
      " +7,516,192,768   +7.0 GiB  /mnt/data/pool/ci/  (new)",
      " +2,147,483,648   +2.0 GiB  /mnt/data/pool/scm/repo.pack  (was 4.0 GiB)",
      "              0        0 B  everything else",
      "+71,940,702,208  +67.0 GiB  total of /  (was 34.0 GiB)",
      "moved /mnt/data/vm/web/ -> /mnt/data/pool/web/  (was 30.0 GiB)",
      "moved /mnt/data/vm/git/ -> /mnt/data/pool/scm/  (was 4.0 GiB)",
      "moved /mnt/data/mail/mbox -> /mnt/data/ann/mbox  (was 5.0 MiB)",
    ])
    expect run_command("growth jan feb -n 2") == printed([
      "+99,857,989,632  +93.0 GiB  /mnt/data/pool/  (was 600 B)",
      "-32,212,254,720  -30.0 GiB  /mnt/data/vm/web/  (gone)",
      " +4,294,967,296   +4.0 GiB  everything else",
      "+71,940,702,208  +67.0 GiB  total of /  (was 34.0 GiB)",
    ])
    expect run_command("growth jan feb --watch /mnt/data") == printed([
      "+71,940,702,208  +67.0 GiB  /mnt/data/  (was 34.0 GiB)",
      "              0        0 B  everything else",
      "+71,940,702,208  +67.0 GiB  total of /  (was 34.0 GiB)",
    ])
    expect run_command("growth jan feb /mnt -n 2") == printed([
      "+99,857,989,632  +93.0 GiB  /mnt/data/pool/  (was 600 B)",
      "-36,507,222,016  -34.0 GiB  /mnt/data/vm/  (was 34.0 GiB)",
      " +8,589,934,592   +8.0 GiB  everything else",
      "+71,940,702,208  +67.0 GiB  total of /mnt/  (was 34.0 GiB)",
    ])
  })
}

test "watching what moved doesn't look like a typing mistake" with scenarios {
  with_visits(before_data, after_data, () => {
    expect run_command("growth jan feb --moves --watch /mnt/data/vm/web/disk.img")
      == refused("/mnt/data/vm/web/disk.img moved, so watch /mnt/data/pool/web/disk.img instead")
    expect run_command("growth jan feb --moves --watch /mnt/data/mail")
      == refused("/mnt/data/mail can't be watched, since everything in it moved")
    expect run_command("growth jan feb --moves --watch /mnt/data/vm/web/disc.img")
      == refused("/mnt/data/vm/web/disc.img isn't in the survey")
  })
}

// Why `--moves --watch` refuses an item, from the paths alone, or none if it doesn't.
fn watch_refusal(item: Str, old_files: [File], new_files: [File], made: [(Text, Text)]) -> Text? {
  if samples.all_paths(plain_moves.apply(old_files, made) + new_files).has(item) { return none }
  if not samples.all_paths(old_files).has(item) { return "{item} isn't in the survey" }
  new_path = plain_moves.apply([File { path: item, size: 0 }], made)[0].path
  if new_path == item {
    return "{item} can't be watched, since everything in it moved"
  }

  expect watch_refusal(new_path, old_files, new_files, made) is none
  "{item} moved, so watch {new_path} instead"
}

test "only an item that neither survey has is said not to be there" (seed: u32) with scenarios {
  with_tool(() => {
    (old_files, new_files) = plain_moves.any_visits(seed)
    scenarios.write_file("a", samples.pack_files(old_files))
    scenarios.write_file("b", samples.pack_files(new_files))
    var rng = random.new(seed)
    for folder in ["", "/a"] {
      made = plain_moves.find(old_files, new_files, folder)
      for ending in ["", "", "/typo"] {
        item = (rng.choice(plain_moves.only_in(old_files, new_files, folder)) else break) + ending
        result = run_command("growth a b {folder}/ --moves --watch {item}")
        match watch_refusal(item, old_files, new_files, made) {
          some(message) => expect result == refused(message)
          none => expect result.exit_code == 0
        }
      }
    }
  })
}

fn wrong_watch(message: Str) -> CommandResult {
  CommandResult { exit_code: 2, stderr: "survey: --watch: {message}\n" }
}

test "a watched item has to be strictly beneath the starting folder" with scenarios {
  with_visits(before_mail, after_mail, () => {
    for item in ["/var/mail", "/home", "/homework", "/"] {
      expect run_command("growth jan feb /home --watch {item}")
        == wrong_watch("{item} isn't beneath /home/")
    }

    for operands in ["jan feb", "jan feb --moves", "jan missing"] {
      expect run_command("growth {operands} --watch .") == wrong_watch("/ isn't beneath /")
    }
  })
}

test "--watch is in the help, and is the one option that can't be repeated" with scenarios {
  with_visits(before_mail, after_mail, () => {
    help = run_command("growth --help").stdout
    expect help.contains("--watch ITEM") and not help.contains("repeated")
    for second in ["--watch /etc", "--watch=/var", "-n 1 -n 2 --watch /var"] {
      expect run_command("growth jan feb --watch /etc {second}")
        == wrong_watch("can be given only once")
    }

    // After --, it's only the name of a folder.
    expect run_command("growth jan feb --watch=--watch/x -- --watch")
      == refused("/--watch isn't in the survey")
    expect run_command("growth jan feb -n 5 -n 1") == run_command("growth jan feb -n 1")
  })
}

// Each size takes about seven bytes, so the survey is too large to be read whole.
fn large_survey(folder_count: Int) -> List<u8> {
  lines = List.filled_by(9000, i => "{(1 << 49) + i} d{i % folder_count}/{i}\n")
  bytes = samples.pack(lines.join(""), scale: 1 << 16)
  expect bytes.size > 1 << 16
  bytes
}

// Runs a command on the survey s again and again, with `disturb` before each of its file operations
// in turn.
fn disturbed_runs(command: Str, original: [u8], disturb: concurrent fn()) -> List<CommandResult> {
  var results = List<CommandResult>()
  loop {
    scenarios.write_file("s", original)
    (result, disturbed) =
      sim.pause_at_file_operation(results.size + 1, 1m, () => run_command(command), _ => disturb())
    if disturbed is none { return results }
    results.push(result)
  }
}

const changed = "survey: \"s\": it has changed since it was read\n"

test "a command fails if its survey is written into while it's being read" with scenarios {
  set_time_limit(120s)
  with_january(() => {
    original = large_survey(3)
    written = each(large_survey(3000), original[..70_000], List.filled(original.size, u8(0)))
    for command in [
      "ls s d1",
      "top s d1 -n 2",
      "growth jan s",
      "growth s jan",
      "growth s jan --moves",
      "dump s",
    ] {
      results = disturbed_runs(command, original, () => scenarios.write_file("s", written))

      // A write that comes before the first read only decides which survey is read.
      scenarios.write_file("s", written)
      early = run_command(command)
      late = results[results.find_where(result => result != early) else results.size..]
      expect early.exit_code != 2 and late.size > results.size / 2
      for result in late {
        expect result.exit_code == 2
        expect result.stderr == changed
        expect result.stdout == "" or command == "dump s"
      }
    }
  })
}

// It's read whole, but is too long for a stream's first read.
fn small_survey(least_size: Int) -> List<u8> {
  lines = List.filled_by(2000, i => "{least_size + i} {i}\n")
  bytes = samples.pack(lines.join(""), scale: 1 << 16)
  expect 1 << 13 < bytes.size < 1 << 16
  bytes
}

test "a small survey that's written into is reported as it was, or as it became" with scenarios {
  with_tool(() => {
    (original, written) = (small_survey(1 << 49), small_survey(1 << 48))
    command = each("ls s", "dump s")
    whole = [original, written].map(bytes => {
      scenarios.write_file("s", bytes)
      run_command(command)
    })

    for result in disturbed_runs(command, original, () => scenarios.write_file("s", written)) {
      expect whole.has(result)
    }
  })
}

test "pack --force doesn't disturb a command that's reading the survey in place" with scenarios {
  set_time_limit(120s)
  with_tool(() => {
    scenarios.write_file("s", large_survey(3))
    check_concurrent("ls s", "pack one.txt -o s --force")
  })
}

fn with_flipped_bit(bytes: [u8], at: Int) -> List<u8> {
  var damaged = copy bytes
  damaged[at] ^= 0x10
  damaged
}

const bad_checksum = "this survey is damaged or incomplete: its checksum is wrong"

test "every command refuses a damaged survey, and prints none of it" with scenarios {
  set_time_limit(120s)
  with_january(() => {
    for sound in [samples.pack(february), large_survey(3)] {
      var copies: List<List<u8>> = [sound[..sound.size - 1], sound + [0]]
      for at in [9, sound.size / 2, sound.size - 5, sound.size - 1] {
        copies.push(with_flipped_bit(sound, at))
      }

      for damaged in copies {
        scenarios.write_file("s", damaged)
        for command in ["ls s", "top s", "growth jan s", "growth s jan", "dump s", "ls s missing"] {
          expect run_command(command) == refused("s: {bad_checksum}")
        }

        for command in ["growth jan s --moves", "growth s jan --moves"] {
          expect run_command(command) == refused("s: {bad_checksum}")
        }

        for item in ["home", "missing"] {
          expect run_command("growth jan s --watch {item}") == refused("s: {bad_checksum}")
        }
      }
    }
  })
}

test "of two surveys that can't be used, the first is named" with scenarios {
  with_january(() => {
    scenarios.write_file("s", with_flipped_bit(samples.pack(january), 100))
    expect run_command("growth s one.txt") == refused("s: {bad_checksum}")
    expect run_command("growth one.txt s") == refused("one.txt: this isn't a survey")
  })
}

// Its lines are long, so that it's large without being slow to pack.
fn long_listing(count: Int, size: Int, separator: Str = "-", ending: Str = "\n") -> Text {
  padding = "x".repeat(1000)
  List.filled_by(count, i => "{size} {padding}/{i}{separator}{i}{ending}").join("")
}

test "a listing of several batches is read from a pipe, with either ending" with scenarios {
  set_time_limit(120s)
  with_tool(() => {
    (lines, with_nuls) = (long_listing(2500, 7), long_listing(2500, 7, "\n", "\0"))
    expect run_command("pack - -o a", input: lines).exit_code == 0
    expect read_file_bytes("a") == samples.pack(lines, scale: 1 << 16)
    expect run_command("pack - -0 -o b", input: with_nuls).exit_code == 0
    expect read_file_bytes("b") == samples.pack(with_nuls, :nul, 1 << 16)
  })
}

// These are read whole, in place, in several chunks and in several batches.
test "a listing of any size that stops inside a line is refused, from a file or a pipe"
    with scenarios {
  set_time_limit(120s)
  with_tool(() => {
    count = each(1, 64, 66, 300, 1100)
    whole = long_listing(count, 7)
    for lost in [1, 500] {
      cut = whole[..whole.size - lost]
      scenarios.write_file("cut", cut)
      expect run_command("pack cut -o a") == cut_short(count)
      expect run_command("pack - -o a", input: cut) == cut_short(count)
    }

    expect read_file_bytes("a") is none
  })
}

// Packs a listing again and again, and writes into it before each file operation in turn. A survey
// has to be wholly of the old listing or the new. Returns how many runs failed for the change.
fn pack_while_writing(original: Str, written: Str) -> Int {
  whole = [samples.pack(original, scale: 1 << 16), samples.pack(written, scale: 1 << 16)]
  var operation = 0, failures = 0
  loop {
    operation += 1
    scenarios.write_file("s", original)
    (result, disturbed) = sim.pause_at_file_operation(
      operation,
      1m,
      () => run_command("pack s -o out{operation}"),
      _ => scenarios.write_file("s", written),
    )
    if disturbed is none { return failures }
    if read_file_bytes("out{operation}") is some(bytes) {
      expect result.exit_code == 0 and whole.has(bytes)
    } else {
      expect result == CommandResult { exit_code: 2, stderr: changed }
      failures += 1
    }
  }
}

test "a listing that's written into while it's being read is never packed as a mix" with scenarios {
  set_time_limit(120s)
  with_tool(() => {
    written = each(long_listing(1100, 2), long_listing(1100, 22), long_listing(100, 1))
    expect pack_while_writing(long_listing(1100, 1), written) > 0
  })
}

// A file of 65 such lines or more is read in place.
test "nor is one of any other size, whatever size it becomes" with scenarios {
  set_time_limit(120s)
  with_tool(() => {
    (old_count, new_count) = (each(1, 20, 64, 66), each(1, 20, 64, 66))
    _ = pack_while_writing(long_listing(old_count, 1), long_listing(new_count, 2))
  })
}
