// What `ls`, `top`, `dump` and plain `growth` print.
import server/scenarios { CommandResult, run_command }
import ../main { february, january, printed, refused, with_january, with_tool, with_visits }
import ../samples

test "ls shows children that add up to their folder" with scenarios {
  with_january(() => {
    expect run_command("ls jan") == printed([
      " 94,500   92.3 KiB  /home/  (3 files)",
      "  9,000    8.8 KiB  /var/  (2 files)",
      "  4,000    3.9 KiB  /swap",
      "107,500  105.0 KiB  total of /  (6 files)",
    ])
    expect run_command("ls jan ./home/ -n 1") == printed([
      "94,000  91.8 KiB  /home/ann/  (2 files)",
      "   500     500 B  everything else  (1 file)",
      "94,500  92.3 KiB  total of /home/  (3 files)",
    ])
    expect run_command("ls jan /var/db") == printed(["7,000  6.8 KiB  /var/db"])
  })
}

test "top shows the largest files or folders" with scenarios {
  with_january(() => {
    expect run_command("top jan -n 3") == printed([
      " 90,000   87.9 KiB  /home/ann/video.mp4",
      "  7,000    6.8 KiB  /var/db",
      "  4,000    3.9 KiB  /home/ann/notes.txt",
      "  6,500    6.3 KiB  everything else  (3 files)",
      "107,500  105.0 KiB  total of /  (6 files)",
    ])
    expect run_command("top jan --folders -n 2")
      == printed(["94,500  92.3 KiB  /home/  (3 files)", "94,000  91.8 KiB  /home/ann/  (2 files)"])
  })
}

test "a wrong path, limit or file is explained" with scenarios {
  with_january(() => {
    expect run_command("ls jan home/eve") == refused("/home/eve isn't in the survey")
    expect run_command("top jan -n 0").exit_code == 2
    expect run_command("ls jan.txt") == refused("jan.txt: this isn't a survey")
    scenarios.write_file("cut", samples.pack(january)[..100])
    expect run_command("top cut")
      == refused("cut: this survey is damaged or incomplete: its checksum is wrong")
  })
}

test "dump prints the listing, with NULs if it has to" with scenarios {
  with_tool(() => {
    expect run_command("pack - -0 -o a", input: "2 b\01 a/x\ny\0").exit_code == 0
    expect run_command("dump a") == refused(`the name x\x0ay has a line break. Use -0`)
    expect run_command("dump a -0") == CommandResult { stdout: "1\t/a/x\ny\02\t/b\0" }
    expect run_command("pack one.txt -o b").exit_code == 0
    expect run_command("dump b") == printed(["1\t/a"])
  })
}

// Its paths are spelled in several ways, /swap is there twice, and one name has to be escaped.
const untidy_january = [
  "90000 /home/ann/video.mp4",
  "7000 /home/bob/to\ndo\\x",
  "0 /empty",
  "7000 var//db",
  "7000 ./swap",
  "1048576 /var/log/app-01",
  "2000 /var/log/db.log",
  "7000 /swap",
].join("\0") + "\0"

const untidy_february = [
  "90000 /home/ann/video.mp4",
  "7000 /home/bob/to\ndo\\x",
  "0 /empty",
  "16000 /var/db/data",
  "1048576 /var/log/app-02",
  "52000 /var/log/db.log",
].join("\0") + "\0"

test "each report on an untidy listing has plain paths, escaped names and ties in order"
    with scenarios {
  with_tool(() => {
    expect run_command("pack - -0 -o jan", input: untidy_january).exit_code == 0
    expect run_command("pack - -0 -o feb", input: untidy_february).exit_code == 0
    expect run_command("ls jan -n 3") == printed([
      "1,057,576   1.0 MiB  /var/  (3 files)",
      "   97,000  94.7 KiB  /home/  (2 files)",
      "    7,000   6.8 KiB  /swap",
      "        0       0 B  everything else  (1 file)",
      "1,161,576   1.1 MiB  total of /  (7 files)",
    ])
    expect run_command("top jan -n 4") == printed([
      "1,048,576   1.0 MiB  /var/log/app-01",
      "   90,000  87.9 KiB  /home/ann/video.mp4",
      `    7,000   6.8 KiB  /home/bob/to\x0ado\\x`,
      "    7,000   6.8 KiB  /swap",
      "    9,000   8.8 KiB  everything else  (3 files)",
      "1,161,576   1.1 MiB  total of /  (7 files)",
    ])
    expect run_command("top jan --folders -n 3") == printed([
      "1,057,576   1.0 MiB  /var/  (3 files)",
      "1,050,576   1.0 MiB  /var/log/  (2 files)",
      "   97,000  94.7 KiB  /home/  (2 files)",
    ])
    expect run_command("growth jan feb") == printed([
      "+50,000  +48.8 KiB  /var/log/db.log  (was 2.0 KiB)",
      " +9,000   +8.8 KiB  /var/db/  (was a file of 6.8 KiB)",
      " -7,000   -6.8 KiB  /swap  (gone)",
      "      0        0 B  everything else",
      "+52,000  +50.8 KiB  total of /  (was 1.1 MiB)",
    ])
    expect run_command("dump jan") == refused(`the name to\x0ado\\x has a line break. Use -0`)
  })
}

test "growth names what changed, and its lines add up" with scenarios {
  with_visits(january, february, () => {
    expect run_command("growth jan feb") == printed([
      "+50,000  +48.8 KiB  /var/log/app.log  (was 2.0 KiB)",
      "+12,000  +11.7 KiB  /home/eve/  (new)",
      " +9,000   +8.8 KiB  /var/db/  (was a file of 6.8 KiB)",
      " -4,000   -3.9 KiB  /swap  (gone)",
      "   +100     +100 B  everything else",
      "+67,100  +65.5 KiB  total of /  (was 105.0 KiB)",
    ])
    expect run_command("growth feb jan home/eve") == printed([
      "-12,000  -11.7 KiB  /home/eve/a/  (gone)",
      "      0        0 B  everything else",
      "-12,000  -11.7 KiB  total of /home/eve/  (gone)",
    ])
    expect run_command("growth jan jan -n 1")
      == printed(["0  0 B  everything else", "0  0 B  total of /  (was 105.0 KiB)"])
    expect run_command("growth jan feb opt") == refused("/opt isn't in the survey")
    expect run_command("growth jan jan.txt") == refused("jan.txt: this isn't a survey")
    expect run_command("growth one.txt jan") == refused("one.txt: this isn't a survey")
  })
}

test "growth looks inside the one folder that was surveyed" with scenarios {
  with_tool(() => {
    for (name, log, other) in [("a", 0, 0), ("b", 8 << 30, 20 << 20)] {
      others = List.filled_by(100, i => "{other} /mnt/data/user{i}/file\n").join("")
      scenarios.write_file(name, samples.pack("{log} /mnt/data/ann/app.log\n{others}"))
    }

    expect run_command("growth a b {each("", "/", "-n 50", "--moves")}") == printed([
      " +8,589,934,592   +8.0 GiB  /mnt/data/ann/app.log  (was 0 B)",
      " +2,097,152,000   +2.0 GiB  everything else",
      "+10,687,086,592  +10.0 GiB  total of /  (was 0 B)",
    ])
  })
}
