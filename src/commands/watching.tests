// `growth --watch`, with and without `--moves`.
import random
import server/scenarios { CommandResult, run_command }
import ../main { printed, refused, with_tool, with_visits }
import ../plain_moves
import ../samples { File }
import ./moves { after_data, before_data }

const before_mail = """
  10485760 /var/log/app.log
  1000 /var/mail/root
  2000 /var/mail/ann
  94371840 /home/ann/video
  300 /etc/hosts
  2097152 /old/db/orders\n
  """

const after_mail = """
  534773760 /var/log/app.log
  1500 /var/mail/root
  2200 /var/mail/ann
  94371840 /home/ann/video
  209715200 /home/eve/a
  300 /etc/hosts
  2101248 /data/db/orders\n
  """

test "--watch names an item however little it changed, as one of the -n entries" with scenarios {
  with_visits(before_mail, after_mail, () => {
    expect run_command("growth jan feb --watch /var/mail") == printed([
      "+524,288,000  +500.0 MiB  /var/log/app.log  (was 10.0 MiB)",
      "+209,715,200  +200.0 MiB  /home/eve/  (new)",
      "        +700      +700 B  /var/mail/  (was 2.9 KiB)",
      "      +4,096    +4.0 KiB  everything else",
      "+734,007,996  +700.0 MiB  total of /  (was 102.0 MiB)",
    ])
    expect run_command("growth jan feb --watch /etc/hosts -n 2") == printed([
      "+524,288,000  +500.0 MiB  /var/log/app.log  (was 10.0 MiB)",
      "           0         0 B  /etc/hosts  (was 300 B)",
      "+209,719,996  +200.0 MiB  everything else",
      "+734,007,996  +700.0 MiB  total of /  (was 102.0 MiB)",
    ])
  })
}

test "--watch changes nothing if its item is named anyway" with scenarios {
  with_visits(before_mail, after_mail, () => {
    expect run_command("growth jan feb --watch ./home//eve/") == printed([
      "+524,288,000  +500.0 MiB  /var/log/app.log  (was 10.0 MiB)",
      "+209,715,200  +200.0 MiB  /home/eve/  (new)",
      "      +4,796    +4.7 KiB  everything else",
      "+734,007,996  +700.0 MiB  total of /  (was 102.0 MiB)",
    ])
    expect run_command("growth jan feb --watch home/eve") == run_command("growth jan feb")
  })
}

test "a watched item's path is from the root, whatever PATH is" with scenarios {
  with_visits(before_mail, after_mail, () => {
    expect run_command("growth feb jan home/ --watch home/eve/a") == printed([
      "-209,715,200  -200.0 MiB  /home/eve/a  (gone)",
      "           0         0 B  everything else",
      "-209,715,200  -200.0 MiB  total of /home/  (was 290.0 MiB)",
    ])
  })
}

test "with --moves, a moved item is watched by its new path" with scenarios {
  with_visits(before_mail, after_mail, () => {
    expect run_command("growth jan feb --moves --watch /data/db") == printed([
      "+524,288,000  +500.0 MiB  /var/log/app.log  (was 10.0 MiB)",
      "+209,715,200  +200.0 MiB  /home/eve/  (new)",
      "      +4,096    +4.0 KiB  /data/db/  (was 2.0 MiB)",
      "        +700      +700 B  everything else",
      "+734,007,996  +700.0 MiB  total of /  (was 102.0 MiB)",
      "moved /old/ -> /data/  (was 2.0 MiB)",
    ])
    expect run_command("growth jan feb --moves --watch /old/db")
      == refused("/old/db moved, so watch /data/db instead")
  })
}

test "an item is still watched if --moves finds none" with scenarios {
  with_visits(before_mail, after_mail, () => {
    (folder, item) = each(("/var", "/var/mail/ann"), ("/data", "/data/db/orders"))
    result = run_command("growth jan feb {folder} --moves --watch {item}")
    expect result == run_command("growth jan feb {folder} --watch {item}")
    expect result.stdout.contains(item)
  })
}

test "a watched item that neither survey has is refused" with scenarios {
  with_visits(before_mail, after_mail, () => {
    for command in ["growth jan feb", "growth jan feb --moves"] {
      for item in ["/var/mial", "/etc/hosts/x", "/var/../etc"] {
        expect run_command("{command} --watch {item}") == refused("{item} isn't in the survey")
      }

      expect run_command("{command} /opt --watch /opt/x") == refused("/opt isn't in the survey")
    }
  })
}

test "watching what moved doesn't look like a typing mistake" with scenarios {
  with_visits(before_data, after_data, () => {
    expect run_command("growth jan feb --moves --watch /mnt/data/vm/web/disk.img")
      == refused("/mnt/data/vm/web/disk.img moved, so watch /mnt/data/pool/web/disk.img instead")
    expect run_command("growth jan feb --moves --watch /mnt/data/mail")
      == refused("/mnt/data/mail can't be watched, since everything in it moved")
    expect run_command("growth jan feb --moves --watch /mnt/data/vm/web/disc.img")
      == refused("/mnt/data/vm/web/disc.img isn't in the survey")
  })
}

// Why `--moves --watch` refuses an item, from the paths alone, or none if it doesn't.
fn watch_refusal(item: Str, old_files: [File], new_files: [File], made: [(Text, Text)]) -> Text? {
  if samples.all_paths(plain_moves.apply(old_files, made) + new_files).has(item) { return none }
  if not samples.all_paths(old_files).has(item) { return "{item} isn't in the survey" }
  new_path = plain_moves.apply([File { path: item, size: 0 }], made)[0].path
  if new_path == item {
    return "{item} can't be watched, since everything in it moved"
  }

  expect watch_refusal(new_path, old_files, new_files, made) is none
  "{item} moved, so watch {new_path} instead"
}

test "a watched item is said not to be there only if neither survey has it" (seed: u32)
    with scenarios {
  with_tool(() => {
    (old_files, new_files) = plain_moves.any_visits(seed)
    scenarios.write_file("a", samples.pack_files(old_files))
    scenarios.write_file("b", samples.pack_files(new_files))
    var rng = random.new(seed)
    for folder in ["", "/a"] {
      made = plain_moves.find(old_files, new_files, folder)
      for ending in ["", "", "/typo"] {
        item = (rng.choice(plain_moves.only_in(old_files, new_files, folder)) else break) + ending
        result = run_command("growth a b {folder}/ --moves --watch {item}")
        match watch_refusal(item, old_files, new_files, made) {
          some(message) => expect result == refused(message)
          none => expect result.exit_code == 0
        }
      }
    }
  })
}

fn wrong_watch(message: Str) -> CommandResult {
  CommandResult { exit_code: 2, stderr: "survey: --watch: {message}\n" }
}

test "a watched item has to be strictly beneath PATH" with scenarios {
  with_visits(before_mail, after_mail, () => {
    for item in ["/var/mail", "/home", "/homework", "/"] {
      expect run_command("growth jan feb /home --watch {item}")
        == wrong_watch("{item} isn't beneath /home/")
    }

    for operands in ["jan feb", "jan feb --moves", "jan missing"] {
      expect run_command("growth {operands} --watch .") == wrong_watch("/ isn't beneath /")
    }
  })
}

test "--watch is in the help, and is the one option that can't be repeated" with scenarios {
  with_visits(before_mail, after_mail, () => {
    help = run_command("growth --help").stdout
    expect help.contains("--watch ITEM") and not help.contains("repeated")
    for second in ["--watch /etc", "--watch=/var", "-n 1 -n 2 --watch /var"] {
      expect run_command("growth jan feb --watch /etc {second}")
        == wrong_watch("can be given only once")
    }

    // After --, it's only the name of a folder.
    expect run_command("growth jan feb --watch=--watch/x -- --watch")
      == refused("/--watch isn't in the survey")
    expect run_command("growth jan feb -n 5 -n 1") == run_command("growth jan feb -n 1")
  })
}
