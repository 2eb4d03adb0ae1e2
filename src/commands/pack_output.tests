// What `pack` may replace, and what it leaves if it fails.
import file_details
import sim
import server/scenarios {
  CommandResult, check_all_or_nothing, check_concurrent, read_file, read_file_bytes, run_command,
}
import ../main { january, printed, refused, with_tool }
import ../samples

test "a survey is replaced only with --force, and a listing never is" with scenarios {
  with_tool(() => {
    expect run_command("pack jan.txt -o a").exit_code == 0
    expect run_command("pack one.txt -o a")
      == refused("a exists already. To replace it, use --force")
    expect read_file_bytes("a") == samples.pack(january)
    expect run_command("pack one.txt -o a --force").exit_code == 0
    expect read_file_bytes("a") == samples.pack("1 a\n")
    expect run_command("pack one.txt -o ./one.txt --force")
      == refused("the survey would replace its own listing")
    expect read_file("one.txt") == "1 a\n"
  })
}

fn not_replaced(name: Str) -> CommandResult {
  refused("{name} isn't a survey, so --force won't replace it")
}

test "--force doesn't replace a listing that comes through a pipe" with scenarios {
  with_tool(() => {
    expect run_command("pack - -o jan.txt --force", input: january) == not_replaced("jan.txt")
    expect read_file("jan.txt") == january
  })
}

test "--force replaces just an empty file, or one that begins as a survey" (rest: List<u8>)
    with scenarios {
  with_tool(() => {
    start = "SURVEY\u{1}".bytes
    for matching in 0..=start.size {
      held = concat([start[..matching], rest])
      scenarios.write_file("a", held)
      result = run_command("pack one.txt -o a --force")
      if held.is_empty() or held.starts_with(start) {
        expect result.exit_code == 0 and read_file_bytes("a") == samples.pack("1 a\n")
      } else {
        expect result == not_replaced("a") and read_file_bytes("a") == held
      }
    }
  })
}

test "--force replaces a damaged survey, but not notes that start with its mark" with scenarios {
  with_tool(() => {
    scenarios.write_file("a", "SURVEY\u{1}\u{1}\u{1}")
    expect run_command("pack - -o a --force", input: "\n5 /b\r\n\r\n\n7 /a\r\n").exit_code == 0
    expect run_command("dump a") == printed(["7\t/a", "5\t/b"])
    scenarios.write_file("notes", "SURVEY of the mail server\n")
    expect run_command("pack - -o notes --force", input: "5 /a\n") == not_replaced("notes")
  })
}

test "--force keeps the old survey if the listing is refused" with scenarios {
  with_tool(() => {
    scenarios.write_file("L", "100 /home/ann/a\n9000 /var/log/app.log\n")
    expect run_command("pack L -o s").exit_code == 0
    input = each("100 /home/ann/a\n9000 /var/lo", "0 /p/Icon\r\n5 /p/a\n")
    expect run_command("pack - -o s --force", input).exit_code == 1
    expect run_command("dump s") == printed(["100\t/home/ann/a", "9000\t/var/log/app.log"])
  })
}

fn is_on_disk(bytes: [u8]) -> Bool {
  scenarios.main_host().edit_disk(disk => disk.files.any((_, held) => held == bytes))
}

test "--force doesn't replace notes that are put there while pack runs" with scenarios {
  with_tool(() => {
    held: List<u8>? = each(none, [], samples.pack(january))
    if held is some(bytes) { scenarios.write_file("a", bytes) }
    (operation, packed) = (each(1..=30), samples.pack("1 a\n"))
    (result, was_packed) = sim.pause_at_file_operation(
      operation,
      1m,
      () => run_command("pack one.txt -o a --force"),
      _ => {
        is_packed = is_on_disk(packed)
        scenarios.write_file("a", "notes")
        is_packed
      },
    )

    // Once the new survey is written beside the file, no look at it can be in one step with the
    // rename (`stet doc io.update`).
    if was_packed == false {
      expect result == not_replaced("a") and read_file("a") == "notes"
      expect operation < 30  // So none was left out.
    }
  })
}

test "an output that can't be written is an error, whatever it holds" with scenarios {
  with_tool(() => {
    scenarios.write_file("a", each([], concat(["notes"]), samples.pack(january)))
    with Disk = scenarios.SceneDisk {}, FileControl = scenarios.SceneFileControl {} {
      file_details.chmod("a", 0o444)
    }

    expect run_command("pack one.txt -o a --force")
      == CommandResult { exit_code: 2, stderr: "survey: \"a\": access is denied\n" }
  })
}

test "whatever fails during pack --force, the survey is the old one or the new one" with scenarios {
  with_tool(() => {
    expect run_command("pack jan.txt -o a").exit_code == 0
    check_all_or_nothing("pack one.txt -o a --force")
  })
}

table Concurrent | arguments: Str {
  first          | "pack jan.txt -o a"
  second         | "pack one.txt -o a"
  forced         | "pack one.txt -o a --force"
}

test "two packs at once act as if one ran after the other" (first: Concurrent, second: Concurrent)
    with scenarios {
  with_tool(() => check_concurrent(first.arguments, second.arguments))
}
