// How `pack` reads a listing, and why it refuses one.
import server/scenarios { CommandResult, read_file_bytes, run_command }
import ../main { january, long_listing, refused, with_january, with_tool }
import ../samples

test "pack reads a file or standard input" with scenarios {
  with_tool(() => {
    summary = CommandResult {
      stderr: "Recorded 6 files (105.0 KiB) in 292 bytes, 48.7 per file.\n",
    }

    expect run_command("pack jan.txt -o a") == summary
    expect run_command("pack - -o b", input: january) == summary
    expect run_command("pack - -0 -o c", input: january.replace("\n", "\0")) == summary
    for name in ["a", "b", "c"] { expect read_file_bytes(name) == samples.pack(january) }
  })
}

test "a bad listing is explained, and writes nothing" with scenarios {
  with_tool(() => {
    expect run_command("pack - -o a", input: "1 a\n2 b/\n")
      == refused("line 2: the path doesn't end in a file's name")
    expect run_command("pack - -o a", input: "1 a\u{1b}\n2 a\u{1b}\n")
      == refused(`/a\x1b is listed with two different sizes`)
    expect run_command("pack - -o a", input: "5 /a/b\n6 ./a//b\n")
      == refused("/a/b is listed with two different sizes")
    expect run_command("pack - -o a", input: "1 a/b\n1 a\n")
      == refused("/a is listed as a file, but has files beneath it. List only files")
    expect run_command("pack - -o a", input: "9223372036854775807 a\n1 b\n")
      == refused("the sizes add up to 2^63 bytes or more")
    expect run_command("pack - -o a") == refused("the listing has no files")
    expect run_command("pack - -o a", input: "1 a\02 b\0")
      == refused("line 1: there's a NUL byte. If those end the lines, use -0")
    expect run_command("pack - -0 -o a", input: "1 a\02 b")
      == refused("line 2: there's no NUL at its end, so the listing was cut short")
    expect run_command("pack x -o a")
      == CommandResult { exit_code: 2, stderr: "survey: \"x\": no such file or folder\n" }
    expect read_file_bytes("a") is none
  })
}

fn cut_short(line: Int) -> CommandResult {
  refused("line {line}: there's no newline at its end, so the listing was cut short")
}

test "a listing that was cut off inside a path is refused" with scenarios {
  with_january(() => {
    for output in ["a", "jan --force"] {
      expect run_command("pack - -o {output}", input: "100 /home/ann/a\n9000 /var/lo")
        == cut_short(2)
    }

    expect read_file_bytes("a") is none
    expect read_file_bytes("jan") == samples.pack(january)
  })
}

test "a name that ends with a CR is refused, and comes back whole with -0" with scenarios {
  with_tool(() => {
    lines = "0 /p/Icon\r\n5 /p/a\n"
    expect run_command("pack - -o a", input: lines) == refused(
      "line 2: its ending differs from the first file's, so a CR may be part of a name. Use -0"
    )
    expect read_file_bytes("a") is none
    expect run_command("pack - -0 -o a", input: lines.replace("\n", "\0")).exit_code == 0
    expect run_command("dump a -0") == CommandResult { stdout: "0\t/p/Icon\r\05\t/p/a\0" }
  })
}

test "a listing of several batches is read from a pipe, with either ending" with scenarios {
  set_time_limit(120s)
  with_tool(() => {
    (lines, with_nuls) = (long_listing(2500, 7), long_listing(2500, 7, "\n", "\0"))
    expect run_command("pack - -o a", input: lines).exit_code == 0
    expect read_file_bytes("a") == samples.pack(lines, scale: 1 << 16)
    expect run_command("pack - -0 -o b", input: with_nuls).exit_code == 0
    expect read_file_bytes("b") == samples.pack(with_nuls, :nul, 1 << 16)
  })
}

// These are read whole, in place, in several chunks and in several batches.
test "a listing of any size that stops inside a line is refused, from a file or a pipe"
    with scenarios {
  set_time_limit(120s)
  with_tool(() => {
    count = each(1, 64, 66, 300, 1100)
    whole = long_listing(count, 7)
    for lost in [1, 500] {
      cut = whole[..whole.size - lost]
      scenarios.write_file("cut", cut)
      expect run_command("pack cut -o a") == cut_short(count)
      expect run_command("pack - -o a", input: cut) == cut_short(count)
    }

    expect read_file_bytes("a") is none
  })
}
