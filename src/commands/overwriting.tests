// Surveys and listings that are written into while a command reads them.
import sim
import server/scenarios { CommandResult, check_concurrent, read_file_bytes, run_command }
import ../main { large_survey, long_listing, with_january, with_tool }
import ../samples

// Runs a command on the survey s again and again, with `disturb` before each of its file operations
// in turn.
fn disturbed_runs(command: Str, original: [u8], disturb: concurrent fn()) -> List<CommandResult> {
  var results = List<CommandResult>()
  loop {
    scenarios.write_file("s", original)
    (result, disturbed) =
      sim.pause_at_file_operation(results.size + 1, 1m, () => run_command(command), _ => disturb())
    if disturbed is none { return results }
    results.push(result)
  }
}

const changed = "survey: \"s\": it has changed since it was read\n"

test "a command fails if its survey is written into while it's being read" with scenarios {
  set_time_limit(120s)
  with_january(() => {
    original = large_survey(3)
    written = each(large_survey(3000), original[..70_000], List.filled(original.size, u8(0)))
    for command in [
      "ls s d1",
      "top s d1 -n 2",
      "growth jan s",
      "growth s jan",
      "growth s jan --moves",
      "dump s",
    ] {
      results = disturbed_runs(command, original, () => scenarios.write_file("s", written))

      // A write that comes before the first read only decides which survey is read.
      scenarios.write_file("s", written)
      early = run_command(command)
      late = results[results.find_where(result => result != early) else results.size..]
      expect early.exit_code != 2 and late.size > results.size / 2
      for result in late {
        expect result.exit_code == 2
        expect result.stderr == changed
        expect result.stdout == "" or command == "dump s"
      }
    }
  })
}

// It's read whole, but is too long for a stream's first read.
fn small_survey(least_size: Int) -> List<u8> {
  lines = List.filled_by(2000, i => "{least_size + i} {i}\n")
  bytes = samples.pack(lines.join(""), scale: 1 << 16)
  expect 1 << 13 < bytes.size < 1 << 16
  bytes
}

test "a small survey that's written into is reported as it was, or as it became" with scenarios {
  with_tool(() => {
    (original, written) = (small_survey(1 << 49), small_survey(1 << 48))
    command = each("ls s", "dump s")
    whole = [original, written].map(bytes => {
      scenarios.write_file("s", bytes)
      run_command(command)
    })

    for result in disturbed_runs(command, original, () => scenarios.write_file("s", written)) {
      expect whole.has(result)
    }
  })
}

test "pack --force doesn't disturb a command that's reading the survey in place" with scenarios {
  set_time_limit(120s)
  with_tool(() => {
    scenarios.write_file("s", large_survey(3))
    check_concurrent("ls s", "pack one.txt -o s --force")
  })
}

// Packs a listing again and again, and writes into it before each file operation in turn. A survey
// has to be wholly of the old listing or the new. Returns how many runs failed for the change.
fn pack_while_writing(original: Str, written: Str) -> Int {
  whole = [samples.pack(original, scale: 1 << 16), samples.pack(written, scale: 1 << 16)]
  var operation = 0, failures = 0
  loop {
    operation += 1
    scenarios.write_file("s", original)
    (result, disturbed) = sim.pause_at_file_operation(
      operation,
      1m,
      () => run_command("pack s -o out{operation}"),
      _ => scenarios.write_file("s", written),
    )
    if disturbed is none { return failures }
    if read_file_bytes("out{operation}") is some(bytes) {
      expect result.exit_code == 0 and whole.has(bytes)
    } else {
      expect result == CommandResult { exit_code: 2, stderr: changed }
      failures += 1
    }
  }
}

test "a listing that's written into while it's being read is never packed as a mix" with scenarios {
  set_time_limit(120s)
  with_tool(() => {
    written = each(long_listing(1100, 2), long_listing(1100, 22), long_listing(100, 1))
    expect pack_while_writing(long_listing(1100, 1), written) > 0
  })
}

// A file of 65 such lines or more is read in place.
test "a listing that's written into is never packed as a mix, whatever its old and new sizes"
    with scenarios {
  set_time_limit(120s)
  with_tool(() => {
    (old_count, new_count) = (each(1, 20, 64, 66), each(1, 20, 64, 66))
    _ = pack_while_writing(long_listing(old_count, 1), long_listing(new_count, 2))
  })
}
