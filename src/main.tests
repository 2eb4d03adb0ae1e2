// Helpers for the tests in commands/, which run the real main on a simulated machine.
import server/scenarios { CommandResult, run_command }
import ./samples

pub const january = """
  4000\t/home/ann/notes.txt
  90000\t/home/ann/video.mp4
  500\t/home/bob/todo
  2000\t/var/log/app.log
  7000\t/var/db
  4000\t/swap\n
  """

pub fn with_tool(scene: fn()) {
  scenarios.run(main, autostart: false, files: [("jan.txt", january), ("one.txt", "1 a\n")], scene)
}

pub fn refused(message: Str) -> CommandResult {
  CommandResult { exit_code: 1, stderr: "survey: {message}\n" }
}

pub fn printed(lines: [Str]) -> CommandResult { CommandResult { stdout: lines.join("\n") + "\n" } }

pub fn with_january(scene: fn()) {
  with_tool(() => {
    scenarios.write_file("jan", samples.pack(january))
    scene()
  })
}

// Packs two listings as the surveys jan and feb.
pub fn with_visits(old_listing: Str, new_listing: Str, scene: fn()) {
  with_tool(() => {
    expect run_command("pack - -o jan", input: old_listing).exit_code == 0
    expect run_command("pack - -o feb", input: new_listing).exit_code == 0
    scene()
  })
}

pub const february = """
  4100\t/home/ann/notes.txt
  90000\t/home/ann/video.mp4
  12000\t/home/eve/a/b
  500\t/home/bob/todo
  52000\t/var/log/app.log
  16000\t/var/db/data\n
  """

// Each size takes about seven bytes, so the survey is too large to be read whole.
pub fn large_survey(folder_count: Int) -> List<u8> {
  lines = List.filled_by(9000, i => "{(1 << 49) + i} d{i % folder_count}/{i}\n")
  bytes = samples.pack(lines.join(""), scale: 1 << 16)
  expect bytes.size > 1 << 16
  bytes
}

// Its lines are long, so that it's large without being slow to pack.
pub fn long_listing(count: Int, size: Int, separator: Str = "-", ending: Str = "\n") -> Text {
  padding = "x".repeat(1000)
  List.filled_by(count, i => "{size} {padding}/{i}{separator}{i}{ending}").join("")
}
