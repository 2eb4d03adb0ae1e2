// Writes the survey that `pack` made, and guards whatever was there before.
import io
import unix { FileInfo }
import ./survey

// The name is for messages. It has a Path and not a cli.File, so that the compiler can trace it to
// --out, which is all that package.stet lets this program edit.
pub data Target { path: Path, name: Text }

pub type Refusal = exists(name: Text) | is_the_listing | not_a_survey(name: Text)

pub fn check_missing(out: Target) {
  if io.exists(out.path) { fail Refusal.exists(out.name) }
}

pub fn check_differs(out: Target, listing: io.File) {
  if io.stat(out.path) is some(target) and listing.stat().is_same_file(target) {
    fail Refusal.is_the_listing
  }
}

// Fails unless --force may replace the output, and reads only its first bytes. Anything but a plain
// file is left for `update` to refuse.
pub fn check_replaceable(out: Target) {
  stat = io.stat(out.path) else return
  if stat.kind is not :file or stat.size == 0 { return }
  var start = List.filled(survey.magic.size + 1, u8(0))
  size = io.open(out.path).read_at(0, edit start)
  if may_replace(start[..size]) { return }

  // A file that can't be written is an error, whatever it holds.
  if FileInfo.check_access(out.path, :write) is :failed(reason) { fail io.error(out.path, reason) }
  fail Refusal.not_a_survey(out.name)
}

// A survey that's damaged after its version may be replaced too.
fn may_replace(start: [u8]) -> Bool {
  start.is_empty() or start.starts_with(concat([survey.magic, [survey.version]]))
}

pub fn save_new(out: Target, bytes: [u8]) {
  io.save_new(out.path, bytes) catch io.Error { reason: :exists, .. } {
    fail Refusal.exists(out.name)
  }
}

pub fn replace_survey(out: Target, bytes: [u8]) {
  check_replaceable(out)  // Another file may be there by now, which `update` would read whole.

  // Unlike `save`, this waits for another run to finish, and asks again if the file changes.
  io.update(out.path, held => {
    claim succeeds == (held is none or held is some([] | ['S', 'U', 'R', 'V', 'E', 'Y', 1, ..]))

    if held is some(contents) and not may_replace(contents) { fail Refusal.not_a_survey(out.name) }

    copy bytes
  })
}
