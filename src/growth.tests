import ./samples { File, SampleFile }

fn report_of(old_listing: Str, new_listing: Str, limit: Limit, folder: Str = "") -> Report {
  (old_bytes, new_bytes) = (samples.pack(old_listing), samples.pack(new_listing))
  var before = samples.open(old_bytes), after = samples.open(new_bytes)
  start = Pair { before: before.find(folder), after: after.find(folder) }
  explain(edit before, edit after, start, limit)
}

fn summary(old_listing: Str, new_listing: Str, limit: Limit = 10) -> Text {
  report = report_of(old_listing, new_listing, limit)
  report.entries.map(entry => "{entry.path.utf8_lossy()} {entry.change}, ").join("")
    + "rest {report.remainder}"
}

// A listing of numbered files of one size. The pattern's # stands for the number.
fn numbered(pattern: Str, count: Int, size: Int) -> Text {
  List.filled_by(count, i => "{size} {pattern.replace("#", "{i}")}\n").join("")
}

// Works everything out from the paths alone.
fn expect_rules(old_files: [File], new_files: [File], limit: Limit, folder: Str) {
  report = report_of(samples.listing_of(old_files), samples.listing_of(new_files), limit, folder)
  changes = new_files + old_files.map(file => File { ..file, size: -file.size })
  paths = report.entries.map(entry => "{folder}{entry.path.utf8_lossy()}")
  expect report.total == samples.size_at(changes, folder)
  expect paths.size <= limit
  expect report.entries.is_sorted_by(entry => -entry.change.abs())
  for index, path in paths {
    expect report.entries[index].change == samples.size_at(changes, path)
    expect report.entries[index].change != 0
    expect paths.count(other => samples.is_at_or_in(other, path)) == 1
  }

  unnamed = changes.filter(file => not paths.any(path => samples.is_at_or_in(file.path, path)))
  expect report.remainder == samples.size_at(unnamed, folder)
}

test "entries never nest, and the remainder is the change in all other files" (
  kept: List<SampleFile>,
  removed: List<SampleFile>,
  added: List<SampleFile>,
  limit: Limit,
) {
  (old_files, new_files) = (samples.files_of(removed + kept), samples.files_of(added + kept))
  for folder in ["", "/a"] {
    for most in [limit, 2] { expect_rules(old_files, new_files, most, folder) }
  }
}

test "the rules hold in a larger tree" {
  files = samples.many_files(900)
  expect_rules(files[..600], files[200..], each(1, 5, 1000), each("", "/d2"))
}

test "one runaway file is named, however deep it is" {
  expect summary("1 a/b/c/log\n5 a/x", "1001 a/b/c/log\n6 a/x") == "/a/b/c/log 1000, rest 1"
}

test "growth that's spread through a folder names that folder" {
  expect summary(numbered("var/mail/#", 30, 1), numbered("var/mail/#", 30, 11))
    == "/var/mail 300, rest 0"
}

test "with less room, the entries are broader" {
  (before, after) = ("0 a/x\n0 a/y\n0 b/z", "40 a/x\n35 a/y\n25 b/z")
  expect summary(before, after, 3) == "/a/x 40, /a/y 35, /b/z 25, rest 0"
  expect summary(before, after, 2) == "/a 75, /b/z 25, rest 0"
  expect summary(before, after, 1) == "/a 75, rest 25"
}

test "changes that cancel inside a folder don't crowd out real growth" {
  expect summary(
    numbered("log/old#", 20, 1000) + "0 home/x",
    numbered("log/new#", 20, 1000) + "10 home/x",
  ) == "/home/x 10, rest 0"
}

test "growth isn't hidden by shrinking elsewhere" {
  expect summary("500 a/x\n0 b/y", "0 a/x\n500 b/y") == "/a/x -500, /b/y 500, rest 0"
}

test "a folder that's new, gone or replaced is named whole" {
  expect summary("10 gone/a/b\n1 x", "30 new/a/b\n21 x/y") == "/new 30, /x 20, /gone -10, rest 0"
}

test "no change, and change that no few items explain" {
  expect summary("5 a/b", "5 a/b") == "rest 0"
  expect summary(numbered("#", 200, 1), numbered("#", 200, 2)) == "rest 200"
}

test "the largest changes" {
  most = Int.max_value()
  expect summary("{most} a/x\n0 b", "0 a/x\n{most} b") == "/a/x {-most}, /b {most}, rest 0"
  expect summary("{most} a/x\n0 b", "0 a/x\n{most} b", 1) == "/a/x {-most}, rest {most}"
}
