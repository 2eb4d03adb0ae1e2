import random
import ./samples { File, SampleFile }

// The best choice that has the watched item is the best one if that item is worth more than all.
fn plain_choice_with(
  watched: Str,
  paths: [Text],
  candidates: [Candidate],
  limit: Limit,
) -> List<Text> {
  var all_paths = copy paths
  all_paths.push_unique(watched)
  all_paths.sort_by(path => path.replace("/", "\0"))
  all_candidates = all_paths.map(path => Candidate {
    parent: all_paths.find_last_where(other => path.starts_with("{other}/")),
    worth: if path != watched and paths.find(path) is some(index) {
      candidates[index].worth
    } else {
      2 * whole_share
    },
  })

  selection.choose(all_candidates, limit).map(index => all_paths[index])
}

// Watches each of a few items beneath the folder in turn.
fn expect_watching_as_plain(old_files: [File], new_files: [File], folder: Str, seed: u32) {
  var paths = List<Text>(), candidates = List<Candidate>(), rng = random.new(seed)
  add_plain_candidates(old_files, new_files, folder, whole_share, 1, edit paths, edit candidates)
  (old_listing, new_listing) = (samples.listing_of(old_files), samples.listing_of(new_files))
  changes = new_files + old_files.map(file => File { ..file, size: -file.size })
  beneath = samples.all_paths(changes).filter(path => path.starts_with("{folder}/"))
  for limit in [1, 3, 10] {
    for lookup_cost in [0, usual_lookup_cost] {
      watched = rng.choice(beneath) else return
      expected = plain_choice_with(watched, paths, candidates, limit)
        .map(path => (copy path, samples.size_at(changes, path)))
        .sorted_by(((_, change)) => -change.abs())
      report = report_of(old_listing, new_listing, limit, folder, lookup_cost, watched)
      expect report.entries.map(entry => (entry.path.utf8_lossy(), entry.change)) == expected
      expect report.total == samples.size_at(changes, folder)
    }
  }
}

// There are few sizes, so that ties are common.
fn small_files(disk: [SampleFile]) -> List<File> {
  samples.files_of(disk).map(file => File { ..file, size: file.size % 3 })
}

test "with a watched item, the entries are those that a plain version chooses" (
  old_disk: List<SampleFile>,
  new_disk: List<SampleFile>,
  seed: u32,
) {
  for folder in ["", "/a"] {
    expect_watching_as_plain(small_files(old_disk), small_files(new_disk), folder, seed)
  }
}

test "bounds on the shares never change a report with a watched item" (seed: u32) {
  var rng = random.new(seed)
  old_files = any_visit(edit rng)
  expect_watching_as_plain(old_files, any_visit(edit rng), "", seed)
}

test "watching what would have been named anyway changes nothing" (
  old_disk: List<SampleFile>,
  new_disk: List<SampleFile>,
) {
  before = samples.listing_of(small_files(old_disk))
  after = samples.listing_of(small_files(new_disk))
  for limit in [2, 5] {
    usual = report_of(before, after, limit)
    for entry in usual.entries {
      expect report_of(before, after, limit, watched: entry.path.utf8_lossy()) == usual
    }
  }
}

test "a watched item takes one entry, and the rest are chosen around it" {
  (before, after) = ("0 a/x\n0 a/y\n0 a/z\n0 ab\n", "40 a/x\n35 a/y\n0 a/z\n0 ab\n")
  expect summary(before, after, 1, "/ab") == "/ab 0, rest 75"
  expect summary(before, after, 2, "/ab") == "/a 75, /ab 0, rest 0"
  expect summary(before, after, 2, "/a/z") == "/a/x 40, /a/z 0, rest 35"
  expect summary(before, after, Int.max_value(), "/a") == "/a 75, rest 0"
}

test "a watched item has its usual place among equal changes" {
  (before, after) = ("0 a/b\n1 a.b\n0 b\n", "1 a/b\n0 a.b\n1 b\n")
  expect summary(before, after, 3, each("/a/b", "/a.b", "/b")) == "/a/b 1, /a.b -1, /b 1, rest 0"
}

test "a canceled item can be watched" {
  expect summary("5000 log/old\n0 x\n", "5000 log/new\n9 x\n", watched: "/log/old")
    == "/log/old -5000, /x 9, rest 5000"
}

test "the rest of a new, gone or replaced folder around a watched item isn't named" {
  folder = "1 a/x\n90 a/y\n"
  expect summary("0 b\n", folder, watched: "/a/x") == "/a/x 1, rest 90"
  expect summary(folder, "0 b\n", watched: "/a/x") == "/a/x -1, rest -90"
  expect summary("20 a\n", folder, watched: "/a/x") == "/a/x 1, rest 70"
}
