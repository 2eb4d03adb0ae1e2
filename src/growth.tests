import random
import ./name_list { NameList }
import ./plain_format
import ./plain_tree
import ./samples { File, SampleFile }

// It may be in neither survey.
fn at_path(edit before: Survey, edit after: Survey, path: Str) -> Located {
  Located { path: path.bytes, pair: Pair { before: before.find(path), after: after.find(path) } }
}

fn report_of(
  old_listing: Str,
  new_listing: Str,
  limit: Limit,
  folder: Str = "",
  lookup_cost: Int = usual_lookup_cost,
  watched: Str? = none,
) -> Report {
  samples.with_listings(old_listing, new_listing, (edit before, edit after) => {
    start = at_path(edit before, edit after, folder)
    item = watched.map(path => at_path(edit before, edit after, path))
    explain(edit before, edit after, start, limit, item, lookup_cost)
  })
}

fn summary(old_listing: Str, new_listing: Str, limit: Limit = 10, watched: Str? = none) -> Text {
  report = report_of(old_listing, new_listing, limit, watched: watched)
  report.entries.map(entry => "{entry.path.utf8_lossy()} {entry.change}, ").join("")
    + "rest {report.remainder}"
}

// A listing of numbered files of one size. The pattern's # stands for the number.
fn numbered(pattern: Str, count: Int, size: Int) -> Text {
  List.filled_by(count, i => "{size} {pattern.replace("#", "{i}")}\n").join("")
}

// Works everything out from the paths alone.
fn expect_rules(old_files: [File], new_files: [File], limit: Limit, folder: Str) {
  report = report_of(samples.listing_of(old_files), samples.listing_of(new_files), limit, folder)
  changes = new_files + old_files.map(file => File { ..file, size: -file.size })
  paths = report.entries.map(entry => entry.path.utf8_lossy())
  expect report.total == samples.size_at(changes, folder)
  expect paths.size <= limit
  expect report.entries.is_sorted_by(entry => -entry.change.abs())
  for index, path in paths {
    expect report.entries[index].change == samples.size_at(changes, path)
    expect report.entries[index].change != 0
    expect paths.count(other => samples.is_at_or_in(other, path)) == 1
  }

  unnamed = changes.filter(file => not paths.any(path => samples.is_at_or_in(file.path, path)))
  expect report.remainder == samples.size_at(unnamed, folder)
}

test "entries never nest, and the remainder is the change in all other files" (
  kept: List<SampleFile>,
  removed: List<SampleFile>,
  added: List<SampleFile>,
  limit: Limit,
) {
  (old_files, new_files) = (samples.files_of(removed + kept), samples.files_of(added + kept))
  for folder in ["", "/a"] {
    for most in [limit, 2] { expect_rules(old_files, new_files, most, folder) }
  }
}

test "in a larger tree, entries never nest and the remainder is the change in all other files" {
  files = samples.many_files(900)
  expect_rules(files[..600], files[200..], each(1, 5, 1000), each("", "/d2"))
}

// Adds everything beneath a folder with its exact share, from the paths alone.
fn add_plain_candidates(
  old_files: [File],
  new_files: [File],
  folder: Str,
  share: Int,
  depth: Int,
  edit paths: List<Text>,
  edit candidates: List<Candidate>,
) {
  parent = Size.of(paths.size - 1)
  children = samples.all_paths(old_files + new_files).filter(path => path.cut_last('/').0 == folder)
  changes =
    children.map(path => samples.size_at(new_files, path) - samples.size_at(old_files, path))
  counted = changes.map(change => {
    if depth > 1 and change.abs() > 10 * changes.sum().abs() { 0 } else { change }
  })

  gross_change = counted.sum(change => change.abs()) + (changes.sum() - counted.sum()).abs()
  for index, path in children {
    if counted[index] == 0 { continue }
    own_share = Int(i128(counted[index].abs()) * share / gross_change)
    paths.push(path)
    candidates.push(Candidate { parent, worth: i32(own_share * depth / (depth + 1) - fee) })
    if [old_files, new_files].all(files => files.any(file => file.path.starts_with("{path}/"))) {
      add_plain_candidates(
        old_files,
        new_files,
        path,
        own_share,
        depth + 1,
        edit paths,
        edit candidates,
      )
    }
  }
}

fn expect_as_plain(old_files: [File], new_files: [File], folder: Str) {
  var paths = List<Text>(), candidates = List<Candidate>()
  add_plain_candidates(old_files, new_files, folder, whole_share, 1, edit paths, edit candidates)
  (old_listing, new_listing) = (samples.listing_of(old_files), samples.listing_of(new_files))
  for limit in [1, 3, 10] {
    expected = selection.choose(candidates, limit).map(index => paths[index]).sorted()
    for lookup_cost in [0, 2, usual_lookup_cost] {
      report = report_of(old_listing, new_listing, limit, folder, lookup_cost)
      expect report.entries.map(entry => entry.path.utf8_lossy()).sorted() == expected
    }
  }
}

test "the entries are those that a plain version chooses" (
  old_disk: List<SampleFile>,
  new_disk: List<SampleFile>,
) {
  for folder in ["", "/a"] {
    expect_as_plain(samples.files_of(old_disk), samples.files_of(new_disk), folder)
  }
}

// A few large files among small ones, which together weigh enough to put the choice in doubt.
fn any_visit(edit rng: random.Rng) -> List<File> {
  List
    .filled_by(80, i => File {
      path: "/d{i % 2}/e{i % 4}/f{i}",
      size: if rng.below(12) == 0 { rng.below(3000) } else { 10 },
    })
    .filter(_ => rng.below(5) > 0)
}

test "bounds on the shares never change the report" (seed: u32) {
  var rng = random.new(seed)
  old_files = any_visit(edit rng)
  expect_as_plain(old_files, any_visit(edit rng), "")
}

test "bounds on the shares never change the report where a log was rotated" (seed: u32) {
  var rng = random.new(seed)
  old_files = any_visit(edit rng) + [File { path: "/d0/e0/old", size: 50_000 }]
  new_files = any_visit(edit rng) + [File { path: "/d0/e0/new", size: 50_000 + rng.below(3000) }]
  expect_as_plain(old_files, new_files, "")
}

test "small files that were renamed take a share from a large one" {
  before = numbered("a/#", 300, 10) + "0 a/log\n"
  expect summary(before, numbered("a/#", 300, 10) + "2000 a/log\n") == "/a/log 2000, rest 0"
  expect summary(before, numbered("a/x#", 300, 10) + "2000 a/log\n") == "/a 2000, rest 0"
}

test "a starting folder that used to be a larger file gets the plain version's entries" {
  expect_as_plain([File { path: "/a", size: 9000 }], [File { path: "/a/b", size: 5 }], "/a")
}

test "one runaway file is named, however deep it is" {
  expect summary("1 a/b/c/log\n5 a/x\n", "1001 a/b/c/log\n6 a/x\n") == "/a/b/c/log 1000, rest 1"
}

test "growth that's spread through a folder names that folder" {
  expect summary(numbered("var/mail/#", 30, 1), numbered("var/mail/#", 30, 11))
    == "/var/mail 300, rest 0"
}

test "with less room, the entries are broader" {
  (before, after) = ("0 a/x\n0 a/y\n0 b/z\n", "40 a/x\n35 a/y\n25 b/z\n")
  expect summary(before, after, 3) == "/a/x 40, /a/y 35, /b/z 25, rest 0"
  expect summary(before, after, 2) == "/a 75, /b/z 25, rest 0"
  expect summary(before, after, 1) == "/a 75, rest 25"
}

test "changes that cancel inside a folder don't crowd out real growth" {
  expect summary(
    numbered("log/old#", 20, 1000) + "0 home/x\n",
    numbered("log/new#", 20, 1000) + "10 home/x\n",
  ) == "/home/x 10, rest 0"
}

test "a rotated log isn't named in place of the growth beside it" {
  expect summary(
    "1000000000 var/log/app-0101\n5 var/log/db.log\n",
    "1000000000 var/log/app-0201\n15000005 var/log/db.log\n",
  ) == "/var/log/db.log 15000000, rest 0"
}

// The logs are far larger than anything else on the disk.
fn rotated_logs(folder: Str, month: Int, count: Int, extra: Int = 0) -> Text {
  numbered("{folder}/log-{month}-#", count, (1 << 55) + extra)
}

test "rotating the logs in any folder makes no difference to the report" (
  kept: List<SampleFile>,
  removed: List<SampleFile>,
  added: List<SampleFile>,
  log_growth: u32,
) {
  (old_files, new_files) = (samples.files_of(removed + kept), samples.files_of(added + kept))
  (before, after) = (samples.listing_of(old_files), samples.listing_of(new_files))
  folders = samples.all_paths(old_files).filter(path => {
    [old_files, new_files].all(files => files.any(file => file.path.starts_with("{path}/")))
  })

  for index, folder in folders.first_items(3) {
    old_listing = before + rotated_logs(folder, 1, index + 1)
    expect summary(old_listing, after + rotated_logs(folder, 2, index + 1))
      == summary(before, after)

    // If the new ones are a little larger, that's their folder's growth.
    grown = after + rotated_logs(folder, 2, index + 1, log_growth)
    expect not summary(old_listing, grown).contains("log-")
  }
}

test "a change is canceled only if it's over ten times its folder's" {
  before = "0 home/ann\n900 home/bob\n"
  expect summary(before, "1000 home/ann\n0 home/bob\n") == "/home/ann 1000, /home/bob -900, rest 0"
  expect summary(before, "999 home/ann\n0 home/bob\n") == "/home 99, rest 0"
  expect report_of(before, "999 home/ann\n0 home/bob\n", 10, "/home").entries.size == 2
}

test "what's left of canceled changes isn't put down to a small one" {
  expect summary("5000 log/old\n0 log/x\n", "5100 log/new\n1 log/x\n") == "/log 101, rest 0"
}

test "growth isn't hidden by shrinking elsewhere" {
  expect summary("500 a/x\n0 b/y\n", "0 a/x\n500 b/y\n") == "/a/x -500, /b/y 500, rest 0"
}

test "a folder that's new, gone or replaced is named whole" {
  expect summary("10 gone/a/b\n1 x\n", "30 new/a/b\n21 x/y\n")
    == "/new 30, /x 20, /gone -10, rest 0"
}

test "there's no entry if nothing changed, or if no few items explain the change" {
  expect summary("5 a/b\n", "5 a/b\n") == "rest 0"
  expect summary(numbered("#", 200, 1), numbered("#", 200, 2)) == "rest 200"
}

test "the largest possible changes are reported exactly" {
  most = Int.max_value()
  expect summary("{most} a/x\n0 b\n", "0 a/x\n{most} b\n") == "/a/x {-most}, /b {most}, rest 0"
  expect summary("{most} a/x\n0 b\n", "0 a/x\n{most} b\n", 1) == "/a/x {-most}, rest {most}"
}

// No listing can make this survey, of a folder "a" that holds a file, and a file beside that.
fn forged(other_name: Str) -> List<u8> {
  plain_format.encode(plain_tree.Tree {
    names: NameList.of([concat(["a"]), concat([other_name]), concat(["b"])]),
    child_counts: [2, 1, 0, 0],
    child_names: [0, 1, 2],
    sizes: [50, 50],
  })
}

fn paths_with_forged(other_name: Str, lookup_cost: Int) -> List<Text> {
  samples.with_surveys(samples.pack("1 z\n"), forged(other_name), (edit before, edit after) => {
    start = at_path(edit before, edit after, "")
    explain(edit before, edit after, start, 10, none, lookup_cost).entries
      .map(e => e.path.utf8_lossy())
  })
}

test "a forged name can't put one entry's path inside another's" {
  expect paths_with_forged(each("a/b", ""), each(0, usual_lookup_cost)) fails :bad_names
  expect paths_with_forged("a", usual_lookup_cost) fails :bad_names
  expect paths_with_forged("a", 0) == ["/a"]  // A lookup finds each name once.
}
