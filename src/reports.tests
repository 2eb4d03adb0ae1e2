import crc
import io
import random
import system { FakeDisk }
import ./damage { Damage }
import ./dump
import ./name_list { NameList }
import ./plain_format
import ./plain_moves
import ./plain_tree
import ./samples { File, SampleFile, pack_files }

fn report_on(
  edit before: Survey,
  edit after: Survey,
  scope: Str,
  limit: Limit,
  watched: Str? = none,
  has_moves: Bool = false,
) -> Text {
  item = watched.map(path => copy path.bytes)
  request = GrowthRequest { scope: scope.bytes, limit, watched: item, has_moves }
  tuning = Tuning { chunk_size: 1000, sample_step: 10, seed: 1 }
  growth_report(edit before, edit after, request, tuning)
}

// Reads back each line's exact number, and its path or other label, as a person would.
fn printed_rows(report: Str) -> List<(Int, Text)> {
  report.lines().map(line => {
    columns = line.split_text("  ").map(column => column.trim()).filter(column => column != "")
    number = columns[0].replace(",", "").to_int() else panic("a line begins with a number")
    (number, copy columns[2].trim_suffix("/"))
  })
}

test "each line that growth prints has the change at its path, and no file is in two" (
  kept: List<SampleFile>,
  removed: List<SampleFile>,
  added: List<SampleFile>,
) {
  (old_files, new_files) = (samples.files_of(removed + kept), samples.files_of(added + kept))
  samples.with_disks(old_files, new_files, (edit before, edit after) => {
    signed_files = new_files + old_files.map(file => File { ..file, size: -file.size })
    for folder in [""] + samples.all_paths(signed_files).first_items(2) {
      rows = printed_rows(report_on(edit before, edit after, folder, 3))
      entries = rows[..rows.size - 2]
      for (change, path) in entries {
        expect change == samples.size_at(signed_files, path) and samples.is_at_or_in(path, folder)
        expect entries.count(((_, other)) => samples.is_at_or_in(other, path)) == 1
      }

      unnamed = signed_files.filter(
        file => not entries.any(((_, path)) => samples.is_at_or_in(file.path, path))
      )
      expect rows[rows.size - 2] == (samples.size_at(unnamed, folder), "everything else")
      expect rows[rows.size - 1] == (samples.size_at(signed_files, folder), "total of {folder}")
    }
  })
}

fn plain_report(
  old_bytes: [u8],
  new_bytes: [u8],
  folder: Str = "",
  limit: Limit = 10,
  watched: Str? = none,
) -> Text {
  samples.with_surveys(old_bytes, new_bytes, (edit before, edit after) => {
    report_on(edit before, edit after, folder, limit, watched)
  })
}

fn moves_report(
  old_bytes: [u8],
  new_bytes: [u8],
  folder: Str = "",
  limit: Limit = 10,
  watched: Str? = none,
) -> Text {
  samples.with_surveys(old_bytes, new_bytes, (edit before, edit after) => {
    report_on(edit before, edit after, folder, limit, watched, has_moves: true)
  })
}

test "the report with moves is the plain one had they been made first, and has the same total" (
  seed: u32,
) {
  (old_files, new_files) = plain_moves.any_visits(seed)
  (new_bytes, limit) = (pack_files(new_files), 1 + Int(seed) % 5)
  for folder in [""] + samples.all_paths(new_files).first_items(1) {
    made = plain_moves.find(old_files, new_files, folder)
    moved_bytes = pack_files(plain_moves.apply(old_files, made))
    plain = plain_report(moved_bytes, new_bytes, folder, limit)
    var expected = copy plain
    for (old_path, new_path) in made.first_items(limit) {
      slash = if plain_moves.is_file(old_files, old_path) { "" } else { "/" }
      size = display.rounded(samples.size_at(old_files, old_path))
      expected.add("moved {old_path}{slash} -> {new_path}{slash}  (was {size})\n")
    }

    if made.size > limit { expected.add("and {made.size - limit} more moved\n") }
    expect moves_report(pack_files(old_files), new_bytes, folder, limit) == expected
    total = samples.size_at(new_files, folder) - samples.size_at(old_files, folder)
    expect printed_rows(plain).last() == (total, "total of {folder}")
  }
}

test "watching an item changes neither the moves nor the total" (seed: u32) {
  (old_files, new_files) = plain_moves.any_visits(seed)
  moved_files = plain_moves.apply(old_files, plain_moves.find(old_files, new_files, ""))
  (old_bytes, new_bytes) = (pack_files(old_files), pack_files(new_files))
  (moved_bytes, paths) = (pack_files(moved_files), samples.all_paths(moved_files + new_files))
  var rng = random.new(seed)
  (item, limit) = (rng.choice(paths) else return, 1 + rng.below(5))
  plain = plain_report(moved_bytes, new_bytes, "", limit, item)
  list = moves_report(old_bytes, new_bytes, "", limit)
    .trim_prefix(plain_report(moved_bytes, new_bytes, "", limit))
  expect moves_report(old_bytes, new_bytes, "", limit, item) == plain + list

  rows = printed_rows(plain)
  change = samples.size_at(new_files, item) - samples.size_at(moved_files, item)
  expect rows.filter(((_, path)) => path == item) == [(change, item)]
  expect rows.last()
    == (samples.size_at(new_files, "") - samples.size_at(old_files, ""), "total of ")
}

// The root's report, with the prefix in front of every path.
fn report_under(
  prefix: Str,
  visits: (List<File>, List<File>),
  limit: Limit,
  has_moves: Bool,
  watched: Str?,
) -> Text {
  old_bytes = pack_files(plain_moves.apply(visits.0, [("", prefix)]))
  new_bytes = pack_files(plain_moves.apply(visits.1, [("", prefix)]))
  item = watched.map(path => "{prefix}{path}")
  if has_moves { return moves_report(old_bytes, new_bytes, "", limit, item) }
  plain_report(old_bytes, new_bytes, "", limit, item)
}

test "the same folders in front of every path change only the paths in the root's report" (
  seed: u32,
  has_moves: Bool,
) {
  visits = plain_moves.any_visits(seed)
  var rng = random.new(seed)
  (prefix, limit) = (["/a", "/mnt/data", "/a/a/o0"][rng.below(3)], 1 + rng.below(8))
  for watched in [none, rng.choice(samples.all_paths(visits.1))] {
    expected = report_under("", visits, limit, has_moves, watched)
      .replace(" /", " {prefix}/")
      .replace("total of {prefix}/", "total of /")
    expect report_under(prefix, visits, limit, has_moves, watched) == expected
  }
}

test "the root has the entries of the deepest folder that holds every file" (seed: u32) {
  (old_disk, new_disk) = plain_moves.any_visits(seed)
  var rng = random.new(seed)
  tops: List<Text> = ["/m/n", "/m/n", "/m/n", "/m/n/a", "/m/o"]
  old_files = plain_moves.apply(old_disk.first_items(1 + rng.below(9)), [("", tops[rng.below(5)])])
  new_files = plain_moves.apply(new_disk.first_items(1 + rng.below(9)), [("", tops[rng.below(5)])])
  files = old_files + new_files
  deepest = samples.all_paths(files)
      .last_where(path => files.all(file => file.path.starts_with("{path}/")))
    else panic("/m does")
  samples.with_disks(old_files, new_files, (edit before, edit after) => {
    expect report_on(edit before, edit after, "", 5)
      == report_on(edit before, edit after, deepest, 5).replace("total of {deepest}/", "total of /")
  })
}

fn rows_of(old_listing: Str, new_listing: Str, folder: Str = "", watched: Str? = none) -> Text {
  samples.with_listings(old_listing, new_listing, (edit before, edit after) => {
    rows = printed_rows(report_on(edit before, edit after, folder, 10, watched))
    rows[..rows.size - 1].map(((change, label)) => "{label} {change}").join(", ")
  })
}

fn thin_spread(folder: Str, size: Int) -> Text {
  List.filled_by(60, i => "{size} {folder}/{i}\n").join("")
}

test "the folder that holds every file is named only if it's watched, or PATH is above it" {
  (before, after) = (thin_spread("/m/n", 1), thin_spread("/m/n", 2))
  expect rows_of(before, after) == "everything else 60"
  expect rows_of(before, after, watched: "/m/n/7") == "/m/n/7 1, everything else 59"
  expect rows_of(before, after, watched: "/m/n") == "/m/n 60, everything else 0"
  expect rows_of(before, after, watched: "/m") == "/m 60, everything else 0"
  expect rows_of(before, after, "/m") == "/m/n 60, everything else 0"
  expect rows_of(before, after, watched: each("/x", "/m/nn", "/m/n/x")) fails NotFound { .. }
}

test "a path that's a file in either survey doesn't hold every file" {
  expect rows_of(each("1 m/n\n", "1 m/n/x\n"), "5 m/n\n") == "/m/n 4, everything else 0"
  expect rows_of("1 m/n\n", "5 m/n/x\n") == "/m/n 4, everything else 0"
}

test "the folder that holds every file has to hold the empty ones too" {
  (before, after) = (thin_spread("/m/n", 1), thin_spread("/m/n", 2))
  expect rows_of(before + "0 z\n", after) == "/m/n 60, everything else 0"
  expect rows_of(before, after + "0 z\n") == "/m/n 60, everything else 0"
}

test "the folder that holds every file is found once the moves are made" {
  before = samples.pack(thin_spread("/old", 1 << 20))
  expect moves_report(before, samples.pack(thin_spread("/m/n", (1 << 20) + 1))) == """
    +60  +60 B  everything else
    +60  +60 B  total of /  (was 60.0 MiB)
    moved /old/ -> /m/n/  (was 60.0 MiB)\n
    """
}

test "a folder that the moves empty is new, and one that they fill isn't" {
  before = samples.pack("1048576 a/x\n")
  after = samples.pack("300 a/y\n1048576 b/x\n2097152 b/z\n4194304 a/z\n")
  expect moves_report(before, after) == """
    +4,194,604  +4.0 MiB  /a/  (new)
    +2,097,152  +2.0 MiB  /b/z  (new)
             0       0 B  everything else
    +6,291,756  +6.0 MiB  total of /  (was 1.0 MiB)
    moved /a/x -> /b/x  (was 1.0 MiB)\n
    """
}

test "a moved name may hold any bytes" {
  before = samples.pack("1048576 / x\n\r\0", :nul)
  after = samples.pack(concat(["1048576 /", [0xff], "\t/ x\n\r\0"]), :nul)
  expect moves_report(before, after).lines() == [
    "0  0 B  everything else",
    "0  0 B  total of /  (was 1.0 MiB)",
    `moved / x\x0a\x0d -> /\xff\x09/ x\x0a\x0d  (was 1.0 MiB)`,
  ]
}

test "forged names can't make moves change the total, or another item's path" {
  forged = plain_format.encode(plain_tree.Tree {
    names: NameList.of([concat(["a"]), concat([each("a", "a/b", "..", "")]), concat(["x"])]),
    child_counts: [3, 0, 0, 0],
    child_names: [0, 1, 2],
    sizes: [50, each(50, 60), 1 << 20],
  })

  expect moves_report(forged, samples.pack("1048576 b/x\n")) fails :bad_names
}

// Its answers may be wrong, but each command has to end with an answer or a refusal.
fn try_every_command(edit honest: Survey, edit forged: Survey) {
  for among in Among.all {
    _ = largest_items(edit forged, "", among, 5) catch _ { "" }
  }

  _ = largest_items(edit forged, "/d1/e1", :children, 5) catch _ { "" }
  _ = report_on(edit honest, edit forged, "", 5) catch _ { "" }
  _ = report_on(edit forged, edit honest, "/d1", 5) catch _ { "" }
  _ = report_on(edit honest, edit forged, "", 5, "/d1/e1") catch _ { "" }
  _ = report_on(edit honest, edit forged, "", 5, has_moves: true) catch _ { "" }
  dump.write(edit forged, :nul, (), (edit _, _) => {}) catch Damage(_) {}
}

// Runs every command on a survey whose checksum has been mended, as someone might on purpose.
// Returns false if it's refused as it's opened.
fn try_forged(original: [u8], take body: List<u8>) -> Bool {
  body.put_le32(crc.crc32(0, body))
  var honest = samples.open(original)
  var forged = samples.open(body) catch _ { return false }
  try_every_command(edit honest, edit forged)
  true
}

test "no forged bit makes a command panic" {
  set_time_limit(120s)
  original = samples.pack("1 d1/e1/a\n70000 d1/e1/ab\n300 d1/b\n0 c\n")
  var opened = 0
  for at in 0..original.size - 4 {
    for bit in 0..8 {
      var body = copy original[..original.size - 4]
      body[at] ^= u8(1 << bit)
      opened += Int(try_forged(original, body))
    }
  }

  expect opened > original.size  // Many forgeries get as far as the commands.
}

test "no forged bit makes --moves panic where things have moved" {
  set_time_limit(120s)
  original = samples.pack("2000000 a/b/x\n70000 a/b/y\n3000000 a/z\n4000000 c\n5 k\n")
  other = samples.pack("2000000 d/b/x\n3000000 d/z\n4000000 e/c\n5 k\n")
  var moved = 0
  for bit in 0..8 * (original.size - 4) {
    var forged = copy original[..original.size - 4]
    forged[bit / 8] ^= u8(1 << (bit % 8))
    forged.put_le32(crc.crc32(0, forged))
    moved += Int((moves_report(forged, other) catch _ { "" }).contains("moved"))
    _ = moves_report(other, forged) catch _ { "" }
  }

  expect moved > original.size / 2  // Many forgeries get all the way.
}

test "no forged bytes in a survey of several blocks make a command panic" (
  forgeries: List<(u16, u8)>,
) {
  set_time_limit(120s)
  original = pack_files(samples.many_files(150))
  var body = copy original[..original.size - 4]
  for (position, byte) in forgeries.first_items(4) {
    at = Int(position) * 31 % body.size
    body[at] = byte
  }

  expect try_forged(original, body) or not forgeries.is_empty()
}

with Fs, Disk, FileInfo, FileControl = FakeDisk.new()

// Fills some of the file with one byte, after it has been opened. The shape is the first 760 bytes,
// and is longer than one read, so a command meets bits that its index wasn't made from.
fn try_overwritten(start: Int, end: Int, byte: u8) {
  original = samples.pack(samples.listing_of(samples.many_files(3000)), scale: 1 << 16)
  Fs.files["s"] = original
  file = io.open("s")
  var honest = samples.open(original), changed = Survey.open(Region.of_file(file))
  Fs.files["s"][start..min(end, original.size)].fill(byte)
  try_every_command(edit honest, edit changed)
}

test "a survey that's overwritten once it's open can't make a command panic or hang" {
  try_overwritten(each(0, 12, 300), each(400, 1 << 20), each(0, 0x55, 0xff))
}

test "no run of bytes written into an open survey's shape makes a command panic or hang" (
  start: u16,
  size: u8,
  byte: u8,
) {
  at = Int(start) * 31 % 770
  try_overwritten(at, at + size, byte)
}
