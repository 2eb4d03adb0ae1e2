import crc
import io
import random
import system { FakeDisk }
import ./damage { Damage }
import ./dump
import ./name_list { NameList }
import ./plain_format
import ./plain_moves
import ./plain_tree
import ./samples { File, SampleFile }

// Reads back each line's exact number, and its path or other label, as a person would.
fn printed_rows(report: Str) -> List<(Int, Text)> {
  report.lines().map(line => {
    columns = line.split_text("  ").map(column => column.trim()).filter(column => column != "")
    number = columns[0].replace(",", "").to_int() else panic("a line begins with a number")
    (number, copy columns[2].trim_suffix("/"))
  })
}

test "each line that growth prints has the change at its path, and no file is in two" (
  kept: List<SampleFile>,
  removed: List<SampleFile>,
  added: List<SampleFile>,
) {
  (old_files, new_files) = (samples.files_of(removed + kept), samples.files_of(added + kept))
  old_bytes = samples.pack(samples.listing_of(old_files))
  new_bytes = samples.pack(samples.listing_of(new_files))
  var before = samples.open(old_bytes), after = samples.open(new_bytes)
  moves = new_files + old_files.map(file => File { ..file, size: -file.size })
  for folder in [""] + samples.all_paths(moves).first_items(2) {
    rows = printed_rows(changes(edit before, edit after, folder, 3))
    entries = rows[..rows.size - 2]
    for (change, path) in entries {
      expect change == samples.size_at(moves, path) and samples.is_at_or_in(path, folder)
      expect entries.count(((_, other)) => samples.is_at_or_in(other, path)) == 1
    }

    unnamed =
      moves.filter(file => not entries.any(((_, path)) => samples.is_at_or_in(file.path, path)))
    expect rows[rows.size - 2] == (samples.size_at(unnamed, folder), "everything else")
    expect rows[rows.size - 1] == (samples.size_at(moves, folder), "total of {folder}")
  }
}

const tuning = Tuning { chunk_size: 1000, sample_step: 10, seed: 1 }

fn with_moves(old_bytes: [u8], new_bytes: [u8], folder: Str = "", limit: Limit = 10) -> Text {
  var before = samples.open(old_bytes), after = samples.open(new_bytes)
  changes_and_moves(edit before, edit after, folder, limit, tuning)
}

fn pack_files(files: [File]) -> List<u8> { samples.pack(samples.listing_of(files)) }

test "with moves, it's the plain report had they been made first, and has the same total" (
  seed: u32,
) {
  (old_files, new_files) = plain_moves.any_visits(seed)
  (new_bytes, limit) = (pack_files(new_files), 1 + Int(seed) % 5)
  for folder in [""] + samples.all_paths(new_files).first_items(1) {
    made = plain_moves.find(old_files, new_files, folder)
    moved_bytes = pack_files(plain_moves.apply(old_files, made))
    var moved = samples.open(moved_bytes), after = samples.open(new_bytes)
    plain = changes(edit moved, edit after, folder, limit)
    var expected = copy plain
    for (old_path, new_path) in made.first_items(limit) {
      slash = if plain_moves.is_file(old_files, old_path) { "" } else { "/" }
      size = display.rounded(samples.size_at(old_files, old_path))
      expected.add("moved {old_path}{slash} -> {new_path}{slash}  (was {size})\n")
    }

    if made.size > limit { expected.add("and {made.size - limit} more moved\n") }
    expect with_moves(pack_files(old_files), new_bytes, folder, limit) == expected
    total = samples.size_at(new_files, folder) - samples.size_at(old_files, folder)
    expect printed_rows(plain).last() == (total, "total of {folder}")
  }
}

test "watching an item changes neither the moves nor the total" (seed: u32) {
  (old_files, new_files) = plain_moves.any_visits(seed)
  moved_files = plain_moves.apply(old_files, plain_moves.find(old_files, new_files, ""))
  (old_bytes, new_bytes) = (pack_files(old_files), pack_files(new_files))
  (moved_bytes, paths) = (pack_files(moved_files), samples.all_paths(moved_files + new_files))
  var before = samples.open(old_bytes), moved = samples.open(moved_bytes)
  var after = samples.open(new_bytes), rng = random.new(seed)
  (item, limit) = (rng.choice(paths) else return, 1 + rng.below(5))
  plain = changes(edit moved, edit after, "", limit, item.bytes)
  list = with_moves(old_bytes, new_bytes, "", limit)
    .trim_prefix(changes(edit moved, edit after, "", limit))
  expect changes_and_moves(edit before, edit after, "", limit, tuning, item.bytes) == plain + list

  rows = printed_rows(plain)
  change = samples.size_at(new_files, item) - samples.size_at(moved_files, item)
  expect rows.filter(((_, path)) => path == item) == [(change, item)]
  expect rows.last()
    == (samples.size_at(new_files, "") - samples.size_at(old_files, ""), "total of ")
}

test "a folder that the moves empty is new, and one that they fill isn't" {
  before = samples.pack("1048576 a/x\n")
  after = samples.pack("300 a/y\n1048576 b/x\n2097152 b/z\n4194304 a/z\n")
  expect with_moves(before, after) == """
    +4,194,604  +4.0 MiB  /a/  (new)
    +2,097,152  +2.0 MiB  /b/z  (new)
             0       0 B  everything else
    +6,291,756  +6.0 MiB  total of /  (was 1.0 MiB)
    moved /a/x -> /b/x  (was 1.0 MiB)\n
    """
}

test "a moved name may hold any bytes" {
  before = samples.pack("1048576 / x\n\r\0", :nul)
  after = samples.pack(concat(["1048576 /", [0xff], "\t/ x\n\r\0"]), :nul)
  expect with_moves(before, after).lines() == [
    "0  0 B  everything else",
    "0  0 B  total of /  (was 1.0 MiB)",
    `moved / x\x0a\x0d -> /\xff\x09/ x\x0a\x0d  (was 1.0 MiB)`,
  ]
}

test "forged names can't make moves change the total, or another item's path" {
  forged = plain_format.encode(plain_tree.Tree {
    names: NameList.of([concat(["a"]), concat([each("a", "a/b", "..", "")]), concat(["x"])]),
    child_counts: [3, 0, 0, 0],
    child_names: [0, 1, 2],
    sizes: [50, each(50, 60), 1 << 20],
  })

  expect with_moves(forged, samples.pack("1048576 b/x\n")) fails :bad_names
}

// Its answers may be wrong, but each command has to end with an answer or a refusal.
fn try_every_command(edit honest: Survey, edit forged: Survey) {
  for among in Among.all {
    _ = largest_items(edit forged, "", among, 5) catch _ { "" }
  }

  _ = largest_items(edit forged, "/d1/e1", :children, 5) catch _ { "" }
  _ = changes(edit honest, edit forged, "", 5) catch _ { "" }
  _ = changes(edit forged, edit honest, "/d1", 5) catch _ { "" }
  _ = changes(edit honest, edit forged, "", 5, "/d1/e1".bytes) catch _ { "" }
  _ = changes_and_moves(edit honest, edit forged, "", 5, tuning) catch _ { "" }
  dump.write(edit forged, :nul, (), (edit _, _) => {}) catch Damage(_) {}
}

// Runs every command on a survey whose checksum has been mended, as someone might on purpose.
// Returns false if it's refused as it's opened.
fn try_forged(original: [u8], take body: List<u8>) -> Bool {
  body.put_le32(crc.crc32(0, body))
  var honest = samples.open(original)
  var forged = samples.open(body) catch _ { return false }
  try_every_command(edit honest, edit forged)
  true
}

test "no forged bit makes a command panic" {
  set_time_limit(120s)
  original = samples.pack("1 d1/e1/a\n70000 d1/e1/ab\n300 d1/b\n0 c\n")
  var opened = 0
  for at in 0..original.size - 4 {
    for bit in 0..8 {
      var body = copy original[..original.size - 4]
      body[at] ^= u8(1 << bit)
      opened += Int(try_forged(original, body))
    }
  }

  expect opened > original.size  // Many forgeries get as far as the commands.
}

test "nor does one where things have moved" {
  set_time_limit(120s)
  original = samples.pack("2000000 a/b/x\n70000 a/b/y\n3000000 a/z\n4000000 c\n5 k\n")
  other = samples.pack("2000000 d/b/x\n3000000 d/z\n4000000 e/c\n5 k\n")
  var moved = 0
  for bit in 0..8 * (original.size - 4) {
    var forged = copy original[..original.size - 4]
    forged[bit / 8] ^= u8(1 << (bit % 8))
    forged.put_le32(crc.crc32(0, forged))
    moved += Int((with_moves(forged, other) catch _ { "" }).contains("moved"))
    _ = with_moves(other, forged) catch _ { "" }
  }

  expect moved > original.size / 2  // Many forgeries get all the way.
}

test "nor do forged bytes in a survey of several blocks" (forgeries: List<(u16, u8)>) {
  set_time_limit(120s)
  original = samples.pack(samples.listing_of(samples.many_files(150)))
  var body = copy original[..original.size - 4]
  for (position, byte) in forgeries.first_items(4) {
    at = Int(position) * 31 % body.size
    body[at] = byte
  }

  expect try_forged(original, body) or not forgeries.is_empty()
}

with Fs, Disk, FileInfo, FileControl = FakeDisk.new()

// Fills some of the file with one byte, after it has been opened. The shape is the first 760 bytes,
// and is longer than one read, so a command meets bits that its index wasn't made from.
fn try_overwritten(start: Int, end: Int, byte: u8) {
  original = samples.pack(samples.listing_of(samples.many_files(3000)), scale: 1 << 16)
  Fs.files["s"] = original
  file = io.open("s")
  var honest = samples.open(original), changed = Survey.open(Region.of_file(file))
  Fs.files["s"][start..min(end, original.size)].fill(byte)
  try_every_command(edit honest, edit changed)
}

test "a survey that's overwritten once it's open can't make a command panic or hang" {
  try_overwritten(each(0, 12, 300), each(400, 1 << 20), each(0, 0x55, 0xff))
}

test "nor can any run of bytes in its shape" (start: u16, size: u8, byte: u8) {
  at = Int(start) * 31 % 770
  try_overwritten(at, at + size, byte)
}
