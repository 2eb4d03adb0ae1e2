import random

fn scanned(text: [u8], ending: Ending) -> List<(Int, List<u8>)>? {
  var folders = Folders.new(1), files = List<(Int, List<u8>)>(), at = 0
  _ = folders.add("a/", folders.hash("a/"), folders.hash(""))
  chunk = try scan(text, ending, folders, 3)
  bytes = chunk.records.flatten()
  while at < bytes.size {
    record = records.at(bytes, at)
    new_index = Int(record.parent) - chunk.known_folders
    folder = if new_index < 0 { folders.path(record.parent) } else { chunk.new_paths.at(new_index) }
    files.push((record.value, concat(["/", folder, bytes[record.name_start..record.end]])))
    at = record.end
  }

  expect chunk.file_count == files.size and chunk.samples.count() == files.size.ceil_div(3)
  files
}

fn parsed(text: [u8], ending: Ending) -> List<(Int, List<u8>)>? {
  var files = List<(Int, List<u8>)>()
  listing.each_line(text, ending, line => files.push(file_of(line))) catch _ { return none }
  files
}

fn file_of(line: listing.Line) -> (Int, List<u8>) {
  (line.size, paths.plain(concat([line.folder, line.name])))
}

test "any line is read as the plain parser reads it" (seed: u32, ending: Ending) {
  var rng = random.new(seed)
  sizes: List<Str> = [
    "0 ", "12\t", "9999999 ", "0012345 ", "12345678 ", "", "5", " ", "5: ", "5/ ", "5é ",
  ]
  parts: List<Text> = [
    "a",
    "a/",
    "/",
    ".",
    "..",
    " ",
    "\r",
    "\n",
    "é",
    "x".repeat(55),
    "y".repeat(60),
  ]
  for _ in 0..30 {
    var text = concat([sizes[rng.below(sizes.size) / (1 + rng.below(3))]])
    for _ in 0..rng.below(9) { text.extend(parts[rng.below(parts.size)]) }

    // With more after it, it's far enough from the end to be scanned as a plain line.
    for all in [
      copy text,
      concat([text, [ending.byte]]),
      concat([text, [ending.byte], "1 ", "z".repeat(scan_size), [ending.byte]]),
      concat([text, ['\r', ending.byte], "1 ", "z".repeat(scan_size), ['\r', ending.byte]]),
    ] {
      expect scanned(all, ending) == parsed(all, ending)
    }
  }
}

test "a line's end and its last slash may be anywhere in a scan" {
  var text = ""
  for size in 1..2 * scan_size + 9 { text.add("1 {"d".repeat(size)}/f\n2 a/{"f".repeat(size)}\n") }
  expect scanned(text, :newline) is some(files) and files == parsed(text, :newline)
  expect scanned("1 a\0b\n{text}", :newline) is none
}
