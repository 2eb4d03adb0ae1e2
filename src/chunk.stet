// Turns some of a listing's lines into records. It only reads the table of folders, so every core
// can work on a chunk at once.
part proofs/chunk

import masks
import ./folders { Folders }
import ./listing { Ending }
import ./name_list { NameList }
import ./pages { Pages }
import ./paths
import ./records { Record }

// Lines are handled this many at a time, so that their waits for the table overlap.
const group_size = 64

// A plain line is scanned this many bytes at a time.
const scan_size = 128

pub data Chunk {
  // A parent from `known_folders` up stands for one of `new_paths`, which the table didn't have.
  records: List<List<u8>> = [],
  known_folders: Size,
  new_paths: NameList = NameList.new(),
  new_hashes: List<u32> = [],  // Each one's own, and then its parent's.
  samples: NameList = NameList.new(),
  line_count: Int = 0,
  file_count: Int = 0,
  run_count: Int = 0,  // A run is some files in a row that are in one folder.
}

// Where a line's parts are in the text. The folder leaves out a first / or ./, and may be
// misspelled.
data Line { size: Int = 0, folder_start: Int = 0, name_start: Int = 0, end: Int = 0 }

// Returns none if a line has a mistake. It keeps one name in every `sample_step` as a sample.
pub simd fn scan(text: [u8], ending: Ending, folders: Folders, sample_step: Size) -> Chunk? {
  if listing.has_stray_nul(text, ending) { return none }
  if text.last() is some(last) and last != ending.byte { return none }

  var chunk = Chunk { known_folders: folders.count() }, out = Pages.new<u8>(), at = 0
  var lines = [Line {}; group_size], hashes = [u32(0); group_size]
  var last_path: [u8] = [], parent = u32(0), return_count = 0
  while at < text.size {
    // `run_starts` has a bit for each line whose folder isn't that of the line before.
    var count = 0, run_starts = u64(0), run_count = 0
    while count < group_size and at < text.size {
      chunk.line_count += 1
      line = plain_line(text, edit at, ending) else try any_line(text, edit at, ending)
      if line.name_start == line.end { continue }
      return_count += at - 1 - line.end  // Only a CR can come between a name and its line's end.
      path = text[line.folder_start..line.name_start]
      if path != last_path {
        hashes[run_count] = folders.hash(path)
        folders.prefetch_slot(hashes[run_count])
        run_starts |= u64(1) << count
        run_count += 1
        last_path = path
      }

      lines[count] = line
      count += 1
    }

    for hash in hashes[..run_count] { folders.prefetch_path(hash) }
    run_count = 0
    for index, line in lines[..count] {
      if (run_starts >> index) & 1 == 1 {
        path = text[line.folder_start..line.name_start]
        parent = folders.find(path, hashes[run_count])
          else try chunk.unknown_folder(path, hashes[run_count], folders)
        run_count += 1
      }

      records.add(
        edit out,
        Record { parent, value: line.size, name_start: line.name_start, end: line.end },
        text,
      )
    }

    for index in chunk.file_count.round_up(sample_step) - chunk.file_count..count by sample_step {
      chunk.samples.push(text[lines[index].name_start..lines[index].end])
    }

    chunk.file_count += count
    chunk.run_count += run_count
  }

  if 0 < return_count < chunk.file_count { return none }
  chunk.records = out.take_all()
  chunk
}

// The number that some decimal digits make.
spec fn number_of(digits: [u8]) -> Int {
  last = digits.last() else return 0
  10 * number_of(digits[..digits.size - 1]) + Int(last) - '0'
}

spec fn has_none(text: [u8], start: Int, end: Int, byte: u8) -> Bool {
  0 <= start and end <= text.size and every at in start..end { text[at] != byte }
}

// From `start` there are the size's digits, a separator and the path. The name is the path's last.
spec fn is_line(line: Line, text: [u8], start: Int, path_start: Int) -> Bool {
  0 <= start < path_start - 1
    and path_start <= line.name_start < line.end <= text.size
    and (every at in start..path_start - 1 { '0' <= text[at] <= '9' })
    and line.size == number_of(text[start..path_start - 1])
    and text[path_start - 1] is ' ' | '\t'
    and (line.name_start == path_start or text[line.name_start - 1] == '/')
    and has_none(text, line.name_start, line.end, '/')
    and text[path_start..line.folder_start.clamp(path_start, line.name_start)] is []
      | ['/']
      | ['.', '/']
}

// Reads a line and moves past it, if its size has up to seven digits and its name is plainly one.
inline fn plain_line(text: [u8], edit at: Int, ending: Ending) -> Line? {
  claim match result {
    none => at == old at
    some(line) => 0 < at <= text.size
      and text[at - 1] == ending.byte
      and has_none(text, old at, at - 1, ending.byte)
      and line.end == at - 1 - Int(ending == :newline and text.get(at - 2) == '\r')
      and any path_start in old at..at { is_line(line, text, old at, path_start) }
  }

  (end, last_slash) = try find_end(text, at, ending.byte)
  word = text.load_le64(at) ^ 0x3030_3030_3030_3030
  digits = (((word +% 0x7676_7676_7676_7676) | word) & 0x8080_8080_8080_8080).trailing_zeros() >> 3
  if digits == 0 or digits == 8 or text[at + digits] is not ' ' | '\t' { return none }

  proof digits_are_read(text, at, word, digits)
  path_start = at + digits + 1
  name_start = max(last_slash + 1, path_start)
  name_end = end - Int(ending == :newline and text[end - 1] == '\r')
  if name_end == name_start or text[name_end - 1] == '.' { return none }

  line = Line {
    size: decimal(word <<% (64 - 8 * digits)),
    folder_start: path_start + root_size(text[path_start..name_start]),
    name_start,
    end: name_end,
  }

  prove is_line(line, text, at, path_start)
  at = end + 1
  line
}

// Returns where a line ends, and where its last slash is or else -1. It gives up near the text's
// end.
inline fn find_end(text: [u8], start: Int, ending: u8) -> (Int, Int)? {
  proved require ending != '/'
  claim if result is some((end, last_slash)) {
    start <= end < text.size
      and text[end] == ending
      and has_none(text, start, end, ending)
      and is_last_slash(text, start, end, last_slash)
  }

  var at = start, last_slash = -1
  while at <= text.size - scan_size {
    invariant at == start
      or (start < at
        and has_none(text, start, at, ending)
        and is_last_slash(text, start, at, last_slash))
    invariant at > start or last_slash == -1

    (first, second) = (text[at..at + 64], text[at + 64..at + scan_size])
    first_ends = masks.bitmask_x64(k => first[k] == ending)
    second_ends = masks.bitmask_x64(k => second[k] == ending)
    goes_on = u64.wrap(-Int(first_ends == 0))
    first_slashes = masks.bitmask_x64(k => first[k] == '/') & (first_ends ^ (first_ends -% 1))
    second_slashes =
      masks.bitmask_x64(k => second[k] == '/') & (second_ends ^ (second_ends -% 1)) & goes_on
    spec (before, stop) = (
      last_slash,
      at
        + first_ends.trailing_zeros()
        + if first_ends == 0 { second_ends.trailing_zeros() } else { 0 },
    )
    proof masks_find_end(text, at, ending, first_ends, second_ends)
    proof keeps_bits_to_end(first_ends)
    proof keeps_bits_to_end(second_ends)
    prove are_slashes(text, at, stop, first_slashes)
      and are_slashes(text, at + 64, stop, second_slashes)
    proof top_bit_is_last_slash(text, at + 64, stop, second_slashes)
    if first_slashes | second_slashes != 0 {
      last_slash = at
        - 1
        + max(
          first_slashes.bit_width(),
          (64 + second_slashes.bit_width()) & -Int(second_slashes != 0),
        )
    }

    prove last_slash
      == if second_slashes != 0 {
        at + 63 + second_slashes.bit_width()
      } else if first_slashes != 0 {
        at - 1 + first_slashes.bit_width()
      } else {
        before
      }

    prove is_last_slash(text, start, stop, last_slash)
    if first_ends | second_ends != 0 {
      return (
        at + first_ends.trailing_zeros() + (second_ends.trailing_zeros() & Int.wrap(goes_on)),
        last_slash,
      )
    }

    at += scan_size
  }

  none
}

// Returns the number that eight digits make, which are in the bytes of a word, the first lowest.
inline fn decimal(digits: u64) -> Int {
  claim if every k in 0..8 { byte_of(digits, k) <= 9 } { result == number_in(digits) }

  pairs = ((digits *% 10) +% (digits >> 8)) & 0x00ff_00ff_00ff_00ff
  fours = ((pairs *% 100) +% (pairs >> 16)) & 0x0000_ffff_0000_ffff
  Int(u32.wrap((fours *% 10_000) +% (fours >> 32)))
}

// Reads any line and moves past it, or returns none if it has a mistake. An empty one has no name.
inline fn any_line(text: [u8], edit at: Int, ending: Ending) -> Line? {
  start = at
  at += text[start..].find_or_end(ending.byte) + 1
  bytes = listing.without_return(text[start..at - 1], ending)
  if bytes.is_empty() { return Line {} }
  parsed = listing.parse_line(bytes) catch _ { return none }
  name_start = start + bytes.size - parsed.name.size
  folder_start = name_start - parsed.folder.size + root_size(parsed.folder)
  Line { size: parsed.size, folder_start, name_start, end: start + bytes.size }
}

inline fn root_size(folder: [u8]) -> Int {
  if folder.starts_with("/") { 1 } else if folder.starts_with("./") { 2 } else { 0 }
}

// The table only has paths that are spelled plainly, so only one that it lacks has to be checked.
// Returns none if it has .. in it.
fn Chunk.unknown_folder(edit self, path: [u8], hash: u32, folders: Folders) -> u32? {
  if not (path.starts_with("/") or path.contains("//") or path.contains("./")) {
    return @new_folder(path, hash, folders)
  }

  var plain = List<u8>()
  for name in path.split('/') {
    if name == "..".bytes { return none }
    if paths.is_name(name) {
      plain.extend(name)
      plain.push('/')
    }
  }

  plain_hash = folders.hash(plain)
  folders.find(plain, plain_hash) else @new_folder(plain, plain_hash, folders)
}

fn Chunk.new_folder(edit self, path: [u8], hash: u32, folders: Folders) -> u32 {
  @new_paths.push(path)
  @new_hashes.extend([hash, folders.parent_hash(path)])
  u32(@known_folders + @new_paths.count() - 1)
}
