// The text that a survey is made from: for each file, its size, a tab or a space, and its path.
import ./paths

pub table Ending | byte: u8 {
  newline        | '\n'
  nul            | 0
}

pub table Mistake | message: Str {
  bad_size        | "expected a size in bytes (below 2^63), a tab or a space, and a path"
  has_nul         | "there's a NUL byte. If those end the lines, use -0"
  no_file_name    | "the path doesn't end in a file's name"
  has_dot_dot     | "the path has .. in it. List the folder by its full path, or from inside it"
  no_last_newline | "there's no newline at its end, so the listing was cut short"
  no_last_nul     | "there's no NUL at its end, so the listing was cut short"
  mixed_endings   | "its ending differs from the first file's, so a CR may be part of a name. Use -0"
}

pub data BadLine { number: Int, mistake: Mistake }

pub data Line { size: Int, folder: [u8], name: [u8] }

// Reads a listing plainly. chunk.stet does so faster, and leaves it to this to explain a mistake.
pub fn each_line(text: [u8], ending: Ending, handle: fn(Line)) {
  var rest = text, number = 0, has_returns: Bool? = none
  while not rest.is_empty() {
    (bytes, after) = rest.cut(ending.byte)
    (rest, number) = (after else [], number + 1)
    if after is none {
      fail BadLine { number, mistake: why_unfinished(bytes, ending) }
    }

    line = without_return(bytes, ending)
    if line.is_empty() { continue }
    file = parse_line(line) catch mistake { fail BadLine { number, mistake } }
    has_return = line.size < bytes.size
    if has_returns is some(expected) and has_return != expected {
      fail BadLine { number, mistake: :mixed_endings }
    }

    has_returns = has_return
    handle(file)
  }
}

// Every file's line has to end as the first one's does. If only some had a CR, it could be the end
// of their names.
pub data FirstFile { number: Int, has_return: Bool }

// Returns none if there are no files, or a mistake comes first.
pub fn first_file(text: [u8], ending: Ending) -> FirstFile? {
  var rest = text, number = 0
  while rest.cut(ending.byte) is (bytes, some(after)) {
    (rest, number) = (after, number + 1)
    line = without_return(bytes, ending)
    if line.is_empty() { continue }
    _ = parse_line(line) catch _ { return none }
    return FirstFile { number, has_return: line.size < bytes.size }
  }

  none
}

// A listing that needs -0 has no last newline either, though it's whole.
fn why_unfinished(line: [u8], ending: Ending) -> Mistake {
  match ending {
    :newline => if line.has(0) { :has_nul } else { :no_last_newline }
    :nul => :no_last_nul
  }
}

pub fn first_mistake(text: [u8], ending: Ending) -> BadLine? {
  each_line(text, ending, _ => {}) catch line { return line }
  none
}

// If so, the listing is refused whatever follows, and its line may never end.
pub inline fn has_stray_nul(text: [u8], ending: Ending) -> Bool {
  ending == :newline and text.has(0)
}

pub fn without_return(line: [u8], ending: Ending) -> [u8] {
  if ending == :newline { line.strip_suffix("\r") else line } else { line }
}

const separators = ascii_set(" \t")

pub fn parse_line(text: [u8]) -> Line {
  if text.has(0) { fail Mistake.has_nul }
  (digits, some(path)) = text.cut_in(separators) else fail Mistake.bad_size
  size = digits.parse_digits(10) else fail Mistake.bad_size
  name_start = if path.find_last('/') is some(slash) { slash + 1 } else { 0 }
  name = path[name_start..]
  if path.contains("..") and path.split('/').any(part => part == "..".bytes) {
    fail Mistake.has_dot_dot
  }

  if not paths.is_name(name) { fail Mistake.no_file_name }
  Line { size, folder: path[..name_start], name }
}
