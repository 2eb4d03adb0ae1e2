// The text that a survey is made from: for each file, its size, a tab or a space, and its path.

pub table Ending | byte: u8 {
  newline        | '\n'
  nul            | 0
}

pub table Mistake | message: Str {
  bad_size        | "expected a size in bytes (below 2^63), a tab or a space, and a path"
  has_nul         | "there's a NUL byte. If those end the lines, use -0"
  no_file_name    | "the path doesn't end in a file's name"
  has_dot_dot     | "the path has .. in it. List the folder by its full path, or from inside it"
  cut_short       | "there's no NUL at its end, so the listing was cut short"
}

pub data BadLine { number: Int, mistake: Mistake }

pub data Line { size: Int, folder: [u8], name: [u8] }

// Cuts a listing into lines as it arrives in pieces.
pub type Parser { ending: Ending, unfinished: List<u8>, line_number: Int }

pub fn Parser.new(ending: Ending) -> Parser { Parser { ending, unfinished: [], line_number: 0 } }

pub fn Parser.add<E>(edit self, piece: [u8], handle: fn(Line) fails E) {
  var rest = piece
  while rest.find(@ending.byte) is some(end) {
    @line_number += 1
    if @unfinished.is_empty() {
      handle_line(rest[..end], @line_number, @ending, handle)
    } else {
      @unfinished.extend(rest[..end])
      handle_line(@unfinished, @line_number, @ending, handle)
      @unfinished.clear()
    }

    rest = rest[end + 1..]
  }

  @unfinished.extend(rest)
}

// People often leave out a last newline, but a program that ends lines with NUL always writes it.
pub fn Parser.finish<E>(edit self, handle: fn(Line) fails E) {
  if @ending == :nul and not @unfinished.is_empty() {
    fail BadLine { number: @line_number + 1, mistake: :cut_short }
  }

  @add([@ending.byte], handle)
}

inline fn handle_line<E>(bytes: [u8], number: Int, ending: Ending, handle: fn(Line) fails E) {
  text = without_return(bytes, ending)
  if text.is_empty() { return }
  line = parse_line(text) catch mistake { fail BadLine { number, mistake } }
  handle(line)
}

pub fn without_return(line: [u8], ending: Ending) -> [u8] {
  if ending == :newline { line.strip_suffix("\r") else line } else { line }
}

const separators = ascii_set(" \t")

pub fn parse_line(text: [u8]) -> Line {
  if text.has(0) { fail Mistake.has_nul }
  (digits, some(path)) = text.cut_in(separators) else fail Mistake.bad_size
  size = digits.parse_digits(10) else fail Mistake.bad_size
  name_start = if path.find_last('/') is some(slash) { slash + 1 } else { 0 }
  name = path[name_start..]
  if path.contains("..") and path.split('/').any(part => part == "..".bytes) {
    fail Mistake.has_dot_dot
  }

  if not is_name(name) { fail Mistake.no_file_name }
  Line { size, folder: path[..name_start], name }
}

// Whether a part of a path is a step down. So /a/b, ./a/b and a//b are all the same path.
pub fn is_name(part: [u8]) -> Bool { not part.is_empty() and part != ".".bytes }

// Spells a path with one slash before each name. The root's path is empty.
pub fn plain_path(path: [u8]) -> List<u8> {
  path.split('/').filter(is_name).flat_map(name => concat(["/", name]))
}

expect plain_path("./a//b/") == "/a/b".bytes and plain_path("/") == []
