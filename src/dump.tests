import random
import ./samples { File, SampleFile }

fn dumped(bytes: [u8], ending: Ending = :newline, piece_size: Size = 100) -> List<u8> {
  var disk = samples.open(bytes)
  write(edit disk, ending, List<u8>(), piece_size, (edit out, lines) => out.extend(lines))
}

fn expect_round_trip(files: [File]) {
  in_order = files.sorted_by(file => file.path.replace("/", "\0"))
  expect dumped(samples.pack_files(files)) == samples.listing_of(in_order).bytes
}

test "every file comes back with its name and size" (disk: List<SampleFile>) {
  expect_round_trip(samples.files_of(disk))
}

test "every file comes back from a listing of several pieces" {
  expect_round_trip(samples.many_files(6000))
}

test "a name may hold any bytes but a slash and NUL" (bytes: List<u8>) {
  line = concat(["7\t/x", bytes.filter(byte => byte != '/' and byte != 0), [0]])
  expect dumped(samples.pack(line, :nul), :nul) == line
}

test "a name that would be misread as a line is refused" {
  expect dumped(samples.pack(each("1 a\nb\0", "1 a\r\0", "1 a\n/b\0"), :nul)) fails HasLineBreak {
    ..,
  }
}

data SampleLine { file: u8?, has_return: Bool }

// With no file, it's an empty line. The sizes and names suit both of a scan's ways to read a line.
fn SampleLine.spelled(self) -> Text {
  rest = if @has_return { "\r\n" } else { "\n" }
  file = @file else return rest
  "{Int(file).pow(3)}\t/{Int(file).zero_pad(3)}{["", ".", "\rx", "y".repeat(130)][file % 4]}{rest}"
}

test "in any order, a name loses its CR only if every name has one" (seed: u32) {
  var rng = random.new(seed)
  var lines = List.filled_by(rng.below(40), _ => {
    file: u8? = if rng.below(4) == 0 { none } else { u8(rng.below(256)) }
    SampleLine { file, has_return: rng.below(2) == 0 }
  })

  // Most of those are mixed from the start, so some are made alike, or all but one line.
  (kept, has_return) = (each(0, 1, lines.size), rng.below(2) == 0)
  for index, edit line in lines {
    if index >= kept and line.file is not none { line.has_return = has_return }
  }

  files = lines.filter(line => line.file is not none)
  is_mixed = files.any(line => line.has_return) and files.any(line => not line.has_return)
  in_order = Set.of(lines.filter_map(line => line.file)).keys().sorted()
  expected = in_order.map(file => SampleLine { file, has_return: false }.spelled())
  for scale in [1 + rng.below(30), 30 + rng.below(500), 1 << 18] {
    rng.shuffle(edit lines)
    text = lines.map(line => line.spelled()).join("")
    if is_mixed and lines.first_where(line => line.file is not none) is some(first) {
      odd = lines.find_where(line => line.file is not none and line.has_return != first.has_return)
      expect samples.pack(text, :newline, scale) fails listing.BadLine(bad)
        and bad.number - 1 == odd
        and bad.mistake.message.ends_with("Use -0")
    } else {
      expect dumped(samples.pack(text, :newline, scale)) == expected.join("").bytes
    }
  }
}
