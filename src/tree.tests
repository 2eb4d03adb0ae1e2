import random
import ./listing { BadLine, Ending }
import ./name_list { NameList }
import ./plain_format
import ./plain_tree
import ./samples { SampleFile, pack }

test "a tree is packed as worked out by hand" {
  // As whole paths, a.txt would sort before a/b. As names, a comes first.
  expect pack("1 /b\n2 /a/c/a\n3 /a.txt\n4 /a/b\n") == plain_format.encode(plain_tree.Tree {
    names: NameList.of(["a", "a.txt", "b", "c"].map(name => concat([name]))),
    child_counts: [3, 2, 0, 1, 0, 0, 0],
    child_names: [0, 1, 2, 2, 3, 0],
    sizes: [4, 2, 3, 1],
  })
}

test "an empty listing is an empty root" {
  expect pack("") == plain_format.encode(plain_tree.Tree {
    names: NameList.new(),
    child_counts: [0],
    child_names: [],
    sizes: [],
  })
}

test "a file counts once, however its path is spelled" {
  expect pack("1 a/b\n1 /a/b\n1 ./a//./b\n") == pack("1 a/b\n")
  expect pack("9223372036854775807 a\n9223372036854775807 a\n")
    == plain_format.encode(plain_tree.build("9223372036854775807 a\n"))
}

test "a listing that contradicts itself is refused" {
  expect pack("1 x/y/a\n1 b\n2 x/y/a\n") fails :two_sizes(path) and path == "/x/y/a".bytes
  expect pack(each("0 x/a\n1 x/a/b\n", "1 x/a/b\n0 x/a\n")) fails :file_and_folder(_)
}

test "a total that's too large is refused" {
  expect pack("9223372036854775807 a\n1 b/c\n") fails :too_many_bytes
}

test "a listing is packed only if it stops between lines" (disk: List<SampleFile>, scale: u8) {
  (ending, line_end) = each((Ending.newline, "\n"), (Ending.newline, "\r\n"), (Ending.nul, "\0"))
  lines = samples.files_of(disk).first_items(8).map(file => "{file.size} {file.path}{line_end}")
  var whole = List<u8>()
  for index, line in lines + ["{line_end}"] {
    for cut in 1..line.size {
      text = concat([whole, line.bytes[..cut]])
      expect pack(text, ending, Int(scale) + 1) fails BadLine(bad)
        and bad.number == index + 1
        and bad.mistake.message.ends_with("cut short")
    }

    whole.extend(line)
    expect pack(whole, ending, Int(scale) + 1) succeeds
  }
}

type Outcome = packed(List<u8>) | bad_line(BadLine) | refused(Refusal)

fn outcome<E>(make: fn() -> List<u8> fails E | BadLine | Refusal) -> Outcome {
  bytes = (make() catch BadLine(line) { return :bad_line(line) }) catch Refusal(why) {
    return :refused(why)
  }

  :packed(bytes)
}

fn expect_as_plain(text: [u8], ending: Ending, scale: Size) {
  expect outcome(() => pack(text, ending, scale))
    == outcome(() => plain_format.encode(plain_tree.build(text, ending)))
}

test "a listing is packed as the plain packer packs it" (disk: List<SampleFile>, scale: u8) {
  expect_as_plain(samples.listing_of(samples.files_of(disk)), :newline, Int(scale) + 1)
}

test "a larger listing is packed as the plain packer packs it, however the work is divided" {
  expect_as_plain(samples.listing_of(samples.many_files(1500)), :newline, each(50, 700, 1 << 20))
}

test "with the most shelves, the survey or the mistake is the plain packer's" {
  text = List.filled_by(600, i => "1 {i}/a\n").join("")
  expect_as_plain(text + each("", "2 500/a\n2 300/a\n", "2 300/a\n2 500/a\n"), :newline, 1)
}

test "with each folder's files together, the survey or a late mistake is the plain packer's" {
  text = samples.listing_of(samples.many_files(1500).sorted_by(file => file.path[..]))
  expect_as_plain(text + each("", "1 a/\n", "1 d2/e6\n"), :newline, 700)
}

test "lines are the same wherever the chunks are cut" {
  scale = each(1..40)
  (first_end, end) = (each("\n", "\r\n"), each("\n", "\r\n"))
  text = "12\t/a/b c{first_end}\n0  x\t{end}007 ./..a/b.."
  expect_as_plain(text, :newline, scale)
  expect_as_plain(text + end, :newline, scale)
  expect_as_plain("1 a\n/b\0\02 c\03 cut", :nul, scale)
}

test "among lines with any endings, the first mistake is the one that the plain packer names" (
  picks: List<u8>,
  scale: u8,
) {
  lines: List<Str> = [
    "1 a\n", "1 a\r\n", "1 b\r\r\n", "\n", "\r\n", "1 c/\n", "1 c/\r\n", "1 d", "\0",
  ]
  text = picks.map(pick => lines[Int(pick) % lines.size]).join("")
  expect_as_plain(text, :newline, Int(scale) % 24 + 1)
}

test "of several mistakes, the one that's named is the plain packer's" (
  seed: u32,
  ending: Ending,
  scale: u8,
) {
  var rng = random.new(seed), text = List<u8>()
  folders: List<Str> = ["a/", "b/", "c/", "./", "/"]
  for _ in 0..rng.below(25) {
    text.extend(if rng.below(80) == 0 { "1 ../" } else { "{rng.below(2)} " })
    for _ in 0..1 + rng.below(3) { text.extend(folders[rng.below(folders.size)]) }
    text.extend([u8('a' + rng.below(2)), ending.byte])
  }

  expect_as_plain(text, ending, Int(scale) + 1)
}
