import codec
import random
import ./dump
import ./samples { File, SampleFile }

fn expect_every_size(files: [File]) {
  bytes = samples.pack_files(files)
  var survey = samples.open(bytes)
  for path in [""] + samples.all_paths(files) {
    item = survey.find(path) else panic("{path} is missing")
    expect item.size == samples.size_at(files, path)
    expect item.file_count() == files.count(file => samples.is_at_or_in(file.path, path))
    expect item.is_folder == not files.any(file => file.path == path)
    if path != "" {
      expect path.bytes.ends_with(concat(["/", survey.names_at([item.name_slot]).at(0)]))
    }

    expect survey.find("{path}/missing") is none
  }
}

test "a folder's size is the sum of the files beneath it" (disk: List<SampleFile>) {
  expect_every_size(samples.files_of(disk))
}

test "sizes are right across blocks" { expect_every_size(samples.many_files(400)) }

test "a name from elsewhere in the survey isn't found" {
  bytes = samples.pack("1 a/b\n2 c\n")
  var survey = samples.open(bytes)
  expect survey.find(each("b", "a/c", "c/a", "a/b/b", "a/..")) is none
}

test "the listing's order never affects the file" (disk: List<SampleFile>, seed: u32) {
  var files = samples.files_of(disk), rng = random.new(seed)
  expected = samples.pack_files(files)
  files = files + files.first_items(2)  // Nor do repeated lines.
  rng.shuffle(edit files)
  expect samples.pack_files(files) == expected
}

// A name of any bytes, which often begins like an earlier one and is sometimes very long.
fn any_name(earlier: [List<u8>], edit rng: random.Rng) -> List<u8> {
  start = rng.choice(earlier) else "x".bytes
  var name = copy start[..1 + rng.below(start.size)]
  for _ in 0..[0, 1, 3, 9, 70, 260][rng.below(6)] {
    name.push([u8(1), '\n', '\r', ' ', '.', '0', 0xff][rng.below(7)])
  }

  name
}

// Each file's size and names, in the order of their paths.
fn any_disk(edit rng: random.Rng) -> List<(Int, List<List<u8>>)> {
  var names = List<List<u8>>(), files = List<(Int, List<List<u8>>)>()
  for _ in 0..=rng.below(60) { names.push(any_name(names, edit rng)) }
  for _ in 0..=rng.below(150) {
    var path = List.filled_by(rng.below(4), _ => copy names[rng.below(min(names.size, 4))])
    path.push(names[rng.below(names.size)])
    if files.any(((_, other)) => other.starts_with(path) or path.starts_with(other)) { continue }
    files.push((rng.below(1 << rng.below(56)), path))
  }

  files.sorted_by(((_, path)) => path[..])
}

test "a listing's spelling and the division of work never affect the file, and all comes back" (
  seed: u32,
) {
  var rng = random.new(seed), plain = List<u8>(), lines = List<List<u8>>()
  for (size, path) in any_disk(edit rng) {
    plain.extend(concat(["{size}\t/", path.join("/"), [0]]))
    for _ in 0..=rng.below(2) {
      (root, slash) = (["", "/", "./"][rng.below(3)], ["/", "/", "//", "/./"][rng.below(4)])
      lines.push(concat(["{size} {root}", path.join(slash), [0]]))
    }
  }

  rng.shuffle(edit lines)
  bytes = samples.pack(lines.flatten(), :nul, 10 + rng.below(2000))
  expect bytes == samples.pack(plain, :nul, 1 << 18)
  var disk = samples.open(bytes)
  expect dump.write(edit disk, :nul, List<u8>(), (edit out, more) => out.extend(more)) == plain
}

test "any flipped bit, or any cut, is refused" {
  (bytes, check) = (samples.pack("1 a/b\n2 c\n"), each(Check.all))
  for at in 0..bytes.size {
    expect samples.open(bytes[..at]) fails Damage(_)
    for bit in 0..8 {
      var damaged = copy bytes
      damaged[at] ^= u8(1 << bit)
      expect samples.open(damaged) fails Damage(_)
      expect ask(
        [Region.of(bytes), Region.of(damaged)],
        check,
        (edit disks) => disks[1].find("a/b"),
      ) fails Damaged { index: some(1), damage: :not_a_survey | :other_version | :bad_checksum }
    }
  }
}

test "other files and other versions are told apart" {
  expect samples.open("1 a/b\n") fails :not_a_survey
  expect samples.open(concat(["SURVEY", [2, 0, 0, 0, 0]])) fails :other_version
}

// Surveys are kept for years. If this fails, the format has changed and needs a new version.
test "version 1 of the format stays as it is" {
  expect codec.hex(samples.pack("5 a/b\n1 a/c\n9 b\n"))
    == [
      "53555256455901021b0022000000000000000000000000000000000f000000000000000c00000000",
      "000000b9092100000000000000000000000000000000020000000000000006000000000000002d55",
      "0322000000000000000000000000000000007d010000000000000a000000000000007d0205c2444c",
      "c6020000000000000000000000200040040088000001000000000000000000000000000000000000",
      "00010022062afca84d",
    ].join("")
}
