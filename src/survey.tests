import codec
import random
import ./samples { File, SampleFile }

fn expect_every_size(files: [File]) {
  bytes = samples.pack(samples.listing_of(files))
  var survey = samples.open(bytes)
  for path in [""] + samples.all_paths(files) {
    item = survey.find(path) else panic("{path} is missing")
    expect item.size == samples.size_at(files, path)
    expect item.file_count() == files.count(file => samples.is_at_or_in(file.path, path))
    expect item.is_folder == not files.any(file => file.path == path)
    if path != "" {
      expect path.bytes.ends_with(concat(["/", survey.names_at([item.name_slot]).at(0)]))
    }

    expect survey.find("{path}/missing") is none
  }
}

test "a folder's size is the sum of the files beneath it" (disk: List<SampleFile>) {
  expect_every_size(samples.files_of(disk))
}

test "sizes are right across blocks" { expect_every_size(samples.many_files(400)) }

test "a name from elsewhere in the survey isn't found" {
  bytes = samples.pack("1 a/b\n2 c")
  var survey = samples.open(bytes)
  expect survey.find(each("b", "a/c", "c/a", "a/b/b", "a/..")) is none
}

test "the listing's order never affects the file" (disk: List<SampleFile>, seed: u32) {
  var files = samples.files_of(disk), rng = random.new(seed)
  expected = samples.pack(samples.listing_of(files))
  files = files + files.first_items(2)  // Nor do repeated lines.
  rng.shuffle(edit files)
  expect samples.pack(samples.listing_of(files)) == expected
}

test "any flipped bit, or any cut, is refused" {
  bytes = samples.pack("1 a/b\n2 c")
  for at in 0..bytes.size {
    expect samples.open(bytes[..at]) fails Damage(_)
    for bit in 0..8 {
      var damaged = copy bytes
      damaged[at] ^= u8(1 << bit)
      expect samples.open(damaged) fails Damage(_)
      expect ask(
        [Region.of(bytes), Region.of(damaged)],
        (edit disks) => disks[1].find("a/b"),
      ) fails Damaged { index: some(1), damage: :not_a_survey | :other_version | :bad_checksum }
    }
  }
}

test "other files and other versions are told apart" {
  expect samples.open("1 a/b\n") fails :not_a_survey
  expect samples.open(concat(["SURVEY", [2, 0, 0, 0, 0]])) fails :other_version
}

// Surveys are kept for years. If this fails, the format has changed and needs a new version.
test "version 1 of the format stays as it is" {
  expect codec.hex(samples.pack("5 a/b\n1 a/c\n9 b"))
    == [
      "53555256455901021b0022000000000000000000000000000000000f000000000000000c00000000",
      "000000b9092100000000000000000000000000000000020000000000000006000000000000002d55",
      "0322000000000000000000000000000000007d010000000000000a000000000000007d0205c2444c",
      "c6020000000000000000000000200040040088000001000000000000000000000000000000000000",
      "00010022062afca84d",
    ].join("")
}
