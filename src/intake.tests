import io
import system { FakeDisk }

with Fs, Disk, FileInfo, FileControl = FakeDisk.new()

test "a listing may have 2^31 - 1 files and folders, but no more" {
  var listed = Intake.new(:newline, Tuning { seed: 1 })
  listed.file_count = (1 << 31) - 4  // As if these had been read already.
  listed.add(Region.of("1 a/b\n1 c\n"))
  expect listed.add(Region.of("1 d\n")) fails TooManyItems(_)
}

test "a large file whose lines end with NUL is refused without being read to its end" {
  good_lines = each(0, 1, 9, 100)
  Fs.files["listing"] = concat(["1 a\n".repeat(good_lines), "1 b\0".repeat(10_000)])
  file = io.open("listing")
  text = Region.of_file(file)
  Fs.files["listing"].truncate(4000)  // So a read past there fails.
  var listed = Intake.new(:newline, Tuning { chunk_size: each(1, 7, 64), seed: 1 })
  expect listed.add(text) fails BadLine { number, mistake: :has_nul } and number == good_lines + 1
}
