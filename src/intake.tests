test "a listing may have 2^31 - 1 files and folders, but no more" {
  var listed = Intake.new(:newline, Tuning { seed: 1 })
  listed.file_count = (1 << 31) - 4  // As if these had been read already.
  listed.add(Region.of("1 a/b\n1 c\n"))
  expect listed.add(Region.of("1 d\n")) fails TooManyItems(_)
}
