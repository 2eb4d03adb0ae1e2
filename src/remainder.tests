import ./samples

fn left_of(folder: Str, paths: [Str]) -> Int {
  bytes = samples.pack("1 a/x\n20 a/y\n0 a/z\n300 b/x\n4000 c\n")
  var disk = samples.open(bytes), items = List<Item?>()
  for path in paths { items.push(disk.find(path)) }
  of(disk.find(folder), items)
}

test "separate items are taken off, in any order" {
  expect left_of("", ["c", "a/y", "missing", "b"]) == 1
  expect left_of("a", ["a"]) == 0
  expect left_of("missing", ["missing"]) == 0
}

test "items that share a file, or aren't in the folder, are refused" {
  expect left_of("", ["a", "a/z"]) fails :bad_shape
  expect left_of("", ["a/x", "a/x"]) fails :bad_shape
  expect left_of(each("a", "missing"), ["b/x"]) fails :bad_shape
}
