type NameByte = u8 where it > 0

fn expect_every_name(unsorted: [List<u8>]) {
  var names = unsorted.sorted()
  names.dedup()
  bytes = encode(NameList.of(names))
  var dictionary = Dictionary.open(Region.of(bytes))
  expect dictionary.unpack() == NameList.of(names)

  // One bookmark jumps back, jumps forward and stays where it is.
  var mark = dictionary.bookmark()
  for step in 0..names.size {
    for id in [names.size - 1 - step, step, step] {
      dictionary.seek(edit mark, id)
      expect mark.name == names[id]
    }
  }
}

test "every name reads back" (names: List<List<NameByte>>) {
  expect_every_name(names.map(name => name.map(byte => u8(byte))))
}

test "at the edges of a bucket" {
  count = each(0, 1, 31, 32, 33, 64, 200)
  expect_every_name(List.filled_by(count, i => concat(["photo {i * 7}.jpg"])))
}

test "names that share more bytes than a count can hold" {
  expect_every_name(List.filled_by(6, i => concat(["x".repeat(253 + i), "y"])))
}

test "similar names take under three bytes each" {
  names = List.filled_by(5000, i => concat(["IMG_{i.zero_pad(5)}.jpg"]))
  expect encode(NameList.of(names)).size < 3 * names.size
}
