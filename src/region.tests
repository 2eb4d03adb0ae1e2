test "the checksum is the same however it's shared out" (bytes: List<u8>, stretch: u8) {
  expect Region.of(bytes).crc32(Int(stretch) + 1) == crc.crc32(0, bytes)
}

test "the checksum of several chunks is that of all their bytes" {
  bytes = List.filled_by(3 * chunk_size + 5, i => u8(i % 251))
  expect Region.of(bytes).crc32(each(chunk_size, 2 * chunk_size + 1, stretch_size))
    == crc.crc32(0, bytes)
}

test "a window shows the bytes that are asked for, in any order" (views: List<(u16, u16)>) {
  bytes = List.filled_by(4100, i => u8(i % 251))
  var window = Window.new(Region.of(bytes).between(100, 4100))
  for (at, size) in views {
    start = Int(at) % 4001
    end = min(start + size % 700, 4000)
    view = window.view(start, end)
    expect view[..view.size - padding] == bytes[100 + start..100 + end]
  }
}

test "several regions are summed beside other work" (first: List<u8>, second: List<u8>) {
  (sums, answer) = crc32s_during([Region.of(first), Region.of(second)], 3, () => 7)
  expect sums == [crc.crc32(0, first), crc.crc32(0, second)] and answer == 7
}
