test "records read back, on both sides of each limit" {
  text = List.filled_by(300, i => u8(i % 250 + 1))
  for size in [0, 1, copy_size, copy_size + 1, long - 1, long, 300] {
    for value in [
      0,
      -1,
      value_limit - 1,
      value_limit,
      -value_limit,
      -value_limit - 1,
      Int.max_value(),
    ] {
      for name_start in [0, 300 - size] {
        var bytes: List<u8> = [7]
        put(
          edit bytes,
          Record { parent: u32.max_value(), value, name_start, end: name_start + size },
          text,
        )
        record = at(bytes, 1)
        expect (record.parent, record.value, record.end) == (u32.max_value(), value, bytes.size)
        expect bytes[record.name_start..] == text[name_start..][..size]
      }
    }
  }
}

test "a key is the first eight bytes" (name: List<u8>, after: List<u8>) {
  expect key(name + after, 0, name.size) == concat([name, [0; 8]]).load_be64(0)
}
