test "pieces join up as if they were written in one" (pieces: List<List<(u32, u8)>>) {
  var joined = Bits.new(), plain = low_bits.Writer.new()
  for fields in pieces {
    var writer = Writer.new(), buffer = List.filled(4 * fields.size + 8, u8(0xff))
    for (value, any_size) in fields {
      size = Int(any_size % 33)
      writer.put(edit buffer, u64(value) & ((u64(1) << size) - 1), size)
      plain.put(value, size)
    }

    joined.append(writer.finish(buffer))
  }

  expect joined.into_bytes() == plain.finish()
}
