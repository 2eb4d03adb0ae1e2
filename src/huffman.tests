import ./bits { Bits }

fn expect_round_trip(symbols: [(Context, u8)]) {
  var counts = Counts.new(), writer = low_bits.Writer.new()
  numbers = symbols.map(((context, byte)) => symbol(context, byte))
  counts.add(numbers)
  encoder = Encoder.new(counts, edit writer)
  var written = Bits.written_by(writer), buffer = List.filled(2 * symbols.size + 8, u8(0))
  end = encoder.put(Writer.new(), edit buffer, numbers)
  written.append(end.finish(buffer))
  bits = written.into_bytes()

  var reader = low_bits.reader(bits)
  decoder = Decoder.new(edit reader)
  var position = reader.position
  for (context, byte) in symbols {
    expect decoder.next_byte(bits, edit position, context) == byte
  }

  expect position.ceil_div(8) == bits.size
}

fn padded(first: [Int]) -> [Int; 256] {
  var all = [0; 256]
  all[..first.size].copy_from(first)
  all
}

test "lengths and codes are those worked out by hand" {
  expect best_lengths(padded([8, 1, 0, 2, 4])) == padded([1, 3, 0, 3, 2])
  expect best_lengths(padded([0, 7])) == padded([0, 1])
  expect canonical_codes(padded([1, 3, 0, 3, 2])) == padded([0b0, 0b011, 0, 0b111, 0b01])
}

test "decoding undoes encoding" (symbols: List<(Context, u8)>) { expect_round_trip(symbols) }

test "every byte of one context reads back, with counts that would make long codes" {
  var symbols = List<(Context, u8)>()
  for byte in 0..256 {
    symbols.grow_by(if byte < 14 { 1 << byte } else { 1 }, (256, u8(byte)))
  }

  expect_round_trip(symbols)
}

test "impossible lengths are refused" {
  expect canonical_codes(padded([1, 1, 1])) is none
  expect canonical_codes(padded([max_length + 1])) is none
}

test "an unused context, and the end of the bits, are refused" {
  var counts = Counts.new(), writer = low_bits.Writer.new()
  counts.add([symbol(0, 'a')])
  _ = Encoder.new(counts, edit writer)
  bits = writer.finish()
  var reader = low_bits.reader(bits), position = 0
  decoder = Decoder.new(edit reader)
  expect decoder.next_byte([0], edit position, 1) fails :bad_names
  expect decoder.next_byte([], edit position, 0) fails :bad_names
}
