// Why no byte's code begins another's, so that a decoder's table can't confuse them.
part of huffman

// The first `count` bytes' values fit in their lengths.
spec fn all_fit(lengths: [Int], count: Int) -> Bool {
  every byte, length in lengths {
    byte >= count
      or length == 0
      or (0 < length <= max_length and value_of(lengths, byte) < 1 << length)
  }
}

proof fn longer_codes_follow(lengths: [Int], short: Int, long: Int) {
  require 1 <= short < long <= max_length
  claim first_value(lengths, long)
    >= (first_value(lengths, short) + lengths.count_of(short)) << (long - short)
  decreases long

  if long > short + 1 { longer_codes_follow(lengths, short, long - 1) }
}

proof fn values_differ(lengths: [Int], a: Int, b: Int) {
  require 0 <= a < lengths.size,
    0 <= b < lengths.size,
    a != b,
    0 < lengths[a] <= lengths[b] <= max_length
  claim value_of(lengths, b) >> (lengths[b] - lengths[a]) != value_of(lengths, a)

  if lengths[a] < lengths[b] {
    longer_codes_follow(lengths, lengths[a], lengths[b])
  } else {
    (low, high) = (min(a, b), max(a, b))
    prove lengths[..low].count_of(lengths[a])
      < lengths[..low + 1].count_of(lengths[a])
      <= lengths[..high].count_of(lengths[a])
  }
}

proof fn reversal_keeps_prefixes(
  bits: u16,
  short: u16,
  short_length: Int,
  long: u16,
  long_length: Int,
) {
  require 0 < short_length <= long_length <= max_length,
    short >> short_length == 0,
    long >> long_length == 0
  require bits & ((u16(1) <<% short_length) -% 1) == reversed(short, short_length)
  require bits & ((u16(1) <<% long_length) -% 1) == reversed(long, long_length)
  claim long >> (long_length - short_length) == short
}

proof fn codes_are_apart(lengths: [Int], a: Int, b: Int, bits: Int) {
  require all_fit(lengths, lengths.size), 0 <= a < lengths.size, 0 <= b < lengths.size, a != b
  claim not (begins_with(bits, code_of(lengths, a), lengths[a])
    and begins_with(bits, code_of(lengths, b), lengths[b]))

  if begins_with(bits, code_of(lengths, a), lengths[a])
      and begins_with(bits, code_of(lengths, b), lengths[b]) {
    (short, long) = if lengths[a] <= lengths[b] { (a, b) } else { (b, a) }
    values_differ(lengths, short, long)
    reversal_keeps_prefixes(
      u16.wrap(bits),
      u16(value_of(lengths, short)),
      lengths[short],
      u16(value_of(lengths, long)),
      lengths[long],
    )
  }
}

// The entries for a byte are filled, as far as those whose later bits make `above`.
spec fn decodes(entries: [u16], lengths: [Int], byte: Int, above: Int) -> Bool {
  length = lengths.get(byte) else return true
  every next in 0..1 << max_length {
    if begins_with(next, code_of(lengths, byte), length) and next >> length < above {
      entries.get(next) is some(entry) and entry == byte * 16 + length
    }
  }
}

spec fn decodes_first(entries: [u16], lengths: [Int], count: Int) -> Bool {
  every byte in 0..count { decodes(entries, lengths, byte, 1 << max_length) }
}

proof fn entry_is_free(lengths: [Int], byte: Int, above: Int, next: Int) {
  require all_fit(lengths, lengths.size), 0 <= byte < lengths.size, 0 < lengths[byte] <= max_length
  require 0 <= code_of(lengths, byte) < 1 << lengths[byte],
    0 <= above < 1 << (max_length - lengths[byte])
  require next == (above << lengths[byte]) + code_of(lengths, byte)
  claim every other in 0..byte {
    not begins_with(next, code_of(lengths, other), lengths[other])
  } by {
    codes_are_apart(lengths, other, byte, next)
  }

  claim every bits in 0..1 << max_length {
    if begins_with(bits, code_of(lengths, byte), lengths[byte]) and bits >> lengths[byte] == above {
      bits == next
    }
  }

  prove begins_with(next, code_of(lengths, byte), lengths[byte]) by { cases lengths[byte] }
}

proof fn every_entry_is_filled(entries: [u16], lengths: [Int], byte: Int) {
  require 0 <= byte < lengths.size, 0 < lengths[byte] <= max_length
  require decodes(entries, lengths, byte, 1 << (max_length - lengths[byte]))
  claim decodes(entries, lengths, byte, 1 << max_length)
}

proof fn fields_join(word: u64, size: Int, code: Code) {
  require 0 <= size <= 40, word >> size == 0, code.bits >> code.length == 0

  spec joined = word | (u64(code.bits) <<% size)
  claim joined >> (size + code.length) == 0
  claim field(joined, size + code.length) == field(word, size) + field(code.bits, code.length)

  prove every k in 0..64 {
    has_bit(joined, k) == if k < size { has_bit(word, k) } else { has_bit(code.bits, k - size) }
  }
}
