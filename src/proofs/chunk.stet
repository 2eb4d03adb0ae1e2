// Why the tricks on masks and words read a line as a byte at a time would.
part of chunk

spec fn is_last_slash(text: [u8], start: Int, end: Int, slash: Int) -> Bool {
  if slash == -1 { return has_none(text, start, end, '/') }
  0 <= start <= slash < end <= text.size
    and text[slash] == '/'
    and has_none(text, slash + 1, end, '/')
}

// The mask has a bit for each of the 64 bytes from `start` that's this one.
spec fn is_mask(text: [u8], start: Int, byte: u8, mask: u64) -> Bool {
  0 <= start <= text.size - 64
    and every k in 0..64 { has_bit(mask, k) == (text[start + k] == byte) }
}

proof fn highest_bit(mask: u64) {
  claim every k in 0..64 { k < mask.bit_width() or not has_bit(mask, k) }
  claim if mask == 0 { mask.bit_width() == 0 } else { has_bit(mask, mask.bit_width() - 1) }
}

proof fn keeps_bits_to_end(ends: u64) {
  claim every k in 0..64 {
    has_bit(ends ^ (ends -% 1), k) == (k <= ends.trailing_zeros())
  }
}

proof fn masks_find_end(text: [u8], start: Int, ending: u8, first: u64, second: u64) {
  require is_mask(text, start, ending, first), is_mask(text, start + 64, ending, second)

  spec stop = start + first.trailing_zeros() + if first == 0 { second.trailing_zeros() } else { 0 }
  claim has_none(text, start, stop, ending)
  claim if first | second == 0 {
    stop == start + scan_size
  } else {
    stop < text.size and text[stop] == ending
  }

  claim first == 0 or stop < start + 64
}

spec fn are_slashes(text: [u8], start: Int, stop: Int, mask: u64) -> Bool {
  0 <= start <= text.size - 64 and every k in 0..64 {
    has_bit(mask, k) == (start + k < stop and text[start + k] == '/')
  }
}

proof fn top_bit_is_last_slash(text: [u8], start: Int, stop: Int, mask: u64) {
  require are_slashes(text, start, stop, mask)
  claim is_last_slash(
    text,
    start,
    min(stop, start + 64),
    if mask == 0 { -1 } else { start + mask.bit_width() - 1 },
  )

  highest_bit(mask)
}

// The number that a word's bytes make as decimal digits, the lowest first.
spec fn number_in(word: u64) -> Int {
  10_000_000 * Int(byte_of(word, 0))
    + 1_000_000 * Int(byte_of(word, 1))
    + 100_000 * Int(byte_of(word, 2))
    + 10_000 * Int(byte_of(word, 3))
    + 1000 * Int(byte_of(word, 4))
    + 100 * Int(byte_of(word, 5))
    + 10 * Int(byte_of(word, 6))
    + Int(byte_of(word, 7))
}

proof fn finds_digits(word: u64, count: Int) {
  require count
    == (((word +% 0x7676_7676_7676_7676) | word) & 0x8080_8080_8080_8080).trailing_zeros() >> 3
  claim every k in 0..8 { k >= count or byte_of(word, k) <= 9 } by bits
}

proof fn digits_are_read(text: [u8], start: Int, word: u64, count: Int) {
  require 0 <= start <= text.size - 8,
    has_le64(text, start, word ^ 0x3030_3030_3030_3030),
    0 < count < 8
  require count
    == (((word +% 0x7676_7676_7676_7676) | word) & 0x8080_8080_8080_8080).trailing_zeros() >> 3

  spec shifted = word <<% (64 - 8 * count)
  claim every at in start..start + count { '0' <= text[at] <= '9' }
  claim every k in 0..8 { byte_of(shifted, k) <= 9 }
  claim number_in(shifted) == number_of(text[start..start + count]) by {
    unfold number_of(text[start..start + count]) 8
  }

  finds_digits(word, count)
  prove every k in 0..8 { k >= count or text[start + k] == byte_of(word, k) + '0' }
  prove every k in 0..8 {
    byte_of(shifted, k) == if k < 8 - count { 0 } else { byte_of(word, k - 8 + count) }
  }
}
