// Lemmas about strings of bits.
part of bits

// Each bit that's set in the bytes is set in the list.
spec fn has_only(bytes: [u8], list: [Bool]) -> Bool {
  every bit in 0..8 * bytes.size {
    if is_set(bytes, bit) { bit < list.size and list[bit] }
  }
}

// The reverse, for a range of the list.
spec fn has_all(bytes: [u8], list: [Bool], start: Int, end: Int) -> Bool {
  every bit in max(start, 0)..min(end, list.size) {
    if list[bit] { is_set(bytes, bit) }
  }
}

proof fn pieces_are_in_place(pieces: [Piece], starts: [Int]) {
  require starts.size == pieces.size + 1
  require every i in 0..starts.size { starts[i] == joined(pieces[..i]).size }
  claim starts[0] == 0 and starts[pieces.size] == joined(pieces).size
  claim every i in 0..pieces.size {
    0 <= starts[i]
      and starts[i + 1] == starts[i] + pieces[i].size
      and starts[i + 1] <= joined(pieces).size
      and every bit in starts[i]..starts[i + 1] {
        joined(pieces)[bit] == is_set(pieces[i].bytes, bit - starts[i])
      }
  } by {
    piece_is_in_place(pieces, i)
  }
}

proof fn piece_is_in_place(pieces: [Piece], i: Int) {
  require 0 <= i < pieces.size
  claim joined(pieces[..i + 1]) == joined(pieces[..i]) + first_bits(pieces[i].bytes, pieces[i].size)
  claim joined(pieces) == joined(pieces[..i + 1]) + joined(pieces[i + 1..])
}

proof fn store_adds_field(writer: Writer, before: [u8], after: [u8], value: u64, size: Int) {
  require 0 <= size <= 56, value >> size == 0, writer.has_filled(before)
  require after.size == before.size,
    has_le64(after, writer.at, writer.word | (value <<% writer.pending))
  require every at in 0..writer.at { after[at] == before[at] }
  claim first_bits(after, writer.size() + size)
    == first_bits(before, writer.size()) + field(value, size)
  claim after[writer.at + ((writer.pending + size) >> 3)]
    == (writer.word | (value <<% writer.pending)) >> ((writer.pending + size) & 56)

  word = writer.word | (value <<% writer.pending)
  stored_bits(after, writer.at, word)
}

pub proof fn stored_bits(bytes: [u8], at: Int, word: u64) {
  require has_le64(bytes, at, word)
  claim every k in 0..8 { bytes[at + k] == byte_of(word, k) }
  claim every bit in 8 * at..8 * at + 64 { is_set(bytes, bit) == has_bit(word, bit - 8 * at) }
}

pub proof fn word_adds_field(before: [u8], after: [u8], word: u64) {
  require after.size == before.size + 8,
    after[..before.size] == before,
    has_le64(after, before.size, word)
  claim all_bits(after) == all_bits(before) + field(word, 64)

  stored_bits(after, before.size, word)
}

// A load and a shift give at least 56 of the bits from any position on, and one more.
pub proof fn shifted_load(bytes: [u8], bit: Int) {
  claim if 0 <= bit and bit / 8 + 8 <= bytes.size {
    every k in 0..57 {
      has_bit(bytes.load_le64(bit >> 3) >> (bit & 7), k) == is_set(bytes, bit + k)
    }
  }

  if 0 <= bit and bit / 8 + 8 <= bytes.size {
    stored_bits(bytes, bit / 8, bytes.load_le64(bit / 8))
  }
}

pub proof fn same_bits(a: u64, b: u64) {
  require every k in 0..64 { has_bit(a, k) == has_bit(b, k) }
  claim a == b
}

pub proof fn field_is_word(bytes: [u8], at: Int, word: u64, value: u64) {
  require has_le64(bytes, at, word), all_bits(bytes)[8 * at..8 * at + 64] == field(value, 64)
  claim word == value

  stored_bits(bytes, at, word)
  prove every k in 0..64 {
    field(value, 64)[k] == all_bits(bytes)[8 * at + k] and has_bit(word, k) == has_bit(value, k)
  }
}

pub proof fn bits_of_slice(bytes: [u8], start: Int, end: Int) {
  require 0 <= start <= end <= bytes.size
  claim all_bits(bytes[start..end]) == all_bits(bytes)[8 * start..8 * end]
}
