// A string of bits that's written in pieces, on several cores, and only joined at the end.
part proofs/bits

import leb128
import parallel
import cursor/low_bits
import ./pages { page_bytes }

const piece_bytes = page_bytes - 1

// Bits are numbered from the lowest of the first byte. Any that are past the end are 0.
pub spec fn is_set(bytes: [u8], bit: Int) -> Bool {
  0 <= bit < 8 * bytes.size and has_bit(bytes[bit / 8], bit % 8)
}

pub spec fn first_bits(bytes: [u8], count: Int) -> [Bool] {
  range_list(0, count).map(bit => is_set(bytes, bit))
}

pub spec fn all_bits(bytes: [u8]) -> [Bool] { first_bits(bytes, 8 * bytes.size) }

// The low bits of a number, the lowest first.
pub spec fn field(value: u64, width: Int) -> [Bool] {
  range_list(0, width).map(bit => has_bit(value, bit))
}

// `bytes` has 0s after its `size` bits, and at least a byte of them.
type Piece { bytes: List<u8>, size: Size }
  claim @bytes.size == @size.ceil_div(8) + 1
  claim every bit in @size..8 * @bytes.size { not is_set(@bytes, bit) }

pub type Bits { pieces: List<Piece> = [], pub readonly size: Size = 0 }
  claim @size == joined(@pieces).size

// What the string holds, however it's divided.
pub spec fn Bits.list(self) -> [Bool] { joined(@pieces) }

spec fn joined(pieces: [Piece]) -> [Bool] {
  pieces.flat_map(piece => first_bits(piece.bytes, piece.size))
}

pub fn Bits.new() -> Bits {
  claim result.list() == []

  Bits {}
}

pub fn Bits.of(bytes: [u8]) -> Bits {
  claim result.list() == all_bits(bytes)

  Bits.of_first(bytes, 8 * bytes.size)
}

pub fn Bits.written_by(take writer: low_bits.Writer) -> Bits {
  size = 8 * writer.out.size + writer.pending
  Bits.of_first(writer.finish(), size)
}

fn Bits.of_first(bytes: [u8], size: Size) -> Bits {
  claim result.list() == first_bits(bytes, size)

  var pieces = List<Piece>(), done = 0
  while done < size {
    invariant 0 <= done <= size and (done == size or done % 8 == 0)

    piece = Piece.of_first(bytes[done / 8..], min(8 * piece_bytes, size - done))
    prove first_bits(bytes, done) + first_bits(piece.bytes, piece.size)
      == first_bits(bytes, done + piece.size)
    done += piece.size
    pieces.push(piece)
  }

  Bits { pieces, size }
}

fn Piece.of_first(bytes: [u8], size: Size) -> Piece {
  claim result.size == size
  claim every bit in 0..size { is_set(result.bytes, bit) == is_set(bytes, bit) }

  var page = List.filled(size.ceil_div(8) + 1, u8(0))
  page[..size / 8].copy_from(bytes[..size / 8])
  if size % 8 > 0 {
    page[size / 8] = bytes[size / 8] & ((u8(1) << (size % 8)) - 1)
  }

  Piece { bytes: page, size }
}

pub fn Bits.append(edit self, take more: Bits) {
  claim @list() == (old self).list() + (old more).list()

  @size += more.size
  @pieces.append(take more.pieces)
}

// A part of a survey: its size in bytes as a varint, and then it, filled out to a whole byte.
pub spec fn as_part(list: [Bool]) -> [Bool] {
  all_bits(leb128.encoding(list.size.ceil_div(8)))
    + list
    + first_bits([0], 8 * list.size.ceil_div(8) - list.size)
}

pub fn Bits.append_part(edit self, take more: Bits) {
  claim if (old self).size % 8 == 0 {
    @size % 8 == 0 and @list() == (old self).list() + as_part((old more).list())
  }

  @append_varint(more.size.ceil_div(8))
  @append(more)
  @append(Bits.of_first([0], @size.round_up(8) - @size))
}

pub fn Bits.append_varint(edit self, number: Size) {
  claim @list() == (old self).list() + all_bits(leb128.encoding(number))

  var bytes = List<u8>()
  leb128.put(edit bytes, u64(number))
  @append(Bits.of(bytes))
}

pub fn Bits.into_bytes(take self) -> List<u8> {
  claim result.size == (old self).size.ceil_div(8)
  claim first_bits(result, (old self).size) == (old self).list()

  var starts: List<Int> = [0], out = List.filled(@size.ceil_div(8), u8(0))
  for index, piece in @pieces {
    invariant starts.size == index + 1
    invariant every i in 0..starts.size { starts[i] == joined(@pieces[..i]).size }

    starts.push(starts[index] + piece.size)
  }

  spec list = @list()
  proof pieces_are_in_place(@pieces, starts)

  // A piece fills the bytes that begin in it. Its first few bits then go in the byte before those.
  bounds = starts.map(start => start.ceil_div(8))
  parallel.parts(edit out, bounds, (index, edit bytes) => {
    invariant out.size == @size.ceil_div(8) and has_only(out, list)
    invariant every i in 0..index { has_all(out, list, 8 * bounds[i], starts[i + 1]) }

    copy_shifted(@pieces[index].bytes, 8 * bounds[index] - starts[index], edit bytes)
  })

  for index, piece in @pieces {
    invariant out.size == @size.ceil_div(8)
      and has_only(out, list)
      and has_all(out, list, 0, starts[index])

    add_head(edit out, starts[index], piece.bytes)
  }

  out
}

// Adds as many of some bits as fill out the byte that `start` is inside.
inline fn add_head(edit out: [u8], start: Int, bytes: [u8]) {
  claim every bit in 0..8 * out.size {
    is_set(out, bit)
      == (is_set(old out, bit)
        or (start <= bit < 8 * start.ceil_div(8) and is_set(bytes, bit - start)))
  }

  if start % 8 > 0 { out[start / 8] |= bytes[0] <<% (start % 8) }
}

simd fn copy_shifted(bytes: [u8], shift: Int, edit out: [u8]) {
  require 0 <= shift < 8, out.size < bytes.size
  claim every bit in 0..8 * out.size { is_set(out, bit) == is_set(bytes, bit + shift) }

  for at in 0..out.size {
    out[at] = u8.wrap((u16(bytes[at]) | (u16(bytes[at + 1]) << 8)) >> shift)
  }
}

// Writes one piece, lowest bit first, to a buffer that has 8 bytes to spare.
pub type Writer { at: Size = 0, word: u64 = 0, pending: Pending = 0 }

type Pending = Int where 0 <= it < 8

pub fn Writer.new() -> Writer { Writer {} }

pub fn Writer.size(self) -> Int { 8 * @at + @pending }

// The buffer has the bits of an unfinished byte too, so it's always ready to be read.
pub spec fn Writer.has_filled(self, buffer: [u8]) -> Bool {
  @word >> @pending == 0 and (@pending == 0 or (@at < buffer.size and buffer[@at] == @word))
}

// The value has to fit in `size` bits.
pub inline fn Writer.put(edit self, edit buffer: [u8], value: u64, size: Int) {
  require 0 <= size <= 56
  claim @size() == (old self).size() + size
  claim if (old self).has_filled(old buffer) and value >> size == 0 {
    @has_filled(buffer)
      and first_bits(buffer, @size())
        == first_bits(old buffer, (old self).size()) + field(value, size)
  }

  (word, filled) = (@word | (value <<% @pending), @pending + size)
  spec (before, start) = (buffer, self)
  buffer.store_le64(@at, word)
  proof if start.has_filled(before) and value >> size == 0 {
    store_adds_field(start, before, buffer, value, size)
  }

  @at += filled >> 3
  @word = word >> (filled & 56)
  @pending = filled & 7
}

pub fn Writer.finish(self, buffer: [u8]) -> Bits {
  claim result.list() == first_bits(buffer, @size())

  Bits.of_first(buffer, @size())
}
