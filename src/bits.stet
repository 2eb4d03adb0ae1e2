// A string of bits that's written in pieces, on several cores, and only joined at the end.
import leb128
import parallel
import cursor/low_bits
import ./pages { page_bytes }

const piece_bytes = page_bytes - 1

// `bytes` has 0s after its `size` bits, and at least a byte of them.
data Piece { bytes: List<u8>, size: Size }

pub type Bits { pieces: List<Piece> = [], pub readonly size: Size = 0 }

pub fn Bits.new() -> Bits { Bits {} }

pub fn Bits.of(bytes: [u8]) -> Bits { Bits.of_first(bytes, 8 * bytes.size) }

pub fn Bits.written_by(take writer: low_bits.Writer) -> Bits {
  size = 8 * writer.out.size + writer.pending
  Bits.of_first(writer.finish(), size)
}

fn Bits.of_first(bytes: [u8], size: Size) -> Bits {
  var pieces = List<Piece>()
  for index, some_bytes in bytes[..size.ceil_div(8)].chunks(piece_bytes) {
    var page = List.filled(some_bytes.size + 1, u8(0))
    page[..some_bytes.size].copy_from(some_bytes)
    pieces.push(Piece { bytes: page, size: min(8 * piece_bytes, size - 8 * piece_bytes * index) })
  }

  Bits { pieces, size }
}

pub fn Bits.append(edit self, take more: Bits) {
  @size += more.size
  @pieces.append(take more.pieces)
}

// Adds a part of a survey: its size in bytes as a varint, and then it, filled out to a whole byte.
pub fn Bits.append_part(edit self, take more: Bits) {
  @append_varint(more.size.ceil_div(8))
  @append(more)
  @append(Bits.of_first([0], @size.round_up(8) - @size))
}

pub fn Bits.append_varint(edit self, number: Size) {
  var bytes = List<u8>()
  leb128.put(edit bytes, u64(number))
  @append(Bits.of(bytes))
}

pub fn Bits.into_bytes(take self) -> List<u8> {
  var starts: List<Int> = [0], out = List.filled(@size.ceil_div(8), u8(0))
  for index, piece in @pieces { starts.push(starts[index] + piece.size) }

  // A piece fills the bytes that begin in it. Its first few bits then go in the byte before those.
  bounds = starts.map(start => start.ceil_div(8))
  parallel.parts(edit out, bounds, (index, edit bytes) => {
    copy_shifted(@pieces[index].bytes, 8 * bounds[index] - starts[index], edit bytes)
  })

  for index, piece in @pieces {
    start = starts[index]
    if start % 8 > 0 { out[start / 8] |= piece.bytes[0] <<% (start % 8) }
  }

  out
}

simd fn copy_shifted(bytes: [u8], shift: Int, edit out: [u8]) {
  require 0 <= shift < 8, out.size < bytes.size

  for at in 0..out.size {
    out[at] = u8.wrap((u16(bytes[at]) | (u16(bytes[at + 1]) << 8)) >> shift)
  }
}

// Writes one piece, lowest bit first, to a buffer that has 8 bytes to spare.
pub type Writer { at: Size = 0, word: u64 = 0, pending: Pending = 0 }

type Pending = Int where 0 <= it < 8

pub fn Writer.new() -> Writer { Writer {} }

pub fn Writer.size(self) -> Int { 8 * @at + @pending }

// The value has to fit in `size` bits.
pub inline fn Writer.put(edit self, edit buffer: [u8], value: u64, size: Int) {
  require 0 <= size <= 56

  (word, filled) = (@word | (value <<% @pending), @pending + size)
  buffer.store_le64(@at, word)
  @at += filled >> 3
  @word = word >> (filled & 56)
  @pending = filled & 7
}

pub fn Writer.finish(self, buffer: [u8]) -> Bits { Bits.of_first(buffer, @size()) }
