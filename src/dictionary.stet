// Stores each distinct name once, in byte order. A name's id is its place in that order.
//
// Names are in buckets of 32. Each is written as the count of bytes that it shares with the one
// before, then its other bytes, then a 0 byte. The first in a bucket shares nothing and has no
// count, so a reader can start there. Each byte has a Huffman code that depends on the byte before.
//
//   varint   how many names there are
//   varint   the size of the offsets
//   offsets  the first bit of each bucket, as running totals
//   bits     the lengths of the Huffman codes, and then the buckets
import cursor
import leb128
import cursor/low_bits
import ./damage { Damage }
import ./huffman { Context }
import ./name_list { NameList }
import ./totals { Totals }

const bucket_size = 32
const max_shared = 255
const shared_context = 256  // For the counts of shared bytes. A name's first byte has context 0.

pub type Dictionary {
  pub readonly count: Size,
  offsets: Totals,
  bits: [u8],
  decoder: huffman.Decoder,
}

// The names have to be in rising order, and have no 0 bytes.
pub fn encode(names: NameList) -> List<u8> {
  var counts = huffman.Counts.new()
  for id in 0..names.count() {
    spell(names, id, (context, byte) => counts.add(context, byte))
  }

  var writer = low_bits.Writer.new(), steps = List<Int>(), bucket_start = 0
  encoder = huffman.Encoder.new(counts, edit writer)
  for id in 0..names.count() {
    if id % bucket_size == 0 {
      steps.push(totals.bits_written(writer) - bucket_start)
      bucket_start = totals.bits_written(writer)
    }

    spell(names, id, (context, byte) => encoder.put(edit writer, context, byte))
  }

  var out = List<u8>()
  leb128.put(edit out, u64(names.count()))
  cursor.put_length_prefixed(edit out, totals.encode(steps))
  out + writer.finish()
}

// Passes on each byte that stands for a name, with its context.
inline fn spell(names: NameList, id: Int, put: fn(Context, u8)) {
  name = names.at(id)
  var shared = 0
  if id % bucket_size > 0 {
    shared = min(name.common_prefix(names.at(id - 1)).size, max_shared)
    put(shared_context, u8(shared))
  }

  var previous = name[..shared].last() else 0
  for byte in name[shared..] {
    put(previous, byte)
    previous = byte
  }

  put(previous, 0)
}

pub fn Dictionary.open(bytes: [u8]) -> Dictionary {
  var input = cursor.new(bytes)
  count = input.varint_size() catch _ { fail Damage.bad_layout }
  offset_bytes = input.length_prefixed() catch _ { fail Damage.bad_layout }
  bits = bytes[input.position()..]
  var reader = low_bits.reader(bits)
  decoder = huffman.Decoder.new(edit reader)
  offsets = Totals.open(offset_bytes, count.ceil_div(bucket_size))
  Dictionary { count, offsets, bits, decoder }
}

// Remembers the last name that was read, so that reading nearby ids in rising order is quick.
pub type Bookmark { name: List<u8>, next_id: Int, position: Int }

pub fn Bookmark.new() -> Bookmark { Bookmark { name: [], next_id: 0, position: 0 } }

pub fn Bookmark.name(self) -> [u8] { @name }

// Moves the bookmark to the name with this id.
pub fn Dictionary.seek(self, edit mark: Bookmark, id: Int) {
  require 0 <= id < @count

  bucket = id / bucket_size
  if not bucket * bucket_size < mark.next_id <= id + 1 {
    mark.next_id = bucket * bucket_size
    mark.position = @offsets.sum_of_first(bucket + 1)
  }

  while mark.next_id <= id { @read_next(edit mark) }
}

fn Dictionary.read_next(self, edit mark: Bookmark) {
  var position = mark.position, shared = u8(0)
  if mark.next_id % bucket_size > 0 { shared = @decoder.read(@bits, edit position, shared_context) }
  if shared > mark.name.size { fail Damage.bad_names }
  mark.name.truncate(shared)
  var byte = mark.name.last() else 0
  loop {
    byte = @decoder.read(@bits, edit position, byte)
    if byte == 0 { break }
    mark.name.push(byte)
  }

  mark.position = position
  mark.next_id += 1
}

// Returns a name's id, or none if it isn't here.
pub fn Dictionary.find(self, name: [u8]) -> Int? {
  var mark = Bookmark.new(), low = 0, high = @count
  while low < high {
    middle = (low + high) / 2
    @seek(edit mark, middle)
    if mark.name == name { return middle }
    if mark.name.less(name) { low = middle + 1 } else { high = middle }
  }

  none
}

// Decodes every name, for a caller that will need them all.
pub fn Dictionary.unpack(self) -> NameList {
  var names = NameList.new(), mark = Bookmark.new()
  for id in 0..@count {
    @seek(edit mark, id)
    names.push(mark.name)
  }

  names
}
