// Stores each distinct name once, in byte order. A name's id is its place in that order.
//
// Names are in buckets of 32. Each is written as the count of bytes that it shares with the one
// before, then its other bytes, then a 0 byte. The first in a bucket shares nothing and has no
// count, so a reader can start there. Each byte has a Huffman code that depends on the byte before.
//
//   varint   how many names there are
//   varint   the size of the offsets
//   offsets  the first bit of each bucket, as running totals
//   bits     the lengths of the Huffman codes, and then the buckets
part dictionary_encoding, dictionary_lanes

import cores
import parallel
import cursor/low_bits
import ./bits { Bits, Writer }
import ./damage { Damage }
import ./huffman
import ./name_list { NameList }
import ./pages { page_bytes }
import ./region { Region, Window }
import ./totals { Totals }

const bucket_size = 32
const few_names = 250  // Up to this many, it's quicker to do without lanes and their table.
const names_per_job = 512
const names_per_list = 8192
const max_shared = 255
const shared_context = 256  // For the counts of shared bytes. A name's first byte has context 0.

// A bookmark does all the reading, so several cores can share one dictionary.
pub type Dictionary {
  pub readonly count: Size,
  offsets: Totals,
  bits: Region,
  decoder: Frozen<huffman.Decoder>,
  // It's made when many names are first asked for.
  run_decoder: Frozen<huffman.RunDecoder>? = none,
}

pub fn Dictionary.open(bytes: Region) -> Dictionary {
  (count, rest) = bytes.cut_varint()
  if count > i32.max_value() { fail Damage.bad_layout }
  (offset_bytes, bits) = rest.cut_part()
  var offsets = Totals.open(offset_bytes, count.ceil_div(bucket_size))
  first_bucket = if count == 0 { bits.size } else { offsets.sum_of_first(1).ceil_div(8) }
  if first_bucket > bits.size { fail Damage.bad_names }
  code_lengths = bits.bytes_at(0, first_bucket)
  var reader = low_bits.reader(code_lengths)
  decoder = Frozen.of(huffman.Decoder.new(edit reader))
  Dictionary { count, offsets, bits, decoder }
}

// Remembers the last name that was read, so that reading nearby ids in rising order is quick.
pub type Bookmark {
  offsets: Totals,
  bits: Window,
  name: List<u8> = [],
  next_id: Int = 0,
  position: Int = 0,
  bucket_end: Int = 0,
}

pub fn Dictionary.bookmark(edit self) -> Bookmark {
  Bookmark { offsets: @offsets, bits: Window.new(@bits) }
}

// Returns the bits at which a bucket starts and ends.
fn Bookmark.bucket_bits(edit self, bucket: Int) -> (Int, Int) {
  last_bit = 8 * @bits.region.size
  start = @offsets.sum_of_first(bucket + 1)
  end = if bucket + 1 < @offsets.count { @offsets.sum_of_first(bucket + 2) } else { last_bit }
  if not start <= end <= last_bit { fail Damage.bad_names }
  (start, end)
}

pub fn Bookmark.name(self) -> [u8] { @name }

// Moves the bookmark to the name with this id.
pub fn Dictionary.seek(self, edit mark: Bookmark, id: Int) {
  require 0 <= id < @count

  bucket = id / bucket_size
  if not bucket * bucket_size < mark.next_id <= id + 1 {
    mark.next_id = bucket * bucket_size
    (mark.position, mark.bucket_end) = mark.bucket_bits(bucket)
  }

  while mark.next_id <= id { @read_next(edit mark) }
}

fn Dictionary.read_next(self, edit mark: Bookmark) {
  first_byte = mark.position / 8
  size = mark.bucket_end.ceil_div(8) - first_byte
  bits = mark.bits.view(first_byte, first_byte + size)[..size]
  var position = mark.position % 8, shared = u8(0)
  if mark.next_id % bucket_size > 0 {
    shared = @decoder.next_byte(bits, edit position, shared_context)
  }

  if shared > mark.name.size { fail Damage.bad_names }
  mark.name.truncate(shared)
  var byte = mark.name.last() else 0
  loop {
    byte = @decoder.next_byte(bits, edit position, byte)
    if byte == 0 { break }
    mark.name.push(byte)
  }

  mark.position = 8 * first_byte + position
  mark.next_id += 1
}

// Returns the names with these ids, in the same order.
pub fn Dictionary.names_of(edit self, ids: [Int]) -> NameList {
  if ids.size > few_names {
    return NameList.join(@in_jobs(ids.size, names_per_job, index => ids[index]))
  }

  var names = NameList.new(), mark = @bookmark()
  for id in ids {
    @seek(edit mark, id)
    names.push(mark.name)
  }

  names
}

// Decodes `count` names on every core, and returns a list of them for each job.
inline fn Dictionary.in_jobs(
  edit self,
  count: Size,
  job_size: Size,
  id_at: pure fn(Int) -> Int,
) -> List<NameList> {
  runs = @run_decoder.take() else Frozen.of(huffman.RunDecoder.new(@decoder))
  firsts = List.filled_by(count.ceil_div(job_size), job => job * job_size)
  lists = cores.map(firsts, first => {
    @read_in_lanes(
      runs,
      List.filled_by(min(job_size, count - first), index => id_at(first + index)),
    )
  })

  @run_decoder = runs
  lists
}

// Every name, for a caller that will need them all.
pub type Unpacked { pub readonly lists: List<NameList> }

pub fn Dictionary.unpack(edit self) -> Unpacked {
  Unpacked { lists: @in_jobs(@count, names_per_list, id => id) }
}

pub inline fn Unpacked.at(self, id: u32) -> [u8] {
  @lists[id / names_per_list].at(id % names_per_list)
}

// Starts the load that `at` waits for.
pub inline fn Unpacked.prefetch(self, id: u32) {
  @lists[id / names_per_list].prefetch(id % names_per_list)
}
