// Stores the running totals of a list of numbers, so that any one can be read without the others.
//
// The totals are in blocks of 128, each in Elias-Fano form. A block has its own width, so one huge
// file doesn't make the sizes of all the small ones longer.
//
//   directory  two little-endian u64s for each block: the total before it, and its first bit. One
//              more pair has the grand total and the end of the bits
//   bits       for each block, its totals less the total before it. First come the low `width` bits
//              of each. Then, for each, a 0 for every step that its high bits rise, and a 1
//
// The count of numbers isn't stored here.
import masks
import parallel
import ./bits { Bits, Writer }
import ./damage { Damage }
import ./region { Region, Window }

const block_size = 128
const entry_bytes = 16
const word_bits = 56  // How many bits are used from each load.
const word_mask = (u64(1) << word_bits) - 1

type Total = Int where it >= 0
type Width = Int where 0 <= it <= word_bits

// A block's part of the directory.
data Block { before: Total, span: Total, start_bit: Size, end_bit: Size, count: Int }
  where 0 < count <= block_size

// It keeps the block that it last decoded, so nearby totals are quick to read.
pub type Totals {
  directory: Window,
  bits: Window,
  pub readonly count: Size,
  decoded_block: Size? = none,
  sums: [Total; block_size + 1] = [0; block_size + 1],  // The total before it, and then its own.
}

// The numbers' sum has to fit in an Int.
pub fn encode(numbers: [Int]) -> Bits {
  encode_from(numbers.size, (first, edit into) => into.copy_from(numbers[first..first + into.size]))
}

// Encodes on every core. `fill` gives the numbers from a position on, and none may be negative.
pub fn encode_from(count: Size, job_blocks: Size = 256, fill: pure fn(Int, edit [Int])) -> Bits {
  job_size = job_blocks * block_size
  jobs = parallel.filled_by(count.ceil_div(job_size), job => {
    var numbers = List.filled(min(job_size, count - job * job_size), 0)
    fill(job * job_size, edit numbers)
    encode_blocks(numbers)
  })

  var directory = List<u8>(), all_bits = Bits.new(), total = 0
  for job in take jobs {
    for (span, first_bit) in job.blocks {
      directory.put_le_i64(total)
      directory.put_le_i64(all_bits.size + first_bit)
      total += span
    }

    all_bits.append(take job.bits)
  }

  directory.put_le_i64(total)
  directory.put_le_i64(all_bits.size)
  var out = Bits.of(directory)
  out.append(all_bits)
  out
}

// `blocks` has the span and the first bit of each.
data Encoded { blocks: List<(Int, Int)>, bits: Bits }

simd fn encode_blocks(numbers: [Int]) -> Encoded {
  var blocks = List<(Int, Int)>()
  var writer = Writer.new()
  var buffer = List.filled(8 * numbers.size + 32, u8(0))
  for block in numbers.chunks(block_size) {
    var sums = [u64(0); block_size], span = u64(0)
    for index, number in block {
      span += u64(number)
      sums[index] = span
    }

    blocks.push((Int(span), writer.size()))
    put_block(edit writer, edit buffer, sums[..block.size], low_width(Int(span), block.size))
  }

  Encoded { blocks, bits: writer.finish(buffer) }
}

// This width makes a block's high bits take two or three bits for each number.
fn low_width(span: Int, count: Int) -> Width {
  require span >= 0, count > 0

  (u64(span / count).bit_width() - 1).clamp(0, word_bits)
}

inline fn put_block(edit writer: Writer, edit buffer: [u8], sums: [u64], width: Width) {
  // The high bits start as a byte each, so that setting one never waits for another.
  var highs = [u8(0); 3 * block_size + 32], high_size = 0
  for index, sum in sums {
    writer.put(edit buffer, sum & ((u64(1) << width) - 1), width)
    high_size = Int(sum >> width) + index + 1
    highs[high_size - 1] = 1
  }

  for at in 0..high_size by 32 {
    row = highs[at..at + 32]
    writer.put(edit buffer, masks.bitmask_x32(k => row[k] == 1), min(32, high_size - at))
  }
}

pub fn Totals.open(bytes: Region, count: Size) -> Totals {
  directory_size = (count.ceil_div(block_size) + 1) * entry_bytes
  if directory_size > bytes.size { fail Damage.bad_totals }
  var directory = Window.new(bytes.between(0, directory_size))
  if directory.view(0, 8).load_le64(0) != 0 { fail Damage.bad_totals }
  Totals { directory, bits: Window.new(bytes.between(directory_size, bytes.size)), count }
}

// Returns the sum of the first `count` numbers.
pub inline fn Totals.sum_of_first(edit self, count: Int) -> Int {
  require 0 <= count <= @count
  claim if succeeds { result >= 0 }

  if count == 0 { return 0 }
  block = (count - 1) / block_size
  if @decoded_block != block { @decode(block) }
  @sums[count - block * block_size]
}

// Visits the numbers from `start` to `end` that are above a floor, in order and with their indexes.
// At first they all are, and each visit returns the new floor.
pub inline fn Totals.each_above(edit self, start: Int, end: Int, visit: fn(Int, Int) -> Int) {
  require 0 <= start <= end <= @count

  var floor = -1
  for block in start / block_size..end.ceil_div(block_size) {
    if not @may_have_above(block, floor) { continue }
    @decode(block)
    first = block * block_size
    for index in max(start - first, 0)..min(end - first, block_size) {
      number = @sums[index + 1] - @sums[index]
      if number > floor { floor = visit(first + index, number) }
    }
  }
}

// Rules out most blocks by their span, and most others since a large number leaves a long run of
// 0s.
inline fn Totals.may_have_above(edit self, index: Size, floor: Int) -> Bool {
  block = @block(index)
  if block.span <= floor { return false }
  width = low_width(block.span, block.count)
  high_start = block.start_bit + block.count * width
  if high_start > block.end_bit { fail Damage.bad_totals }
  (first, end) = (high_start / 8, block.end_bit / 8)
  @bits.view(first, end)[..end - first].count(byte => byte == 0) >= ((floor >> width) - 7) / 8
}

inline fn Totals.block(edit self, index: Size) -> Block {
  (bit_count, count) = (8 * @bits.region.size, min(block_size, @count - index * block_size))
  entry = @directory.view(index * entry_bytes, (index + 2) * entry_bytes)
  (before, start) = (entry.load_le64(0), entry.load_le64(8))
  (after, end) = (entry.load_le64(16), entry.load_le64(24))
  if not (before <= after <= Int.max_value() and start <= end <= bit_count) {
    fail Damage.bad_totals
  }

  Block {
    before: Int(before),
    span: Int(after - before),
    start_bit: Int(start),
    end_bit: Int(end),
    count,
  }
}

simd fn Totals.decode(edit self, index: Size) {
  block = @block(index)
  width = low_width(block.span, block.count)
  low_mask = (u64(1) << width) - 1
  bytes = @bits.view(block.start_bit / 8, block.end_bit.ceil_div(8))
  low_start = block.start_bit % 8
  high_start = low_start + block.count * width
  high_size = low_start + block.end_bit - block.start_bit - high_start
  @decoded_block = none
  @sums[0] = block.before

  var word_start = -word_bits, word = u64(0), previous = u64(0)
  for number in 0..block.count {
    while word == 0 {
      word_start += word_bits
      if word_start >= high_size { fail Damage.bad_totals }
      word = word_at(bytes, high_start + word_start)
    }

    high = word_start + word.trailing_zeros() - number
    word &= word - 1
    if high > block.span >> width { fail Damage.bad_totals }
    offset = (u64(high) << width) | (word_at(bytes, low_start + number * width) & low_mask)
    if not previous <= offset <= block.span { fail Damage.bad_totals }
    previous = offset
    @sums[number + 1] = block.before + Int(offset)
  }

  @decoded_block = index
}

inline fn word_at(bytes: [u8], bit: Int) -> u64 {
  (bytes.load_le64(bit >> 3) >> (bit & 7)) & word_mask
}
