// Stores the running totals of a list of numbers, so that any one can be read without the others.
//
// The totals are in blocks of 128, each in Elias-Fano form. A block has its own width, so one huge
// file doesn't make the sizes of all the small ones longer.
//
//   directory  two little-endian u64s for each block: the total before it, and its first bit. One
//              more pair has the grand total and the end of the bits
//   bits       for each block, its totals less the total before it. First come the low `width` bits
//              of each. Then, for each, a 0 for every step that its high bits rise, and a 1
//
// The count of numbers isn't stored here.
import cursor/low_bits
import ./damage { Damage }

const block_size = 128
const entry_bytes = 16
const word_bits = 56  // How many bits are used from each load.
const word_mask = (u64(1) << word_bits) - 1

type Width = Int where 0 <= it <= word_bits

pub type Totals { directory: [u8], bits: [u8], pub readonly count: Size }

// The numbers' sum has to fit in an Int.
pub fn encode(numbers: [Int]) -> List<u8> {
  require numbers.all(number => number >= 0)

  var directory = List<u8>(), writer = low_bits.Writer.new(), total = 0
  for block in numbers.chunks(block_size) {
    directory.put_le_i64(total)
    directory.put_le_i64(bits_written(writer))
    span = block.sum()
    put_block(edit writer, block, low_width(span, block.size))
    total += span
  }

  directory.put_le_i64(total)
  directory.put_le_i64(bits_written(writer))
  directory + writer.finish()
}

pub fn bits_written(writer: low_bits.Writer) -> Int { 8 * writer.out.size + writer.pending }

// This width makes a block's high bits take two or three bits for each number.
fn low_width(span: Int, count: Int) -> Width {
  require span >= 0, count > 0

  (u64(span / count).bit_width() - 1).clamp(0, word_bits)
}

fn put_block(edit writer: low_bits.Writer, block: [Int], width: Width) {
  var total = 0
  for number in block {
    total += number
    writer.put(total, min(width, 32))
    if width > 32 { writer.put(total >> 32, width - 32) }
  }

  total = 0
  for number in block {
    writer.unary(u32(((total + number) >> width) - (total >> width)))
    total += number
  }
}

pub fn Totals.open(bytes: [u8], count: Size) -> Totals {
  directory_size = (count.ceil_div(block_size) + 1) * entry_bytes
  if directory_size > bytes.size or bytes.load_le64(0) != 0 { fail Damage.bad_totals }
  Totals { directory: bytes[..directory_size], bits: bytes[directory_size..], count }
}

// Returns the sum of the first `count` numbers.
pub fn Totals.sum_of_first(self, count: Int) -> Int {
  require 0 <= count <= @count
  claim if succeeds { result >= 0 }

  if count == 0 { return 0 }
  block = (count - 1) / block_size
  index = (count - 1) % block_size
  entry = @directory[block * entry_bytes..(block + 2) * entry_bytes]
  (before, start) = (entry.load_le64(0), entry.load_le64(8))
  (after, end) = (entry.load_le64(16), entry.load_le64(24))
  if not (before <= after <= Int.max_value() and start <= end <= 8 * @bits.size) {
    fail Damage.bad_totals
  }

  span = Int(after - before)
  numbers = min(block_size, @count - block * block_size)
  width = low_width(span, numbers)
  low = low_bits.peek_at(@bits, Int(start) + index * width) & ((u64(1) << width) - 1)
  high = zeros_before_one(@bits, Int(start) + numbers * width, Int(end), index)
  offset = (i128(high) << width) + low
  if offset > span { fail Damage.bad_totals }
  Int(before + offset)
}

// Counts the 0 bits from `start` up to the 1 bit that has `rank` others before it.
fn zeros_before_one(bits: [u8], start: Int, end: Int, rank: Int) -> Size {
  var position = start, left = rank
  while position < end {
    word = low_bits.peek_at(bits, position) & word_mask
    ones = word.count_ones()
    if left < ones { return position + select(word, left) - start - rank }
    left -= ones
    position += word_bits
  }

  fail Damage.bad_totals
}

// Returns the position of the 1 bit that has `rank` others below it.
fn select(word: u64, rank: Int) -> Int {
  require 0 <= rank < word.count_ones()

  var position = 0, left = rank
  for half in [32, 16, 8, 4, 2, 1] {
    ones = ((word >> position) & ((u64(1) << half) - 1)).count_ones()
    is_above = Int(left >= ones)
    position += half * is_above
    left -= ones * is_above
  }

  position
}
