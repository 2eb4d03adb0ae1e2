// Stores the running totals of a list of numbers, so that any one can be read without the others.
//
// The totals are in blocks of 128, each in Elias-Fano form. A block has its own width, so one huge
// file doesn't make the sizes of all the small ones longer.
//
//   directory  two little-endian u64s for each block: the total before it, and its first bit. One
//              more pair has the grand total and the end of the bits
//   bits       for each block, its totals less the total before it. First come the low `width` bits
//              of each. Then, for each, a 0 for every step that its high bits rise, and a 1
//
// The count of numbers isn't stored here.
part totals_format, proofs/totals_encoding, proofs/totals_reading

import masks
import parallel
import ./bits { Bits, Writer, all_bits, field, first_bits, is_set }
import ./damage { Damage }
import ./region { Region, Window }

const block_size = 128
const entry_bytes = 16
const word_bits = 56  // How many bits are used from each load.
const word_mask = (u64(1) << word_bits) - 1

type Total = Int where it >= 0
type Width = Int where 0 <= it <= word_bits

// A block's part of the directory.
data Block { before: Total, span: Total, start_bit: Size, end_bit: Size, count: Int }
  where 0 < count <= block_size

// It keeps the block that it last decoded, so nearby totals are quick to read.
pub type Totals {
  directory: Window,
  bits: Window,
  pub readonly count: Size,
  decoded_block: Size? = none,
  sums: [Total; block_size + 1] = [0; block_size + 1],  // The total before it, and then its own.
}

// The numbers' sum has to fit in an Int.
pub fn encode(numbers: [Int]) -> Bits {
  claim result.list() == encoding(numbers)

  encode_from(numbers.size, (start, end) => copy numbers[start..end])
}

// Encodes on every core. `numbers_in` gives those in a range, and none may be negative.
pub fn encode_from(
  count: Size,
  job_blocks: Size = 256,
  numbers_in: pure fn(Size, Size) -> List<Int>,
) -> Bits {
  // How the work is divided makes no difference.
  claim every numbers: List<Int> {
    if gives(numbers_in, count, numbers) { result.list() == encoding(numbers) }
  }

  job_size = job_blocks * block_size
  jobs = parallel.filled_by(count.ceil_div(job_size), job => {
    encode_blocks(numbers_in(job * job_size, min((job + 1) * job_size, count)))
  })

  prove every numbers: List<Int> {
    if gives(numbers_in, count, numbers) { all_numbers(jobs) == numbers and can_be_joined(jobs) }
  } by {
    cuts_join_up(jobs, numbers, job_blocks, jobs.size)
  }

  join(jobs)
}

pub spec fn gives(numbers_in: fn(Size, Size) -> List<Int>, count: Size, numbers: [Int]) -> Bool {
  numbers.size == count and every end in 0..=count {
    every start in 0..=end {
      if numbers_in(start, end) returns found { found == numbers[start..end] }
    }
  }
}

fn join(take jobs: List<Encoded>) -> Bits {
  claim if can_be_joined(old jobs) { result.list() == encoding(all_numbers(old jobs)) }

  var directory = List<u8>(), joined = Bits.new(), total = 0
  spec (all_jobs, numbers) = (jobs, all_numbers(jobs))
  for index, job in take jobs {
    invariant if can_be_joined(all_jobs) {
      has_entries(directory, total, numbers, blocks_in(all_jobs[..index]))
        and joined.list() == bits_of_blocks(numbers, blocks_in(all_jobs[..index]))
    }

    spec first = blocks_in(all_jobs[..index])
    proof if can_be_joined(all_jobs) { job_is_in_place(all_jobs, index) }
    for block, (span, first_bit) in job.blocks {
      invariant if can_be_joined(all_jobs) { has_entries(directory, total, numbers, first + block) }

      add_entry(edit directory, total, joined.size + first_bit)
      total += span
    }

    joined.append(take job.bits)
  }

  add_entry(edit directory, total, joined.size)
  var out = Bits.of(directory)
  out.append(joined)
  out
}

inline fn add_entry(edit directory: List<u8>, total: Int, first_bit: Int) {
  claim all_bits(directory)
    == all_bits(old directory) + field(u64.wrap(total), 64) + field(u64.wrap(first_bit), 64)

  for number in [total, first_bit] {
    spec before = directory
    directory.put_le_i64(number)
    proof bits.word_adds_field(before, directory, u64.wrap(number))
  }
}

// `blocks` has the span and the first bit of each.
data Encoded { blocks: List<(Int, Int)>, bits: Bits, numbers: ProofOnly<List<Int>> }

simd fn encode_blocks(numbers: [Int]) -> Encoded {
  claim is_encoded(result) and result.numbers == numbers

  var blocks = List<(Int, Int)>()
  var writer = Writer.new()
  var buffer = List.filled(8 * numbers.size + 32, u8(0))
  for index in 0..numbers.size.ceil_div(block_size) {
    invariant writer.has_filled(buffer)
      and first_bits(buffer, writer.size()) == bits_of_blocks(numbers, index)
    invariant blocks.size == index and lists_blocks(blocks, numbers)

    block = numbers[index * block_size..].first_items(block_size)
    var sums = [u64(0); block_size]
    span = add_up(block, edit sums)
    blocks.push((span, writer.size()))
    put_block(edit writer, edit buffer, sums[..block.size], low_width(span, block.size))
  }

  Encoded { blocks, bits: writer.finish(buffer), numbers: proof_only(numbers) }
}

// Returns the last of the sums.
inline fn add_up(block: [Int], edit sums: [u64; block_size]) -> Int {
  proved require 0 < block.size <= block_size
  claim result == block.sum() and result == sums[block.size - 1]
  claim sums[..block.size] == sums_of(block) and is_rising(sums[..block.size])

  var span = u64(0)
  for index, number in block {
    invariant span == total_of(block, index)
    invariant every i in 0..index { block[i] >= 0 and sums[i] == total_of(block, i + 1) }

    span += u64(number)
    sums[index] = span
  }

  Int(span)
}

// This width makes a block's high bits take two or three bits for each number.
fn low_width(span: Int, count: Int) -> Width {
  require span >= 0, count > 0
  claim result == width_for(u64(span), count)

  (u64(span / count).bit_width() - 1).clamp(0, word_bits)
}

inline fn put_block(edit writer: Writer, edit buffer: [u8], sums: [u64], width: Width) {
  proved require writer.has_filled(buffer) and is_rising(sums)
  claim writer.has_filled(buffer)
  claim first_bits(buffer, writer.size())
    == first_bits(old buffer, (old writer).size())
      + low_bits(sums, width, sums.size)
      + high_bits(sums, width)

  // The high bits start as a byte each, so that setting one never waits for another.
  var highs = [u8(0); 3 * block_size + 32], high_size = 0
  spec before = first_bits(buffer, writer.size())
  for index, sum in sums {
    invariant first_bits(buffer, writer.size()) == before + low_bits(sums, width, index)
    invariant high_size == mark_of(sums, width, index - 1) + 1
    invariant every bit in 0..highs.size { (highs[bit] == 1) == is_mark(sums, width, index, bit) }

    proof mask_keeps_field(sum, width)
    writer.put(edit buffer, sum & ((u64(1) << width) - 1), width)
    high_size = Int(sum >> width) + index + 1
    highs[high_size - 1] = 1
  }

  proof marks_rise(sums, width)
  spec (with_lows, all_highs) = (first_bits(buffer, writer.size()), high_bits(sums, width))
  for row_number in 0..high_size.ceil_div(32) {
    invariant writer.has_filled(buffer)
    invariant first_bits(buffer, writer.size())
      == with_lows + all_highs[..min(32 * row_number, high_size)]

    at = 32 * row_number
    (row, size) = (highs[at..at + 32], min(32, high_size - at))
    ones = masks.bitmask_x32(k => row[k] == 1)
    proof no_higher_bits(ones, size)
    writer.put(edit buffer, ones, size)
  }
}

// It was opened from the encoding of these numbers, and what it has decoded so far is right.
pub spec fn Totals.stores(self, numbers: [Int]) -> Bool {
  @count == numbers.size
    and are_parts_of(@directory.region, @bits.region, numbers)
    and if @decoded_block is some(block) { has_totals(@sums, numbers, block) }
}

// The bytes are the encoding of these numbers, filled out with any bits.
pub spec fn is_encoding(bytes: [u8], numbers: [Int]) -> Bool {
  can_encode(numbers) and encoding(numbers).is_prefix_of(all_bits(bytes))
}

pub fn Totals.open(bytes: Region, count: Size) -> Totals {
  claim if succeeds { result.count == count }
  claim every numbers: List<Int> {
    if bytes.is_in_memory() and is_encoding(bytes.bytes(), numbers) and count == numbers.size {
      succeeds and result.stores(numbers)
    }
  }

  prove every numbers: List<Int> {
    if is_encoding(bytes.bytes(), numbers) { has_parts(bytes.bytes(), numbers) }
  } by {
    encoding_has_parts(bytes.bytes(), numbers)
  }

  directory_size = (count.ceil_div(block_size) + 1) * entry_bytes
  if directory_size > bytes.size { fail Damage.bad_totals }
  var directory = Window.new(bytes.between(0, directory_size))
  first_total = directory.view(0, 8).load_le64(0)
  if first_total != 0 { fail Damage.bad_totals }
  Totals { directory, bits: Window.new(bytes.between(directory_size, bytes.size)), count }
}

// Returns the sum of the first `count` numbers.
pub inline fn Totals.sum_of_first(edit self, count: Int) -> Int {
  require 0 <= count <= @count
  claim if succeeds { result >= 0 }
  claim @count == old @count
  claim every numbers: List<Int> {
    if (old self).stores(numbers) {
      succeeds and result == numbers[..count].sum() and @stores(numbers)
    }
  }

  if count == 0 { return 0 }
  block = (count - 1) / block_size
  if @decoded_block != block { @decode(block) }
  @sums[count - block * block_size]
}

// Visits the numbers from `start` to `end` that are above a floor, in order and with their indexes.
// At first they all are, and each visit returns the new floor.
pub inline fn Totals.each_above(edit self, start: Int, end: Int, visit: fn(Int, Int) -> Int) {
  require 0 <= start <= end <= @count

  var floor = -1
  for block in start / block_size..end.ceil_div(block_size) {
    if not @may_have_above(block, floor) { continue }
    @decode(block)
    first = block * block_size
    for index in max(start - first, 0)..min(end - first, block_size) {
      number = @sums[index + 1] - @sums[index]
      if number > floor { floor = visit(first + index, number) }
    }
  }
}

// Rules out most blocks by their span, and most others since a large number leaves a long run of
// 0s.
inline fn Totals.may_have_above(edit self, index: Size, floor: Int) -> Bool {
  block = @block(index)
  if block.span <= floor { return false }
  width = low_width(block.span, block.count)
  high_start = block.start_bit + block.count * width
  if high_start > block.end_bit { fail Damage.bad_totals }
  (first, end) = (high_start / 8, block.end_bit / 8)
  @bits.view(first, end)[..end - first].count(byte => byte == 0) >= ((floor >> width) - 7) / 8
}

inline fn Totals.block(edit self, index: Size) -> Block {
  claim identical(self, Totals { ..old self, directory: @directory })
  claim identical(@directory.region, old @directory.region)
  claim every numbers: List<Int> {
    if (old self).stores(numbers) and index * block_size < numbers.size {
      succeeds and describes(result, numbers, index)
    }
  }

  (bit_count, count) = (8 * @bits.region.size, min(block_size, @count - index * block_size))
  entry = @directory.view(index * entry_bytes, (index + 2) * entry_bytes)
  (before, start) = (entry.load_le64(0), entry.load_le64(8))
  (after, end) = (entry.load_le64(16), entry.load_le64(24))
  spec (directory, bit_region) = (@directory.region, @bits.region)

  prove every numbers: List<Int> {
    if are_parts_of(directory, bit_region, numbers) and index * block_size < numbers.size {
      is_entry(before, start, numbers, index)
        and is_entry(after, end, numbers, index + 1)
        and before <= after <= Int.max_value()
        and start <= end <= bit_count
        and after - before == block_of(numbers, index).sum()
    }
  } by {
    entry_reads_back(directory, bit_region, numbers, index, before, start)
    entry_reads_back(directory, bit_region, numbers, index + 1, after, end)
  }

  if not (before <= after <= Int.max_value() and start <= end <= bit_count) {
    fail Damage.bad_totals
  }

  Block {
    before: Int(before),
    span: Int(after - before),
    start_bit: Int(start),
    end_bit: Int(end),
    count,
  }
}

simd fn Totals.decode(edit self, index: Size) {
  claim @count == old @count and (fails or @decoded_block == index)
  claim every numbers: List<Int> {
    if (old self).stores(numbers) and index * block_size < numbers.size {
      succeeds and @stores(numbers)
    }
  }

  block = @block(index)
  spec (directory, bit_region) = (@directory.region, @bits.region)
  bytes = @bits.view(block.start_bit / 8, block.end_bit.ceil_div(8))
  prove every numbers: List<Int> {
    if are_parts_of(directory, bit_region, numbers) and describes(block, numbers, index) {
      holds_block(bytes, block, sums_of(block_of(numbers, index)))
    }
  } by {
    block_reads_back(directory, bit_region, numbers, index, block, bytes)
  }

  @decoded_block = none
  decode_block(bytes, block, edit @sums)
  spec sums = @sums
  prove every numbers: List<Int> {
    if are_parts_of(directory, bit_region, numbers) and describes(block, numbers, index) {
      has_totals(sums, numbers, index)
    }
  } by {
    sums_make_totals(numbers, index, block, sums)
  }

  @decoded_block = index
}

// `bytes` starts with the one that has the block's first bit, and is padded.
inline fn decode_block(bytes: [u8], block: Block, edit sums: [Total; block_size + 1]) {
  claim every offsets: List<u64> {
    if holds_block(bytes, block, offsets) {
      succeeds and has_offsets(sums, block, offsets, block.count)
    }
  }

  width = low_width(block.span, block.count)
  low_mask = (u64(1) << width) - 1
  low_start = block.start_bit % 8
  high_start = low_start + block.count * width
  high_size = low_start + block.end_bit - block.start_bit - high_start
  sums[0] = block.before

  var ones = Ones {}, previous = u64(0)
  for number in 0..block.count {
    invariant every offsets: List<u64> {
      if holds_block(bytes, block, offsets) {
        has_offsets(sums, block, offsets, number)
          and ones.next == mark_of(offsets, width, number - 1) + 1
          and previous == if number == 0 { 0 } else { offsets[number - 1] }
      }
    }

    spec from: Int = ones.next
    prove every offsets: List<u64> {
      if holds_block(bytes, block, offsets) {
        is_next_one(bytes, high_start, from, mark_of(offsets, width, number))
          and mark_of(offsets, width, number) < high_size
      }
    } by {
      mark_is_next(bytes, block, offsets, number)
    }

    high = ones.take_next(bytes, high_start, high_size) - number
    low = word_at(bytes, low_start + number * width) & low_mask
    prove every offsets: List<u64> {
      if holds_block(bytes, block, offsets) {
        high == offsets[number] >> width
          and high <= block.span >> width
          and (u64.wrap(high) <<% width) | low == offsets[number]
      }
    } by {
      prove high == offsets[number] >> width
      low_bits_read_back(bytes, block, offsets, number, low)
      shift_keeps_order(offsets[number], u64(block.span), width)
    }

    if high > block.span >> width { fail Damage.bad_totals }
    offset = (u64(high) << width) | low
    if not previous <= offset <= block.span { fail Damage.bad_totals }
    previous = offset
    sums[number + 1] = block.before + Int(offset)
  }
}

// Goes through the 1s of a block's high bits. `word` has those of one load that are still to come.
type Ones { word_start: Int = -word_bits, word: u64 = 0, next: ProofOnly<Int> = proof_only(0) }

// The high bits are the `size` bits from `start`.
inline fn Ones.take_next(edit self, bytes: [u8], start: Int, size: Int) -> Int {
  proved require start >= 0 and @is_in(bytes, start)
  claim if succeeds {
    is_next_one(bytes, start, old @next, result) and @next == result + 1 and @is_in(bytes, start)
  }

  claim if fails { has_no_ones(bytes, start, old @next, size) }

  while @word == 0 {
    invariant @next == old @next
      and @has_word(bytes, start)
      and has_no_ones(bytes, start, @next, @word_start)

    @word_start += word_bits
    if @word_start >= size { fail Damage.bad_totals }
    @word = word_at(bytes, start + @word_start)
  }

  proof lowest_one(@word)
  found = @word_start + @word.trailing_zeros()
  prove is_next_one(bytes, start, @next, found)
  @word &= @word - 1
  @next = proof_only(found + 1)
  found
}

inline fn word_at(bytes: [u8], bit: Int) -> u64 {
  claim every k in 0..64 {
    has_bit(result, k) == (k < word_bits and is_set(bytes, bit + k))
  }

  claim every at in bit..bit + word_bits { is_set(bytes, at) == has_bit(result, at - bit) }

  proof bits.shifted_load(bytes, bit)
  (bytes.load_le64(bit >> 3) >> (bit & 7)) & word_mask
}
