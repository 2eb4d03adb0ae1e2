// Why the index and the tricks on words give the same counts as reading a bit at a time.
part of shape

pub spec fn Shape.is_in_memory(self) -> Bool { @bits.region.is_in_memory() }
pub spec fn Shape.bytes(self) -> [u8] { @bits.region.bytes() }

spec fn Shape.has_bit(self, bit: Int) -> Bool {
  @is_in_memory() and 0 <= bit < 8 * @bits.region.size
}

// Only the window has moved.
pub spec fn Shape.is_same_as(self, other: Shape) -> Bool {
  identical(@bits.region, other.bits.region) and @end == other.end
}

spec fn ones_before(bytes: [u8], bit: Int) -> Int {
  claim 0 <= result <= max(bit, 0)

  if bit <= 0 { 0 } else { ones_before(bytes, bit - 1) + Int(is_set(bytes, bit - 1)) }
}

// A folder is counted at the last 1 of its count of children.
spec fn folders_before(bytes: [u8], bit: Int) -> Int {
  claim 0 <= result <= max(bit, 0)

  if bit <= 0 { return 0 }
  folders_before(bytes, bit - 1) + Int(is_set(bytes, bit - 1) and not is_set(bytes, bit))
}

spec fn files_before(bytes: [u8], bit: Int) -> Int {
  bit - ones_before(bytes, bit) - folders_before(bytes, bit)
}

// The 0s less the 1s.
spec fn drop_before(bytes: [u8], bit: Int) -> Int { bit - 2 * ones_before(bytes, bit) }

// `end` is the first place at which the siblings, and all the children that they add, have ended.
spec fn is_end_of(bytes: [u8], start: Int, siblings: Int, end: Int) -> Bool {
  0 <= start <= end <= 8 * bytes.size
    and drop_before(bytes, end) == drop_before(bytes, start) + siblings
    and every bit in start..end {
      drop_before(bytes, bit) < drop_before(bytes, start) + siblings
    }
}

spec fn leads_to(bytes: [u8], from: Position, to: Position) -> Bool {
  to.ones - from.ones == ones_before(bytes, to.bit) - ones_before(bytes, from.bit)
    and to.files - from.files == files_before(bytes, to.bit) - files_before(bytes, from.bit)
}

spec fn summarizes(summary: Summary, bytes: [u8], start: Int) -> Bool {
  end = start + block_bits
  summary.ones == ones_before(bytes, end) - ones_before(bytes, start)
    and summary.files == files_before(bytes, end) - files_before(bytes, start)
    and every bit in start..=end {
      drop_before(bytes, bit) <= drop_before(bytes, start) + summary.fall
    }
}

spec fn summarize_from(summaries: [Summary], bytes: [u8], first_block: Int) -> Bool {
  every index, summary in summaries {
    summarizes(summary, bytes, (first_block + index) * block_bits)
  }
}

proof fn summary_carries_over(summary: Summary, block: [u8], bytes: [u8], index: Int) {
  require summarizes(summary, block, 0), block.size == block_bytes + 1, index >= 0
  require every at, byte in block { byte == (bytes.get(index * block_bytes + at) else 0) }
  claim summarizes(summary, bytes, index * block_bits)

  start = index * block_bits
  prove every bit in 0..=block_bits { is_set(block, bit) == is_set(bytes, start + bit) }
  prove every bit in start..=start + block_bits {
    drop_before(bytes, bit) == drop_before(bytes, start) + drop_before(block, bit - start)
  }
}

spec fn is_run(bytes: [u8], start: Int, size: Int, fall: i8, drop: i8) -> Bool {
  0 <= fall <= size
    and -size <= drop <= size
    and drop == drop_before(bytes, start + size) - drop_before(bytes, start)
    and every bit in start..=start + size {
      drop_before(bytes, bit) <= drop_before(bytes, start) + fall
    }
}

spec fn are_joined(falls: [i8], drops: [i8], joined_falls: [i8], joined_drops: [i8]) -> Bool {
  falls.size == drops.size == 2 * joined_falls.size == 2 * joined_drops.size
    and every at in 0..joined_falls.size {
      joined_falls[at] == max(falls[2 * at], drops[2 * at] +% falls[2 * at + 1])
        and joined_drops[at] == drops[2 * at] +% drops[2 * at + 1]
    }
}

proof fn pairs_make_runs(
  bytes: [u8],
  size: Int,
  falls: [i8],
  drops: [i8],
  joined_falls: [i8],
  joined_drops: [i8],
) {
  require 0 < size <= 32, are_joined(falls, drops, joined_falls, joined_drops)
  require every at in 0..falls.size { is_run(bytes, size * at, size, falls[at], drops[at]) }
  claim every at in 0..joined_falls.size {
    is_run(bytes, 2 * size * at, 2 * size, joined_falls[at], joined_drops[at])
  }
}

// How many of a word's low bits are 1s.
spec fn low_ones(word: u64, count: Int) -> Int {
  claim 0 <= result <= max(count, 0)

  if count <= 0 { 0 } else { low_ones(word, count - 1) + Int(has_bit(word, count - 1)) }
}

spec fn low_drop(word: u64, count: Int) -> Int { count - 2 * low_ones(word, count) }

proof fn counts_low_ones(word: u64, count: Int) {
  claim if 0 <= count < 64 {
    (word & ((u64(1) <<% count) -% 1)).count_ones() == low_ones(word, count)
  }

  decreases max(count, 0)

  if 0 < count < 64 {
    counts_low_ones(word, count - 1)
    one_more_bit(word, count - 1)
  }
}

proof fn one_more_bit(word: u64, count: Int) {
  require 0 <= count < 63
  claim (word & ((u64(1) <<% (count + 1)) -% 1)).count_ones()
    == (word & ((u64(1) <<% count) -% 1)).count_ones() + Int(has_bit(word, count))
}

// The word has the bits from this one on, as far as there are any.
spec fn is_word_at(word: u64, bytes: [u8], bit: Int) -> Bool {
  every k in 0..=word_bits {
    if bit + k < 8 * bytes.size { has_bit(word, k) == is_set(bytes, bit + k) }
  }
}

proof fn word_has_ones(word: u64, bytes: [u8], start: Int, count: Int) {
  require start >= 0,
    count >= 0,
    every k in 0..count { has_bit(word, k) == is_set(bytes, start + k) }
  claim ones_before(bytes, start + count) == ones_before(bytes, start) + low_ones(word, count)
  decreases count

  if count > 0 { word_has_ones(word, bytes, start, count - 1) }
}

proof fn word_has_folders(word: u64, bytes: [u8], start: Int, count: Int) {
  require start >= 0, count >= 0
  require every k in 0..count {
    has_bit(word, k) == (is_set(bytes, start + k) and not is_set(bytes, start + k + 1))
  }

  claim folders_before(bytes, start + count) == folders_before(bytes, start) + low_ones(word, count)
  decreases count

  if count > 0 { word_has_folders(word, bytes, start, count - 1) }
}

// The same as `low_drop`, for a byte, in a form that can be tried on every one.
spec fn byte_drop(byte: u8, count: Int) -> Int {
  count - 2 * (u64(byte) & ((u64(1) <<% count.clamp(0, 8)) -% 1)).count_ones()
}

proof fn nibbles_make_run(block: [u8], at: Int) {
  require 0 <= at < block.size

  spec (low, high) = (block[at] & 15, block[at] >> 4)
  claim is_run(
    block,
    8 * at,
    8,
    max(nibble_falls[low], nibble_drops[low] +% nibble_falls[high]),
    nibble_drops[low] +% nibble_drops[high],
  )

  nibble_tables(block[at])
  prove every bit in 8 * at..=8 * at + 8 {
    drop_before(block, bit) == drop_before(block, 8 * at) + byte_drop(block[at], bit - 8 * at)
  } by {
    word_has_ones(block[at], block, 8 * at, bit - 8 * at)
    counts_low_ones(block[at], bit - 8 * at)
  }
}

proof fn nibble_tables(byte: u8) {
  spec (low, high) = (byte & 15, byte >> 4)
  spec fall = max(nibble_falls[low], nibble_drops[low] +% nibble_falls[high])
  claim 0 <= fall <= 8 and every count in 0..=8 { byte_drop(byte, count) <= fall }
  claim nibble_drops[low] +% nibble_drops[high] == byte_drop(byte, 8)
  claim nibble_ones[low] +% nibble_ones[high] == (u64(byte) & 255).count_ones()
}

proof fn nibbles_count_folders(block: [u8], at: Int, last_ones: u8) {
  require 0 <= at < block.size - 1,
    last_ones == block[at] & ~((block[at] >> 1) | (block[at + 1] <<% 7))
  claim folders_before(block, 8 * at + 8)
    == folders_before(block, 8 * at) + (nibble_ones[last_ones & 15] +% nibble_ones[last_ones >> 4])

  nibble_tables(last_ones)
  word_has_folders(last_ones, block, 8 * at, 8)
}

proof fn byte_falls_are_right(byte: u8) {
  claim every count in 0..=8 { byte_drop(byte, count) <= byte_falls[byte] }
  claim any count in 0..=8 { byte_drop(byte, count) == byte_falls[byte] }
}

proof fn byte_falls_in_word(word: u64, index: Int, byte: u8) {
  require 0 <= index < 8, byte == u8.wrap(word >> (8 * index))

  spec (start, before) = (8 * index, low_drop(word, 8 * index))
  claim low_drop(word, start + 8) == before + 8 - 2 * byte.count_ones()
  claim every bit in start..=start + 8 { low_drop(word, bit) <= before + byte_falls[byte] }
  claim any bit in start..=start + 8 { low_drop(word, bit) == before + byte_falls[byte] }

  byte_falls_are_right(byte)
  prove every count in 0..=8 {
    low_drop(word, start + count) == before + byte_drop(byte, count)
  } by {
    shifted_ones(word, start, byte, count)
    counts_low_ones(byte, count)
  }
}

proof fn shifted_ones(word: u64, start: Int, other: u64, count: Int) {
  require start >= 0,
    count >= 0,
    every k in 0..count { has_bit(other, k) == has_bit(word, start + k) }
  claim low_ones(word, start + count) == low_ones(word, start) + low_ones(other, count)
  decreases count

  if count > 0 { shifted_ones(word, start, other, count - 1) }
}

proof fn drop_is_at_most_zeros(word: u64) {
  claim every bit in 0..=word_bits { low_drop(word, bit) <= (~word).count_ones() } by {
    counts_low_ones(~word, bit)
    ones_and_zeros(word, bit)
  }
}

proof fn ones_and_zeros(word: u64, count: Int) {
  require 0 <= count <= 64
  claim low_ones(word, count) + low_ones(~word, count) == count
  decreases count

  if count > 0 { ones_and_zeros(word, count - 1) }
}

spec fn falls_to(word: u64, depth: Int) -> Bool {
  depth > 0 and any bit in 0..=word_bits { low_drop(word, bit) >= depth }
}

proof fn drop_is_gradual(word: u64, from: Int) {
  require from >= 0
  claim every bit in from..=128 { low_drop(word, bit) <= low_drop(word, from) + bit - from }
}

proof fn run_of_bits(word: u64, from: Int, to: Int, is_one: Bool) {
  require 0 <= from <= to, every bit in from..to { has_bit(word, bit) == is_one }
  claim low_ones(word, to) == low_ones(word, from) + if is_one { to - from } else { 0 }
  decreases to - from

  if from < to { run_of_bits(word, from, to - 1, is_one) }
}

proof fn passes_two_runs(word: u64, from: Int, zeros: Int, ones: Int) {
  require 0 <= from, 0 <= zeros, from + zeros < 64
  require zeros == (word >> from).trailing_zeros(),
    ones == (~word >> (from + zeros)).trailing_zeros()
  claim every bit in from..=min(from + zeros + ones, 64) {
    low_drop(word, bit) <= low_drop(word, from) + zeros
  }

  claim if from + zeros + ones <= 64 {
    low_drop(word, from + zeros + ones) == low_drop(word, from) + zeros - ones
  }

  drop_is_gradual(word, from)
  run_of_bits(word, from, from + zeros, false)
  prove every bit in from + zeros..=min(from + zeros + ones, 64) {
    low_drop(word, bit) == low_drop(word, from) + zeros - (bit - from - zeros)
  }
}

spec fn has_counts_of(word: u64, size: Int, bytes: [u8], at: Int) -> Bool {
  ones_before(bytes, at + size) == ones_before(bytes, at) + low_ones(word, size)
    and folders_before(bytes, at + size)
      == folders_before(bytes, at) + low_ones(word & ~(word >> 1), size)
}

// Bits that don't reach the siblings' end before the last of them can be passed in one step.
proof fn word_is_passed(
  bytes: [u8],
  start: Int,
  siblings: Int,
  end: Int,
  at: Int,
  word: u64,
  size: Int,
) {
  require is_end_of(bytes, start, siblings, end), start <= at < end, is_word_at(word, bytes, at)
  require 0 < size <= word_bits
  require every bit in 0..size {
    drop_before(bytes, at) + low_drop(word, bit) < drop_before(bytes, end)
  }

  claim at + size <= end and has_counts_of(word, size, bytes, at)

  word_has_ones(word, bytes, at, min(size, end - at))
}
