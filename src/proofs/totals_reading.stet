// Why the reader gets back the numbers that totals_format.stet encodes.
part of totals

spec fn block_count(numbers: [Int]) -> Int { numbers.size.ceil_div(block_size) }

spec fn are_parts_of(directory: Region, blocks: Region, numbers: [Int]) -> Bool {
  can_encode(numbers)
    and directory.is_in_memory()
    and blocks.is_in_memory()
    and are_parts(directory.bytes(), blocks.bytes(), numbers)
}

spec fn are_parts(directory: [u8], blocks: [u8], numbers: [Int]) -> Bool {
  all_bits(directory) == directory_bits(numbers, block_count(numbers) + 1)
    and bits_of_blocks(numbers, block_count(numbers)).is_prefix_of(all_bits(blocks))
}

spec fn has_parts(bytes: [u8], numbers: [Int]) -> Bool {
  size = (block_count(numbers) + 1) * entry_bytes
  size <= bytes.size and are_parts(bytes[..size], bytes[size..], numbers) and has_le64(bytes, 0, 0)
}

proof fn encoding_has_parts(bytes: [u8], numbers: [Int]) {
  require is_encoding(bytes, numbers)
  claim has_parts(bytes, numbers)

  size = (block_count(numbers) + 1) * entry_bytes
  bits.bits_of_slice(bytes, 0, size)
  bits.bits_of_slice(bytes, size, bytes.size)
  entry_is_in_place(numbers, block_count(numbers) + 1, 0)
  bits.field_is_word(bytes, 0, bytes[..8].load_le64(0), 0)
}

proof fn entry_is_in_place(numbers: [Int], entries: Int, index: Int) {
  require 0 <= index < entries
  claim directory_bits(numbers, entries)[128 * index..128 * index + 64]
    == field(u64.wrap(total_of(numbers, index * block_size)), 64)
  claim directory_bits(numbers, entries)[128 * index + 64..128 * index + 128]
    == field(u64.wrap(bits_of_blocks(numbers, index).size), 64)
  decreases entries

  if index < entries - 1 { entry_is_in_place(numbers, entries - 1, index) }
}

proof fn earlier_blocks_come_first(numbers: [Int], some_blocks: Int, blocks: Int) {
  require some_blocks <= blocks
  claim bits_of_blocks(numbers, some_blocks).is_prefix_of(bits_of_blocks(numbers, blocks))
  decreases blocks - some_blocks

  if some_blocks < blocks { earlier_blocks_come_first(numbers, some_blocks, blocks - 1) }
}

spec fn are_words_at(bytes: [u8], at: Int, first: u64, second: u64) -> Bool {
  has_le64(bytes, at, first) and has_le64(bytes, at + 8, second)
}

spec fn is_entry(total: u64, bit: u64, numbers: [Int], index: Int) -> Bool {
  total == total_of(numbers, index * block_size) and bit == bits_of_blocks(numbers, index).size
}

proof fn entry_reads_back(
  directory: Region,
  blocks: Region,
  numbers: [Int],
  index: Int,
  total: u64,
  bit: u64,
) {
  require are_parts_of(directory, blocks, numbers), 0 <= index <= block_count(numbers)
  require are_words_at(directory.bytes(), index * entry_bytes, total, bit)
  claim is_entry(total, bit, numbers, index) and bit <= 8 * blocks.size

  entry_is_in_place(numbers, block_count(numbers) + 1, index)
  earlier_blocks_come_first(numbers, index, block_count(numbers))
  bits.field_is_word(
    directory.bytes(),
    index * entry_bytes,
    total,
    u64.wrap(total_of(numbers, index * block_size)),
  )
  bits.field_is_word(
    directory.bytes(),
    index * entry_bytes + 8,
    bit,
    u64.wrap(bits_of_blocks(numbers, index).size),
  )
}

spec fn describes(block: Block, numbers: [Int], index: Int) -> Bool {
  0 <= index * block_size < numbers.size
    and block.count == block_of(numbers, index).size
    and block.before == total_of(numbers, index * block_size)
    and block.span == block_of(numbers, index).sum()
    and block.start_bit == bits_of_blocks(numbers, index).size
    and block.end_bit == bits_of_blocks(numbers, index + 1).size
}

spec fn has_totals(sums: [Total; block_size + 1], numbers: [Int], block: Int) -> Bool {
  every k in 0..=block_size {
    if block * block_size + k <= numbers.size {
      sums[k] == total_of(numbers, block * block_size + k)
    }
  }
}

// The bytes have the block's bits, from its place in the first one, and those encode the offsets.
spec fn holds_block(bytes: [u8], block: Block, offsets: [u64]) -> Bool {
  offsets.size == block.count
    and is_rising(offsets)
    and offsets[block.count - 1] == block.span
    and block.end_bit - block.start_bit == block_bits(offsets).size
    and every bit, is_one in block_bits(offsets) {
      is_set(bytes, block.start_bit % 8 + bit) == is_one
    }
}

spec fn has_offsets(
  sums: [Total; block_size + 1],
  block: Block,
  offsets: [u64],
  count: Int,
) -> Bool {
  sums[0] == block.before
    and count <= min(offsets.size, block_size)
    and every k in 1..=count { sums[k] == block.before + offsets[k - 1] }
}

proof fn block_can_be_encoded(numbers: [Int], index: Int) {
  require can_encode(numbers), index >= 0
  claim can_encode(block_of(numbers, index))
}

proof fn block_reads_back(
  directory: Region,
  blocks: Region,
  numbers: [Int],
  index: Int,
  block: Block,
  bytes: [u8],
) {
  require are_parts_of(directory, blocks, numbers), describes(block, numbers, index)
  require block.start_bit / 8 <= block.end_bit.ceil_div(8) <= blocks.size
  require blocks.bytes()[block.start_bit / 8..block.end_bit.ceil_div(8)].is_prefix_of(bytes)
  claim holds_block(bytes, block, sums_of(block_of(numbers, index)))

  block_can_be_encoded(numbers, index)
  sums_rise(block_of(numbers, index))
  earlier_blocks_come_first(numbers, index + 1, block_count(numbers))
  own = block_bits(sums_of(block_of(numbers, index)))
  prove bits_of_blocks(numbers, index + 1) == bits_of_blocks(numbers, index) + own
  prove every bit, is_one in own { is_set(bytes, block.start_bit % 8 + bit) == is_one } by {
    prove bits_of_blocks(numbers, index + 1)[block.start_bit + bit] == is_one
    prove all_bits(blocks.bytes())[block.start_bit + bit] == is_one
    prove bytes[(block.start_bit % 8 + bit) / 8] == blocks.bytes()[(block.start_bit + bit) / 8]
  }
}

proof fn sums_make_totals(numbers: [Int], index: Int, block: Block, sums: [Total; block_size + 1]) {
  require can_encode(numbers), describes(block, numbers, index)
  require has_offsets(sums, block, sums_of(block_of(numbers, index)), block.count)
  claim has_totals(sums, numbers, index)

  sums_rise(block_of(numbers, index))
}

spec fn has_no_ones(bytes: [u8], start: Int, from: Int, to: Int) -> Bool {
  every bit in start + from..start + to { not is_set(bytes, bit) }
}

spec fn is_next_one(bytes: [u8], start: Int, from: Int, found: Int) -> Bool {
  from <= found and is_set(bytes, start + found) and has_no_ones(bytes, start, from, found)
}

spec fn Ones.has_word(self, bytes: [u8], start: Int) -> Bool {
  0 <= @next <= @word_start + word_bits and every k in 0..64 {
    has_bit(@word, k)
      == (k < word_bits and @word_start + k >= @next and is_set(bytes, start + @word_start + k))
  }
}

spec fn Ones.is_in(self, bytes: [u8], start: Int) -> Bool {
  @word_start <= @next and @has_word(bytes, start)
}

proof fn lowest_one(word: u64) {
  require word != 0
  claim has_bit(word, word.trailing_zeros())
  claim every k in 0..word.trailing_zeros() { not has_bit(word, k) }
  claim every k in 0..64 {
    has_bit(word & (word -% 1), k) == (k > word.trailing_zeros() and has_bit(word, k))
  }
}

proof fn low_bits_are_in_place(sums: [u64], width: Width, count: Int, index: Int) {
  require 0 <= count <= sums.size
  claim low_bits(sums, width, count).size == count * width
  claim if 0 <= index < count {
    0 <= index * width
      and index * width + width <= count * width
      and low_bits(sums, width, count)[index * width..index * width + width]
        == field(sums[index], width)
  }

  decreases count

  if count > 0 { low_bits_are_in_place(sums, width, count - 1, index) }
}

proof fn mark_is_next(bytes: [u8], block: Block, offsets: [u64], index: Int) {
  require holds_block(bytes, block, offsets), 0 <= index < block.count

  spec width = width_for(u64(block.span), block.count)
  spec start = block.start_bit % 8 + block.count * width
  claim is_next_one(
    bytes,
    start,
    mark_of(offsets, width, index - 1) + 1,
    mark_of(offsets, width, index),
  )
  claim mark_of(offsets, width, index) < block.end_bit - block.start_bit - block.count * width

  low_bits_are_in_place(offsets, width, block.count, 0)
  marks_rise(offsets, width)
  prove every bit in start..=start + mark_of(offsets, width, index) {
    is_set(bytes, bit) == is_mark(offsets, width, block.count, bit - start)
  } by {
    prove block_bits(offsets)[bit - block.start_bit % 8] == high_bits(offsets, width)[bit - start]
  }
}

proof fn low_bits_read_back(bytes: [u8], block: Block, offsets: [u64], index: Int, low: u64) {
  require holds_block(bytes, block, offsets), 0 <= index < block.count

  spec width = width_for(u64(block.span), block.count)

  require every k in 0..64 {
    has_bit(low, k) == (k < width and is_set(bytes, block.start_bit % 8 + index * width + k))
  }

  claim ((offsets[index] >> width) <<% width) | low == offsets[index]

  low_bits_are_in_place(offsets, width, block.count, index)
  prove every k in 0..width { has_bit(low, k) == has_bit(offsets[index], k) }
}

// The whole round trip, which shows that the encoder's claim is the one that the reader needs.
pub fn sum_after_round_trip(numbers: [Int], count: Size) -> Int {
  require count <= numbers.size
  claim if can_encode(numbers) { succeeds and result == numbers[..count].sum() }

  bytes = encode(numbers).into_bytes()
  prove if can_encode(numbers) { is_encoding(bytes, numbers) }
  var totals = Totals.open(Region.of(bytes), numbers.size)
  totals.sum_of_first(count)
}
