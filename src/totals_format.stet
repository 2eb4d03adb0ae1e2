// The format of totals.stet, bit by bit. Its encoder and its reader are both proved against this.
part of totals

// None is negative, and their sum fits in an Int.
pub spec fn can_encode(numbers: [Int]) -> Bool {
  (every number in numbers { number >= 0 }) and numbers.sum() <= Int.max_value()
}

pub spec fn encoding(numbers: [Int]) -> [Bool] {
  blocks = numbers.size.ceil_div(block_size)
  directory_bits(numbers, blocks + 1) + bits_of_blocks(numbers, blocks)
}

// The sum of the first `count` numbers.
pub spec fn total_of(numbers: [Int], count: Int) -> Int {
  numbers[..count.clamp(0, numbers.size)].sum()
}

spec fn directory_bits(numbers: [Int], entries: Int) -> [Bool] {
  claim result.size == 128 * max(entries, 0)

  if entries <= 0 { return [] }
  directory_bits(numbers, entries - 1)
    + field(u64.wrap(total_of(numbers, (entries - 1) * block_size)), 64)
    + field(u64.wrap(bits_of_blocks(numbers, entries - 1).size), 64)
}

spec fn bits_of_blocks(numbers: [Int], blocks: Int) -> [Bool] {
  if blocks <= 0 { return [] }
  bits_of_blocks(numbers, blocks - 1) + block_bits(sums_of(block_of(numbers, blocks - 1)))
}

spec fn block_of(numbers: [Int], block: Int) -> [Int] {
  start = (block * block_size).clamp(0, numbers.size)
  numbers[start..min(start + block_size, numbers.size)]
}

// A block's totals, less the total before it.
spec fn sums_of(block: [Int]) -> [u64] {
  range_list(0, block.size).map(index => u64.wrap(total_of(block, index + 1)))
}

spec fn block_bits(sums: [u64]) -> [Bool] {
  span = sums.last() else return []
  width = width_for(span, sums.size)
  low_bits(sums, width, sums.size) + high_bits(sums, width)
}

spec fn width_for(span: u64, count: Int) -> Width {
  (u64.wrap(Int(span) / max(count, 1)).bit_width() - 1).clamp(0, word_bits)
}

spec fn low_bits(sums: [u64], width: Width, count: Int) -> [Bool] {
  if not 0 < count <= sums.size { return [] }
  low_bits(sums, width, count - 1) + field(sums[count - 1], width)
}

spec fn high_bits(sums: [u64], width: Width) -> [Bool] {
  range_list(0, mark_of(sums, width, sums.size - 1) + 1)
    .map(bit => is_mark(sums, width, sums.size, bit))
}

// Where a total's 1 is among the high bits: after a 0 for each step up, and the earlier totals' 1s.
spec fn mark_of(sums: [u64], width: Width, index: Int) -> Int {
  if 0 <= index < sums.size { Int(sums[index] >> width) + index } else { -1 }
}

// Whether one of the first `count` totals has its 1 at this bit.
spec fn is_mark(sums: [u64], width: Width, count: Int, bit: Int) -> Bool {
  any index in 0..count { mark_of(sums, width, index) == bit }
}
