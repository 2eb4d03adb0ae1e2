// Why the encoder writes what totals_format.stet defines.
part of totals

spec fn is_rising(sums: [u64]) -> Bool {
  every j in 0..sums.size {
    every i in 0..j { sums[i] <= sums[j] }
  }
}

proof fn marks_rise(sums: [u64], width: Width) {
  require is_rising(sums)
  claim every j in 0..sums.size {
    every i in 0..j { mark_of(sums, width, i) < mark_of(sums, width, j) }
  }
}

proof fn shift_keeps_order(a: u64, b: u64, width: Width) {
  claim if a <= b { a >> width <= b >> width }
}

proof fn sums_rise(block: [Int]) {
  require can_encode(block)
  claim every i in 0..block.size { sums_of(block)[i] == total_of(block, i + 1) }

  claim every j in 0..block.size {
    every i in 0..j { sums_of(block)[i] <= sums_of(block)[j] }
  }
}

// These are the span and the first bit of each of the first blocks.
spec fn lists_blocks(blocks: [(Int, Int)], numbers: [Int]) -> Bool {
  every index, block in blocks {
    block.0 == block_of(numbers, index).sum() and block.1 == bits_of_blocks(numbers, index).size
  }
}

spec fn is_encoded(encoded: Encoded) -> Bool {
  numbers = encoded.numbers
  encoded.blocks.size == numbers.size.ceil_div(block_size)
    and lists_blocks(encoded.blocks, numbers)
    and encoded.bits.list() == bits_of_blocks(numbers, encoded.blocks.size)
}

proof fn mask_keeps_field(value: u64, width: Width) {
  claim (value & ((u64(1) <<% width) -% 1)) >> width == 0
  claim field(value & ((u64(1) <<% width) -% 1), width) == field(value, width)
}

proof fn no_higher_bits(word: u64, size: Int) {
  require 0 <= size < 64, every k in size..64 { not has_bit(word, k) }
  claim word >> size == 0
}

spec fn all_numbers(jobs: [Encoded]) -> [Int] { jobs.flat_map(job => job.numbers) }

spec fn blocks_in(jobs: [Encoded]) -> Int { all_numbers(jobs).size.ceil_div(block_size) }

// Only the last job may end inside a block.
spec fn can_be_joined(jobs: [Encoded]) -> Bool {
  every index, job in jobs {
    is_encoded(job) and (index == jobs.size - 1 or job.numbers.size % block_size == 0)
  }
}

spec fn are_cut_from(jobs: [Encoded], numbers: [Int], job_size: Int) -> Bool {
  job_size > 0 and jobs.size == numbers.size.ceil_div(job_size) and every index, job in jobs {
    is_encoded(job)
      and 0 <= index * job_size < numbers.size
      and job.numbers == numbers[index * job_size..min((index + 1) * job_size, numbers.size)]
  }
}

proof fn cuts_join_up(jobs: [Encoded], numbers: [Int], job_blocks: Int, count: Int) {
  require are_cut_from(jobs, numbers, job_blocks * block_size), 0 <= count <= jobs.size
  claim all_numbers(jobs[..count]) == numbers[..min(count * job_blocks * block_size, numbers.size)]
  claim every index in 0..min(count, jobs.size - 1) { jobs[index].numbers.size % block_size == 0 }
  decreases count

  if count > 0 { cuts_join_up(jobs, numbers, job_blocks, count - 1) }
}

// The directory has the entries of this many blocks, and `total` is for the next.
spec fn has_entries(directory: [u8], total: Int, numbers: [Int], blocks: Int) -> Bool {
  all_bits(directory) == directory_bits(numbers, blocks)
    and total == total_of(numbers, blocks * block_size)
}

proof fn job_is_in_place(jobs: [Encoded], index: Int) {
  require can_be_joined(jobs), 0 <= index < jobs.size

  spec (numbers, job, first) = (all_numbers(jobs), jobs[index], blocks_in(jobs[..index]))
  claim blocks_in(jobs[..index + 1]) == first + job.blocks.size
  claim bits_of_blocks(numbers, first + job.blocks.size)
    == bits_of_blocks(numbers, first) + job.bits.list()
  claim every block, entry in job.blocks {
    entry.0 == block_of(numbers, first + block).sum()
      and bits_of_blocks(numbers, first).size + entry.1
        == bits_of_blocks(numbers, first + block).size
  } by {
    same_blocks(all_numbers(jobs[..index]), job.numbers, all_numbers(jobs[index + 1..]), block)
  }

  whole_blocks(jobs, index)
  prove all_numbers(jobs[..index + 1]) == all_numbers(jobs[..index]) + job.numbers
  prove numbers == all_numbers(jobs[..index]) + job.numbers + all_numbers(jobs[index + 1..])
  same_blocks(
    all_numbers(jobs[..index]),
    job.numbers,
    all_numbers(jobs[index + 1..]),
    job.blocks.size,
  )
}

proof fn whole_blocks(jobs: [Encoded], count: Int) {
  require can_be_joined(jobs), 0 <= count < jobs.size
  claim all_numbers(jobs[..count]).size % block_size == 0
  decreases count

  if count > 0 { whole_blocks(jobs, count - 1) }
}

// Some numbers that start a block make the same blocks, whatever is before and after them.
proof fn same_blocks(before: [Int], numbers: [Int], after: [Int], count: Int) {
  require before.size % block_size == 0, after.size == 0 or numbers.size % block_size == 0
  require 0 <= count <= numbers.size.ceil_div(block_size)

  spec (whole, first) = (before + numbers + after, before.size / block_size)
  claim bits_of_blocks(whole, first + count)
    == bits_of_blocks(whole, first) + bits_of_blocks(numbers, count)
  claim if count * block_size < numbers.size {
    block_of(whole, first + count) == block_of(numbers, count)
  }

  decreases count

  if count > 0 { same_blocks(before, numbers, after, count - 1) }
}
