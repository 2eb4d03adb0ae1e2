import ./plain_format

fn expect_every_total(numbers: [Int]) {
  bytes = encode(numbers).into_bytes()
  expect bytes == plain_format.encode_totals(numbers)
  in_jobs = encode_from(numbers.size, 1, (start, end) => copy numbers[start..end])
  expect in_jobs.into_bytes() == bytes
  var totals = Totals.open(Region.of(bytes), numbers.size)
  var sum = 0
  expect totals.sum_of_first(0) == 0
  for index, number in numbers {
    sum += number
    expect totals.sum_of_first(index + 1) == sum
  }
}

test "running totals are encoded as worked out by hand" {
  // The totals are 5, 6 and 15, and the width is 2. Their low bits are 1, 2 and 3, and their high
  // bits rise by 1, 0 and 2.
  var expected = List<u8>()
  for word in [0, 0, 15, 12] { expected.put_le_i64(word) }
  expect encode([5, 1, 9]).into_bytes() == expected + [0b10_11_10_01, 0b100_1]
}

test "every running total reads back" (numbers: List<u32>, shift: u8) {
  expect_every_total(numbers.map(number => Int(number) << (shift % 20)))
}

test "totals of every width read back at the edges of a block" {
  count = each(0, 1, 127, 128, 129, 256, 300)
  for width in 0..=54 {
    expect_every_total(List.filled_by(count, i => ((1 << width) - 1) / (1 + i % 3)))
  }
}

test "one huge number among zeros reads back" {
  count = each(1, 2, 128, 129)
  for at in [0, count / 2, count - 1] {
    expect_every_total(List.filled_by(count, i => if i == at { Int.max_value() } else { 0 }))
  }
}

test "every number above the floor is visited" (peaks: List<(u16, u32)>, floor: u32, start: u8) {
  var numbers = List.filled_by(700, i => i % 5)
  for (at, peak) in peaks {
    numbers[at % 700] = if at % 2 == 0 { Int(peak) } else { Int(floor) + at % 3 }
  }

  bytes = encode(numbers).into_bytes()
  var totals = Totals.open(Region.of(bytes), numbers.size), visited = List<(Int, Int)>()
  totals.each_above(start, 690, (index, number) => {
    visited.push((index, number))
    floor
  })

  expect visited == List
    .filled_by(690, i => (i, numbers[i]))
    .filter(((i, number)) => i == start or (i > start and number > floor))
}

test "a missing directory or missing bits are refused" {
  bytes = encode([5, 1, 9]).into_bytes()
  expect Totals.open(Region.of(bytes[..31]), 3) fails :bad_totals
  var cut = Totals.open(Region.of(bytes[..33]), 3)
  expect cut.sum_of_first(1) fails :bad_totals
}
