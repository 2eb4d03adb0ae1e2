import random

fn bound(own: [File], other: [File]) -> Int {
  scale = Scale.new(other.size, other.sum(file => file.bytes))
  var bounds = [0]
  most_shared(of(own, scale), of(other, scale), scale, edit bounds)
  bounds[0]
}

// The files' clues are their indexes.
fn files_of(sizes: [Int]) -> List<File> {
  List.filled_by(sizes.size, index => File { clue: u64(index), bytes: sizes[index] })
}

fn any_files(edit rng: random.Rng, size_bits: Int) -> List<File> {
  files_of(List.filled_by(1 + rng.below(63), _ => rng.below(1 << size_bits)))
}

fn shared(own: [File], other: [File]) -> Int {
  own.sum(file => min(file.bytes, other.first_where(same => same.clue == file.clue)?.bytes else 0))
}

test "two folders of any sizes never share more than their sketches say" (seed: u32) {
  var rng = random.new(seed)
  (own_bits, other_bits) = (rng.below(58), rng.below(58))
  (own, other) = (any_files(edit rng, own_bits), any_files(edit rng, other_bits))
  expect bound(own, other) >= shared(own, other)
}

test "small folders with a pile for each file share just what their sketches say" (seed: u32) {
  var rng = random.new(seed)
  other = any_files(edit rng, 25)
  own = any_files(edit rng, 25).first_items(other.size)
  expect bound(own, other) == shared(own, other)
}

test "the fullest folder of each scale is rounded up by less than a millionth" {
  (total, count) = (Int.max_value() >> each(0..=32), each(1, 7, 100))
  files = files_of(List.filled(count, total / count))
  expect 0 <= bound(files, files) - total / count * count <= total / 1_000_000
}

test "a folder may have more files than a sketch has piles" {
  files = files_of(List.filled(3 * most_piles, 5))
  expect bound(files, files) == 15 * most_piles
}
