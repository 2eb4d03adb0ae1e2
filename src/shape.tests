import random

fn encode(child_counts: [u32]) -> List<u8> {
  var writer = Writer.new()
  for run in child_counts.chunks_by(count => count == 0) {
    if run[0] == 0 { writer.add_files(u32(run.size)) }
    for count in run {
      if count > 0 { writer.add_folder(count) }
    }
  }

  writer.finish().into_bytes()
}

// Makes child counts into one whole tree, by dropping what's after its end or adding files.
fn whole_tree(counts: [u32]) -> List<u32> {
  var tree = List<u32>(), left = 1
  while left > 0 {
    count = counts.get(tree.size) else 0
    tree.push(count)
    left += Int(count) - 1
  }

  tree
}

fn plain_position(tree: [u32], item: Int) -> Position {
  ones = tree[..item].sum(count => Int(count))
  files = if item == 0 { 0 } else { tree[1..item].count(count => count == 0) }
  Position { bit: ones + item, ones, files }
}

fn expect_every_step(tree: [u32]) {
  bits = encode(tree)
  var shape = Shape.open(Region.of(bits))
  expect shape.end == plain_position(tree, tree.size)
  for item, count in tree {
    start = plain_position(tree, item)
    expect shape.has_children(start) == (count > 0)
    if count > 0 {
      expect shape.enter(start) == (Int(count), plain_position(tree, item + 1))
    }

    if item > 0 {
      expect shape.skip(start, 1) == plain_position(tree, item + whole_tree(tree[item..]).size)
    }
  }
}

type SmallCount = u32 where it <= 4

test "a shape is encoded as worked out by hand" {
  // The root has a folder of one file, and then a file.
  expect encode([2, 1, 0, 0]) == [0b0_0_01_011]
  expect encode([0]) == [0]
}

test "steps through a shape match a plain version" (counts: List<SmallCount>) {
  expect_every_step(whole_tree(counts.map(count => u32(count))))
}

test "steps are right across runs of ones and zeros that are longer than a load" {
  count = u32(each(31, 32, 33, 55, 56, 57, 64, 112, 113))
  expect_every_step(whole_tree([count]))
  expect_every_step(whole_tree([3, 0, count, 0, 1, count]))
}

// The position before each item, and after the last.
fn plain_positions(tree: [u32]) -> List<Position> {
  var positions: List<Position> = [Position {}]
  for index, count in tree {
    at = positions[index]
    positions.push(Position {
      bit: at.bit + count + 1,
      ones: at.ones + count,
      files: at.files + Int(count == 0),
    })
  }

  positions
}

// Adds the child counts of a tree of this many items.
fn add_any_tree(edit tree: List<u32>, items: Int, edit rng: random.Rng) {
  root = tree.size
  tree.push(0)
  while tree.size < root + items {
    tree[root] += 1
    add_any_tree(
      edit tree,
      if rng.below(4) == 0 { 1 + rng.below(root + items - tree.size) } else { 1 },
      edit rng,
    )
  }
}

test "skipping across blocks matches a plain version" (seed: u32) {
  var tree = List<u32>(), rng = random.new(seed)
  add_any_tree(edit tree, 3 * block_bits + rng.below(3), edit rng)
  (bits, positions) = (encode(tree), plain_positions(tree))
  var shape = Shape.open(Region.of(bits))
  expect shape.end == positions[tree.size]
  for item in 1..40 {
    expect shape.skip(positions[item], 1) == positions[item + whole_tree(tree[item..]).size]
  }
}

test "skipping is right in a tree that's summarized by several jobs" {
  count = blocks_per_job * block_bits / 2 + each(-3, -2, 100)
  bits = encode(whole_tree([2, u32(count)]))
  var shape = Shape.open(Region.of(bits))
  (_, folder) = shape.enter(Position {})
  expect shape.skip(folder, 1) == Position { bit: 2 * count + 4, ones: count + 2, files: count }
  expect shape.leading_files(folder, 2) == 0
  expect shape.leading_files(shape.enter(folder).1, count) == count
}

test "a summary matches one that's made a bit at a time" (pattern: List<u8>) {
  block = List.filled_by(block_bytes + 1, at => pattern.get(at % max(pattern.size, 1)) else 0)
  var ones = 0, folders = 0, deepest = 0
  for bit in 0..block_bits {
    two_bits = low_bits.peek_at(block, bit) & 3
    ones += Int(two_bits & 1)
    folders += Int(two_bits == 1)
    deepest = max(deepest, bit + 1 - 2 * ones)
  }

  expect summarize_block(block)
    == Summary { ones: i16(ones), files: i16(block_bits - ones - folders), fall: i16(deepest) }
}

test "the tables of nibbles agree with their bits" {
  for nibble in 0..16 {
    expect Int(nibble_falls[nibble]) == byte_fall(u8(0xf0 | nibble))
    expect nibble_ones[nibble] == nibble.count_ones()
      and nibble_drops[nibble] == 4 - 2 * nibble.count_ones()
  }
}

test "bits that aren't one whole tree are refused" {
  expect Shape.open(Region.of([])) fails :bad_shape
  expect Shape.open(Region.of([0xff])) fails :bad_shape
  expect Shape.open(Region.of([0b0000_1111])) fails :bad_shape
  expect Shape.open(Region.of([0b01, 0])) fails :bad_shape
}
