// Makes child counts into one whole tree, by dropping what's after its end or adding files.
fn whole_tree(counts: [u32]) -> List<u32> {
  var tree = List<u32>(), left = 1
  while left > 0 {
    count = counts.get(tree.size) else 0
    tree.push(count)
    left += Int(count) - 1
  }

  tree
}

fn plain_position(tree: [u32], item: Int) -> Position {
  ones = tree[..item].sum(count => Int(count))
  files = if item == 0 { 0 } else { tree[1..item].count(count => count == 0) }
  Position { bit: ones + item, ones, files }
}

fn expect_every_step(tree: [u32]) {
  bits = encode(tree)
  shape = Shape.open(bits)
  expect shape.end == plain_position(tree, tree.size)
  for item, count in tree {
    start = plain_position(tree, item)
    expect shape.has_children(start) == (count > 0)
    if count > 0 {
      expect shape.enter(start) == (Int(count), plain_position(tree, item + 1))
    }

    if item > 0 {
      expect shape.skip(start) == plain_position(tree, item + whole_tree(tree[item..]).size)
    }
  }
}

type SmallCount = u32 where it <= 4

test "the format, worked by hand" {
  // The root has a folder of one file, and then a file.
  expect encode([2, 1, 0, 0]) == [0b0_0_01_011]
  expect encode([0]) == [0]
}

test "steps match a plain version" (counts: List<SmallCount>) {
  expect_every_step(whole_tree(counts.map(count => u32(count))))
}

test "runs of ones and zeros that are longer than a load" {
  count = u32(each(31, 32, 33, 55, 56, 57, 64, 112, 113))
  expect_every_step(whole_tree([count]))
  expect_every_step(whole_tree([3, 0, count, 0, 1, count]))
}

test "bits that aren't one whole tree are refused" {
  expect Shape.open([]) fails :bad_shape
  expect Shape.open([0xff]) fails :bad_shape
  expect Shape.open([0b0000_1111]) fails :bad_shape
  expect Shape.open([0b01, 0]) fails :bad_shape
}
