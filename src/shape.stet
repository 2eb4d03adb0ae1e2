// Stores a tree's shape as unary child counts in depth-first order: for each item, a 1 bit for each
// of its children and then a 0 bit. The root comes first. Any other item with no children is a
// file.
//
// There's no index. Skipping a folder costs one step for each folder inside it, and counts all that
// the other parts of a survey are indexed by.
import cursor/low_bits
import ./damage { Damage }

const word_bits = 56  // How many bits are used from each load.

// A place between two items' bits.
pub data Position {
  bit: Int = 0,
  ones: Int = 0,   // The 1 bits before it. The item that starts here has the next ones as children.
  files: Int = 0,  // The files before it.
}

pub type Shape { bits: List<u8>, pub readonly end: Position }

pub fn encode(child_counts: [u32]) -> List<u8> {
  var writer = low_bits.Writer.new()
  for count in child_counts {
    for _ in 0..count / 32 { writer.put(-1, 32) }
    rest = Int(count % 32)
    writer.put((1 << rest) - 1, rest + 1)
  }

  writer.finish()
}

// Checks that the bits are one whole tree, so that no later step can leave them.
pub fn Shape.open(take bits: List<u8>) -> Shape {
  (child_count, first_child) = read_count(bits, Position {})
  end = skip_items(bits, first_child, child_count)
  if end.bit.ceil_div(8) != bits.size { fail Damage.bad_shape }
  Shape { bits, end }
}

// Whether the item that starts here has children.
pub fn Shape.has_children(self, item: Position) -> Bool {
  (@bits[item.bit / 8] >> (item.bit % 8)) & 1 == 1
}

// Returns how many children a folder has, and where the first of them starts.
pub fn Shape.enter(self, folder: Position) -> (Int, Position) { read_count(@bits, folder) }

// Returns the position after an item and all that's beneath it.
pub fn Shape.skip(self, item: Position) -> Position { skip_items(@bits, item, 1) }

inline fn read_count(bits: [u8], folder: Position) -> (Int, Position) {
  var count = 0
  loop {
    run = min((~low_bits.peek_at(bits, folder.bit + count)).trailing_zeros(), word_bits)
    count += run
    if run < word_bits { break }
  }

  (count, Position { ..folder, bit: folder.bit + count + 1, ones: folder.ones + count })
}

// Bits past the end read as files, so this ends even if the tree is cut short.
fn skip_items(bits: [u8], start: Position, count: Int) -> Position {
  var at = start, left = count
  while left > 0 {
    zeros = low_bits.peek_at(bits, at.bit).trailing_zeros()
    if zeros > 0 {
      files = min(min(zeros, word_bits), left)
      at.bit += files
      at.files += files
      left -= files
    } else {
      (child_count, first_child) = read_count(bits, at)
      at = first_child
      left += child_count - 1
    }
  }

  at
}
