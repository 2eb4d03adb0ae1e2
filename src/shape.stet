// Stores a tree's shape as unary child counts in depth-first order: for each item, a 1 bit for each
// of its children and then a 0 bit. The root comes first. Any other item with no children is a
// file.
//
// No index is stored. One is made as the bits are opened, with a summary of each block, so that
// skipping a folder only reads the blocks at its two ends.
part proofs/shape_counts, proofs/shape_trees

import cores
import io
import cursor/low_bits
import ./bits { Bits, is_set }
import ./damage { Damage }
import ./model { Node, file_sizes_of, shape_of }
import ./region { Region, Window }

const word_bits = 56  // How many bits are used from each load.
const block_bytes = 256
const block_bits = 8 * block_bytes
const blocks_per_job = 256

// A place between two items' bits.
pub data Position {
  bit: Int = 0,
  ones: Int = 0,   // The 1 bits before it. The item that starts here has the next ones as children.
  files: Int = 0,  // The files before it.
}

// What a block's bits add to a position, and their `fall`.
data Summary { ones: i16, files: i16, fall: i16 }

pub type Shape { bits: Window, blocks: Frozen<List<Summary>>, pub readonly end: Position }
  // The index agrees with the bits.
  claim if @bits.region.is_in_memory() {
    every index, block in @blocks { summarizes(block, @bits.region.bytes(), index * block_bits) }
  }

// Takes the items in depth-first order.
pub type Writer { out: low_bits.Writer }

pub fn Writer.new() -> Writer { Writer { out: low_bits.Writer.new() } }

pub inline fn Writer.add_folder(edit self, child_count: u32) {
  for _ in 0..child_count / 32 { @out.put(-1, 32) }
  rest = Int(child_count % 32)
  @out.put((1 << rest) - 1, rest + 1)
}

pub inline fn Writer.add_files(edit self, count: u32) {
  for _ in 0..count / 32 { @out.put(0, 32) }
  @out.put(0, count % 32)
}

pub fn Writer.finish(take self) -> Bits { Bits.written_by(take @out) }

// The bytes have the shape of these siblings at this bit.
pub spec fn has_shape(bytes: [u8], start: Int, nodes: [Node]) -> Bool {
  end = start + shape_of(nodes).size
  0 <= start
    and end <= 8 * bytes.size
    and every bit in start..end { is_set(bytes, bit) == shape_of(nodes)[bit - start] }
}

pub spec fn Shape.has(self, start: Position, nodes: [Node]) -> Bool {
  @is_in_memory() and has_shape(@bytes(), start.bit, nodes)
}

// It's just past these siblings, which begin at `start`.
pub spec fn Position.is_after(self, start: Position, nodes: [Node]) -> Bool {
  @bit == start.bit + shape_of(nodes).size and @files == start.files + file_sizes_of(nodes).size
}

pub spec fn is_shape_of(bytes: [u8], root: Node) -> Bool {
  root.is_folder() and has_shape(bytes, 0, [root]) and bytes.size == root.shape().size.ceil_div(8)
}

// Checks that the bits are one whole tree, so that no later step can leave them.
pub fn Shape.open(bits: Region) -> Shape {
  claim every root: Node {
    if bits.is_in_memory() and is_shape_of(bits.bytes(), root) {
      fails io.Error
        or (succeeds
          and result.has(Position {}, [root])
          and result.end.is_after(Position {}, [root]))
    }
  }

  var shape = Shape { bits: Window.new(bits), blocks: Frozen.of(index_of(bits)), end: Position {} }

  (child_count, first_child) = shape.enter(Position {})

  end = shape.skip(first_child, child_count)

  shape.end = end
  if shape.end.bit.ceil_div(8) != bits.size { fail Damage.bad_shape }
  shape
}

fn index_of(bits: Region) -> List<Summary> {
  claim if succeeds and bits.is_in_memory() { summarize_from(result, bits.bytes(), 0) }

  count = bits.size.ceil_div(block_bytes)
  firsts = List.filled_by(count.ceil_div(blocks_per_job), job => job * blocks_per_job)
  jobs = cores.map(firsts, first => summarize(bits, first, min(blocks_per_job, count - first)))
  prove every job, summaries in jobs {
    summaries.size == min(blocks_per_job, count - job * blocks_per_job)
  }

  prove if bits.is_in_memory() {
    every job, summaries in jobs {
      summarize_from(summaries, bits.bytes(), job * blocks_per_job)
    }
  }

  var blocks = List<Summary>()
  blocks.reserve_exact(count)
  for job, summaries in jobs {
    invariant blocks.size == min(job * blocks_per_job, count)

    blocks.extend(summaries)
  }

  blocks
}

simd fn summarize(bits: Region, first_block: Size, count: Size) -> List<Summary> {
  claim if succeeds { result.size == count }
  claim if bits.is_in_memory() {
    succeeds and summarize_from(result, bits.bytes(), first_block)
  }

  var bytes = List.filled(count * block_bytes + 1, u8(0)), summaries = List<Summary>()
  size = min(bytes.size, bits.size - first_block * block_bytes)
  bits.read_into(first_block * block_bytes, edit bytes[..size])
  for index in 0..count {
    invariant summaries.size == index

    block = bytes[index * block_bytes..][..block_bytes + 1]
    summary = summarize_block(block)
    proof if bits.is_in_memory() {
      summary_carries_over(summary, block, bits.bytes(), first_block + index)
    }

    summaries.push(summary)
  }

  summaries
}

// For each of some runs of bits: its fall, and its count of 0s less its count of 1s.
data Runs<n> { falls: [i8; n], drops: [i8; n] }

// The block comes with the byte after it. No run here is longer than 64 bits, so nothing wraps.
inline fn summarize_block(block: [u8]) -> Summary {
  require block.size == block_bytes + 1
  claim summarizes(result, block, 0)

  var bytes = Runs<block_bytes> { falls: [0; block_bytes], drops: [0; block_bytes] }
  var folders = u16(0)
  for at in 0..block_bytes {
    (low, high) = (block[at] & 15, block[at] >> 4)
    proof nibbles_make_run(block, at)
    bytes.falls[at] = max(nibble_falls[low], nibble_drops[low] +% nibble_falls[high])
    bytes.drops[at] = nibble_drops[low] +% nibble_drops[high]
  }

  for at in 0..block_bytes {
    invariant folders == folders_before(block, 8 * at)

    last_ones = block[at] & ~((block[at] >> 1) | (block[at + 1] <<% 7))
    proof nibbles_count_folders(block, at, last_ones)
    folders = folders +% u16(nibble_ones[last_ones & 15] +% nibble_ones[last_ones >> 4])
  }

  pairs = join_pairs<block_bytes, 128>(bytes)
  proof pairs_make_runs(block, 8, bytes.falls, bytes.drops, pairs.falls, pairs.drops)
  fours = join_pairs<128, 64>(pairs)
  proof pairs_make_runs(block, 16, pairs.falls, pairs.drops, fours.falls, fours.drops)
  words = join_pairs<64, 32>(fours)
  var deepest = 0, drop = 0
  for at in 0..32 {
    invariant drop == drop_before(block, 64 * at) and 0 <= deepest <= 64 * at
    invariant every bit in 0..=64 * at { drop_before(block, bit) <= deepest }

    deepest = max(deepest, drop + words.falls[at])
    drop += words.drops[at]
  }

  ones = (block_bits - drop) / 2
  Summary { ones: i16(ones), files: i16(block_bits - ones - folders), fall: i16(deepest) }
}

const nibble_falls: [i8; 16] = [4, 2, 2, 0, 2, 0, 1, 0, 3, 1, 1, 0, 2, 0, 1, 0]
const nibble_drops: [i8; 16] = [4, 2, 2, 0, 2, 0, 0, -2, 2, 0, 0, -2, 0, -2, -2, -4]
const nibble_ones: [u8; 16] = [0, 1, 1, 2, 1, 2, 2, 3, 1, 2, 2, 3, 2, 3, 3, 4]

inline fn join_pairs<n, half>(runs: Runs<n>) -> Runs<half> {
  claim are_joined(runs.falls, runs.drops, result.falls, result.drops)

  var joined = Runs<half> { falls: [0; half], drops: [0; half] }
  for at in 0..half {
    joined.falls[at] = max(runs.falls[2 * at], runs.drops[2 * at] +% runs.falls[2 * at + 1])
    joined.drops[at] = runs.drops[2 * at] +% runs.drops[2 * at + 1]
  }

  joined
}

// Moves past the first `size` bits of a word. Each 0 is a file unless it ends a folder's count, and
// that's taken off at the 1 before it, so `files` is only right once an item has ended.
inline fn Position.after(self, word: u64, size: Int) -> Position {
  claim result.bit == @bit + size and result.ones == @ones + low_ones(word, size)
  claim result.files == @files + size - low_ones(word, size) - low_ones(word & ~(word >> 1), size)

  proof counts_low_ones(word, size)
  proof counts_low_ones(word & ~(word >> 1), size)
  passed = word & ((u64(1) << size) - 1)
  (ones, folders) = (passed.count_ones(), (passed & ~(word >> 1)).count_ones())
  Position { bit: @bit + size, ones: @ones + ones, files: @files + size - ones - folders }
}

// Each 1 adds an item to those that are still to come, and each 0 ends one. A run of bits' fall is
// the most by which their number drops, at any point in it.
inline fn fall(word: u64) -> Int {
  claim every bit in 0..=word_bits { low_drop(word, bit) <= result }
  claim any bit in 0..=word_bits { low_drop(word, bit) == result }

  var most = 0
  for index in reverse 0..word_bits / 8 {
    invariant every bit in 8 * index..=word_bits {
      low_drop(word, bit) <= low_drop(word, 8 * index) + most
    }

    invariant any bit in 8 * index..=word_bits {
      low_drop(word, bit) == low_drop(word, 8 * index) + most
    }

    byte = u8.wrap(word >> (8 * index))
    proof byte_falls_in_word(word, index, byte)
    most = max(Int(byte_falls[byte]), most + 8 - 2 * byte.count_ones())
  }

  most
}

const byte_falls: List<u8> = List.filled_by(256, byte => byte_fall(u8(byte)))

fn byte_fall(byte: u8) -> u8 {
  var most = 0
  for bit in reverse 0..8 {
    most = if (byte >> bit) & 1 == 0 { most + 1 } else { max(most - 1, 0) }
  }

  u8(most)
}

// Returns at least `word_bits` + 1 bits. Any that are past the end may be anything.
inline fn Shape.word_at(edit self, bit: Int) -> u64 {
  claim identical(self, Shape { ..old self, bits: @bits })
    and identical(@bits.region, old @bits.region)
  claim if @has_bit(bit) { succeeds and is_word_at(result, @bytes(), bit) }

  (byte, size) = (bit >> 3, @bits.region.size)
  if byte >= size { fail Damage.bad_shape }
  bytes = @bits.view(byte, min(byte + 8, size))
  proof bits.shifted_load(bytes, bit & 7)
  bytes.load_le64(0) >> (bit & 7)
}

// Whether the item that starts here has children.
pub inline fn Shape.has_children(edit self, item: Position) -> Bool {
  claim @is_same_as(old self)
  claim every node: Node {
    if @has(item, [node]) { succeeds and result == node.is_folder() }
  }

  prove every node: Node {
    if @has(item, [node]) { has_count(@bytes(), item.bit, node.children.size) }
  } by {
    folder_has_parts(@bytes(), item.bit, node)
  }

  @word_at(item.bit) & 1 == 1
}

// Returns how many children a folder has, and where the first of them starts.
pub fn Shape.enter(edit self, folder: Position) -> (Int, Position) {
  claim @is_same_as(old self)
  claim every node: Node {
    if @has(folder, [node]) {
      succeeds
        and result.0 == node.children.size
        and @has(result.1, node.children)
        and result.1.bit == folder.bit + node.children.size + 1
        and result.1.files == folder.files
    }
  }

  spec bytes = @bytes()
  prove every node: Node {
    if @has(folder, [node]) {
      has_count(bytes, folder.bit, node.children.size)
        and has_shape(bytes, folder.bit + node.children.size + 1, node.children)
    }
  }

  var count = 0
  loop {
    invariant @is_same_as(old self) and count >= 0

    word = @word_at(folder.bit + count)
    run = min((~word).trailing_zeros(), word_bits)
    prove every whole: Int {
      if @is_in_memory() and has_count(bytes, folder.bit, whole) {
        run == min(whole - count, word_bits)
      }
    } by {
      counts_run_of_ones(bytes, folder.bit + count, whole - count, word)
    }

    count += run
    if run < word_bits { break }
  }

  (count, Position { ..folder, bit: folder.bit + count + 1, ones: folder.ones + count })
}

// Returns how many of the `siblings` that start here are files, before the first that's a folder.
pub fn Shape.leading_files(edit self, start: Position, siblings: Int) -> Int {
  claim @is_same_as(old self)
  claim every nodes: List<Node> {
    if @has(start, nodes) and 0 <= siblings <= nodes.size {
      succeeds
        and 0 <= result <= siblings
        and shape_of(nodes[..result]).size == result == file_sizes_of(nodes[..result]).size
    }
  }

  var count = 0
  spec bytes = @bytes()
  while count < siblings {
    invariant @is_same_as(old self) and count >= 0
    invariant if @is_in_memory() and start.bit >= 0 { has_zeros(bytes, start.bit, count) }

    prove every nodes: List<Node> {
      if @has(start, nodes) and siblings <= nodes.size { @has_bit(start.bit + count) }
    } by {
      zeros_are_files(bytes, start, nodes, count)
    }

    word = @word_at(start.bit + count)
    run = min(word.trailing_zeros(), word_bits)

    count += run
    if run < word_bits { break }
  }

  files = min(count, siblings)
  prove every nodes: List<Node> {
    if @has(start, nodes) and 0 <= siblings <= nodes.size {
      shape_of(nodes[..files]).size == files and file_sizes_of(nodes[..files]).size == files
    }
  } by {
    zeros_are_files(bytes, start, nodes, files)
  }

  files
}

pub fn Position.after_files(self, count: Int) -> Position {
  Position { ..self, bit: @bit + count, files: @files + count }
}

// Returns the position after some siblings and all that's beneath them.
pub inline fn Shape.skip(edit self, start: Position, siblings: Int) -> Position {
  claim @is_same_as(old self)
  claim every nodes: List<Node> {
    if (old self).has(start, nodes) and nodes.size == siblings {
      succeeds and result.is_after(start, nodes)
    }
  }

  prove every nodes: List<Node> {
    if @has(start, nodes) { spans(@bytes(), start.bit, nodes) }
  } by {
    siblings_end_with_their_shape(@bytes(), start.bit, nodes)
  }

  @find_end(start, siblings)
}

simd fn Shape.find_end(edit self, start: Position, siblings: Int) -> Position {
  claim @is_same_as(old self)
  claim every end: Int {
    if @is_in_memory() and is_end_of(@bytes(), start.bit, siblings, end) {
      succeeds and result.bit == end and leads_to(@bytes(), start, result)
    }
  }

  var at = start
  spec bytes = @bytes()
  loop {
    invariant every end: Int {
      if @is_in_memory() and is_end_of(bytes, start.bit, siblings, end) {
        start.bit <= at.bit <= end and leads_to(bytes, start, at)
      }
    }

    left = siblings + 2 * (at.ones - start.ones) - (at.bit - start.bit)
    if left == 0 { return at }
    if at.bit % block_bits == 0
        and @blocks.get(at.bit / block_bits) is some(block)
        and block.fall < left {
      at = Position {
        bit: at.bit + block_bits,
        ones: at.ones + block.ones,
        files: at.files + block.files,
      }

      continue
    }

    word = @word_at(at.bit)
    proof drop_is_at_most_zeros(word)
    size = if (~word).count_ones() < left or fall(word) < left {
      word_bits
    } else {
      bits_to_fall(word, left)
    }

    step = min(size, block_bits - at.bit % block_bits)
    prove every end: Int {
      if @is_in_memory() and is_end_of(bytes, start.bit, siblings, end) {
        at.bit + step <= end and has_counts_of(word, step, bytes, at.bit)
      }
    } by {
      word_is_passed(bytes, start.bit, siblings, end, at.bit, word, step)
    }

    at = at.after(word, step)
  }
}

// The word has to fall at least this far.
inline fn bits_to_fall(word: u64, depth: Int) -> Int {
  claim if falls_to(word, depth) {
    0 < result <= word_bits and every bit in 0..result { low_drop(word, bit) < depth }
  }

  var size = 0, left = depth
  loop {
    invariant if falls_to(word, depth) {
      0 <= size
        and left == depth - low_drop(word, size)
        and every bit in 0..=size { low_drop(word, bit) < depth }
    }

    zeros = (word >> size).trailing_zeros()
    if zeros >= left { return size + left }
    ones = (~word >> (size + zeros)).trailing_zeros()
    proof if falls_to(word, depth) { passes_two_runs(word, size, zeros, ones) }
    size += zeros + ones
    left += ones - zeros
  }
}
