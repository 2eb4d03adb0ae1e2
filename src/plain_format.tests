// The format's first encoder, which does one thing at a time. The fast one has to match its bytes.
import crc
import cursor
import leb128
import cursor/low_bits
import ./huffman { Context }
import ./name_list { NameList }
import ./plain_tree { Tree }

const block_size = 128
const bucket_size = 32
const max_shared = 255
const shared_context = 256

pub fn encode(tree: Tree) -> List<u8> {
  var out = concat(["SURVEY", [1]])
  cursor.put_length_prefixed(edit out, encode_shape(tree.child_counts))
  cursor.put_length_prefixed(edit out, encode_totals(tree.sizes))
  cursor.put_length_prefixed(edit out, encode_totals(name_steps(tree)))
  cursor.put_length_prefixed(edit out, encode_dictionary(tree.names))
  out.put_le32(crc.crc32(0, out))
  out
}

// Returns how far each name's id is above the one before, going around past the last name.
fn name_steps(tree: Tree) -> List<Int> {
  var previous = 0
  tree.child_names.map(id => {
    step = Int(id) - replace(edit previous, id)
    if step < 0 { step + tree.names.count() } else { step }
  })
}

pub fn encode_shape(child_counts: [u32]) -> List<u8> {
  var writer = low_bits.Writer.new()
  for count in child_counts {
    for _ in 0..count / 32 { writer.put(-1, 32) }
    rest = Int(count % 32)
    writer.put((1 << rest) - 1, rest + 1)
  }

  writer.finish()
}

pub fn encode_totals(numbers: [Int]) -> List<u8> {
  require numbers.all(number => number >= 0)

  var directory = List<u8>(), writer = low_bits.Writer.new(), total = 0
  for block in numbers.chunks(block_size) {
    directory.put_le_i64(total)
    directory.put_le_i64(bits_written(writer))
    span = block.sum()
    put_block(edit writer, block, low_width(span, block.size))
    total += span
  }

  directory.put_le_i64(total)
  directory.put_le_i64(bits_written(writer))
  directory + writer.finish()
}

fn bits_written(writer: low_bits.Writer) -> Int { 8 * writer.out.size + writer.pending }

// This width makes a block's high bits take two or three bits for each number.
fn low_width(span: Int, count: Int) -> Int {
  require span >= 0, count > 0

  (u64(span / count).bit_width() - 1).clamp(0, 56)
}

fn put_block(edit writer: low_bits.Writer, block: [Int], width: Int) {
  var total = 0
  for number in block {
    total += number
    writer.put(total, min(width, 32))
    if width > 32 { writer.put(total >> 32, width - 32) }
  }

  total = 0
  for number in block {
    writer.unary(u32(((total + number) >> width) - (total >> width)))
    total += number
  }
}

pub fn encode_dictionary(names: NameList) -> List<u8> {
  var counts = huffman.Counts.new()
  for id in 0..names.count() {
    spell(names, id, (context, byte) => counts.add([huffman.symbol(context, byte)]))
  }

  var writer = low_bits.Writer.new(), steps = List<Int>(), bucket_start = 0
  encoder = huffman.Encoder.new(counts, edit writer)
  for id in 0..names.count() {
    if id % bucket_size == 0 {
      steps.push(bits_written(writer) - bucket_start)
      bucket_start = bits_written(writer)
    }

    spell(names, id, (context, byte) => {
      code = encoder.codes[huffman.symbol(context, byte)]
      writer.put(code.bits, code.length)
    })
  }

  var out = List<u8>()
  leb128.put(edit out, u64(names.count()))
  cursor.put_length_prefixed(edit out, encode_totals(steps))
  out + writer.finish()
}

// Passes on each byte that stands for a name, with its context.
inline fn spell(names: NameList, id: Int, put: fn(Context, u8)) {
  name = names.at(id)
  var shared = 0
  if id % bucket_size > 0 {
    shared = min(name.common_prefix(names.at(id - 1)).size, max_shared)
    put(shared_context, u8(shared))
  }

  var previous = name[..shared].last() else 0
  for byte in name[shared..] {
    put(previous, byte)
    previous = byte
  }

  put(previous, 0)
}
