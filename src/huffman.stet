// Huffman codes for bytes, with a separate code for each of several contexts.
//
// The codes are canonical, so only their lengths are stored. Each context has a 0 bit if it's
// unused. Otherwise it has a 1 bit, 8 bits for one less than its count of bytes, and for each of
// those, 8 bits for the byte and 4 for the length of its code.
import cursor/low_bits
import ./damage { Damage }

pub const context_count = 257
const max_length = 10  // This keeps the decoder's tables in the processor's cache.

pub type Context = Int where 0 <= it < context_count

// Both kinds of table have a length in an entry's low four bits, and a code or a byte above it.
pub type Encoder { entries: List<u16> }
pub type Decoder { entries: List<u16> }

// How often each byte occurs in each context.
pub type Counts { rows: List<[Int; 256]> }

pub fn Counts.new() -> Counts { Counts { rows: List.filled(context_count, [0; 256]) } }

pub inline fn Counts.add(edit self, context: Context, byte: u8) { @rows[context][byte] += 1 }

// Chooses the codes, and writes their lengths.
pub fn Encoder.new(counts: Counts, edit writer: low_bits.Writer) -> Encoder {
  var entries = List<u16>()
  for row in counts.rows {
    lengths = limited_lengths(row)
    used = lengths.count(length => length > 0)
    writer.put(Int(used > 0), 1)
    if used > 0 { writer.put(used - 1, 8) }
    codes = canonical_codes(lengths) else panic("Huffman's lengths always make a prefix code")
    for byte, length in lengths {
      if length > 0 { writer.put(byte | (length << 8), 12) }
      entries.push(u16((codes[byte] << 4) | length))
    }
  }

  Encoder { entries }
}

// The byte has to have been counted in this context.
pub inline fn Encoder.put(self, edit writer: low_bits.Writer, context: Context, byte: u8) {
  entry = Int(@entries[context * 256 + byte])
  writer.put(entry >> 4, entry & 15)
}

// Reads what `Encoder.new` wrote.
pub fn Decoder.new(edit reader: low_bits.Reader) -> Decoder {
  var entries = List.filled(context_count << max_length, u16(0))
  for context in 0..context_count {
    lengths = read_lengths(edit reader) catch _ { fail Damage.bad_names }
    codes = canonical_codes(lengths) else fail Damage.bad_names
    for byte, length in lengths {
      if length == 0 { continue }
      for above in 0..1 << (max_length - length) {
        entries[(context << max_length) + (above << length) + codes[byte]] = u16(byte * 16 + length)
      }
    }
  }

  Decoder { entries }
}

// Decodes the byte at a position in the bits, and moves past it.
pub inline fn Decoder.read(self, bits: [u8], edit position: Int, context: Context) -> u8 {
  next = Int(low_bits.peek_at(bits, position) & ((1 << max_length) - 1))
  entry = @entries[(context << max_length) + next]
  position += Int(entry & 15)
  if entry == 0 or position > 8 * bits.size { fail Damage.bad_names }
  u8(entry >> 4)
}

fn read_lengths(edit reader: low_bits.Reader) -> [Int; 256] {
  var lengths = [0; 256]
  if reader.unsigned(1) == 0 { return lengths }
  for _ in 0..=reader.unsigned(8) {
    byte = reader.unsigned(8)
    lengths[byte] = reader.unsigned(4)
  }

  lengths
}

// Returns each byte's code with its first bit lowest, or none if the lengths are impossible.
fn canonical_codes(lengths: [Int; 256]) -> [Int; 256]? {
  if lengths.any(length => length > max_length) { return none }
  var codes = [0; 256], next = 0
  for length in 1..=max_length {
    next *= 2
    for byte in 0..256 {
      if lengths[byte] != length { continue }
      if next == 1 << length { return none }
      codes[byte] = Int(u16(next).reverse_bits() >> (16 - length))
      next += 1
    }
  }

  codes
}

// Evens out the counts until no code is too long. Once they're all 1, none has more than 8 bits.
fn limited_lengths(counts: [Int; 256]) -> [Int; 256] {
  var evened = counts
  loop {
    lengths = best_lengths(evened)
    if lengths.all(length => length <= max_length) { return lengths }
    for edit count in evened { count = count.ceil_div(2) }
  }
}

// Huffman's algorithm. Nodes below 256 are bytes, and each later one joins two earlier ones.
fn best_lengths(counts: [Int; 256]) -> [Int; 256] {
  var roots = Heap<(Int, Int)>(), parents = [0; 512], next = 256
  for byte, count in counts {
    if count > 0 { roots.push((count, byte), (a, b) => a < b) }
  }

  while roots.pop((a, b) => a < b) is some((count, node)) {
    (other_count, other) = roots.pop((a, b) => a < b) else break
    parents[node] = next
    parents[other] = next
    roots.push((count + other_count, next), (a, b) => a < b)
    next += 1
  }

  var depths = [0; 512]
  for node in reverse 0..next {
    if parents[node] > 0 { depths[node] = depths[parents[node]] + 1 }
  }

  // A lone byte still takes a bit, so that decoding always moves forward.
  var lengths = [0; 256]
  for byte, count in counts {
    if count > 0 { lengths[byte] = max(depths[byte], 1) }
  }

  lengths
}
