// Huffman codes for bytes, with a separate code for each of several contexts.
//
// The codes are canonical, so only their lengths are stored. Each context has a 0 bit if it's
// unused. Otherwise it has a 1 bit, 8 bits for one less than its count of bytes, and for each of
// those, 8 bits for the byte and 4 for the length of its code.
part proofs/huffman

import cursor/low_bits
import ./bits { Writer, field, first_bits }
import ./damage { Damage }

pub const context_count = 257
const max_length = 10  // This keeps the decoder's tables in the processor's cache.

pub type Context = Int where 0 <= it < context_count

pub data Code { bits: u16, length: Length }
pub type Length = u16 where it <= max_length

pub type Encoder { pub readonly codes: List<Code> }
  claim every code in @codes { code.bits >> code.length == 0 }

// Each symbol's code, one after another.
pub spec fn Encoder.bits_for(self, symbols: [u32]) -> [Bool] {
  symbols.flat_map(each_symbol => if @codes.get(each_symbol) is some(code) {
    field(code.bits, code.length)
  } else {
    []
  })
}

// An entry has a length in its low four bits, and a byte above it.
pub type Decoder { entries: List<u16>, used_contexts: List<Context> }

// Decodes several bytes at a step, where each is the next one's context, and stops after a 0. An
// entry has the length of up to three in its low byte, their count in that byte's top two bits, and
// then the bytes.
pub type RunDecoder { entries: List<u32> } where entries.size == context_count << max_length

// The last byte, or 256 to start in context 0. A run that has stopped stays so, without a branch.
pub type State = Int where 0 <= it <= 256
pub const stopped = 0

pub fn state_for(context: u8) -> State {
  if context == 0 { 256 } else { context }
}

pub data Run { size: Int, bit_count: Int, state: State }
pub const run_room = 16

// A byte and its context, as one number.
pub inline fn symbol(context: Context, byte: u8) -> u32 { (u32(context) << 8) | u32(byte) }

// How often each symbol occurs.
pub type Counts { by_symbol: List<Int> }

pub fn Counts.new() -> Counts { Counts { by_symbol: List.filled(context_count * 256, 0) } }

pub inline fn Counts.add(edit self, symbols: [u32]) {
  edit counts = @by_symbol[..]
  for each_symbol in symbols { counts[each_symbol] += 1 }
}

pub fn Counts.add_all(edit self, more: Counts) {
  for index, count in more.by_symbol {
    if count > 0 { @by_symbol[index] += count }
  }
}

// Chooses the codes, and writes their lengths.
pub fn Encoder.new(counts: Counts, edit writer: low_bits.Writer) -> Encoder {
  var all_codes = List.filled(context_count * 256, Code { bits: 0, length: 0 })
  for context in 0..context_count {
    used = counts.by_symbol.chunk(context, 256).count(count => count > 0)
    writer.put(Int(used > 0), 1)
    if used == 0 { continue }
    writer.put(used - 1, 8)
    var row = [0; 256]
    row.copy_from(counts.by_symbol.chunk(context, 256))
    lengths = limited_lengths(row)
    codes = canonical_codes(lengths) else panic("Huffman's lengths always make a prefix code")
    for byte, length in lengths {
      if length > 0 { writer.put(byte | (length << 8), 12) }
      all_codes[context * 256 + byte] = Code { bits: u16(codes[byte]), length: u16(length) }
    }
  }

  Encoder { codes: all_codes }
}

// The symbols have to have been counted. The writer is passed by value to keep it in registers.
pub inline fn Encoder.put(self, start: Writer, edit buffer: [u8], symbols: [u32]) -> Writer {
  claim if start.has_filled(old buffer) {
    result.has_filled(buffer)
      and first_bits(buffer, result.size())
        == first_bits(old buffer, start.size()) + @bits_for(symbols)
  }

  var writer = start, at = 0
  codes = @codes[..]
  spec (is_ready, before) = (start.has_filled(buffer), first_bits(buffer, start.size()))
  while at + 5 <= symbols.size {
    invariant if is_ready {
      writer.has_filled(buffer)
        and first_bits(buffer, writer.size()) == before + @bits_for(symbols[..at])
    }

    var word = u64(0), size = 0
    for k in 0..5 {
      invariant 0 <= size <= max_length * k and word >> size == 0
      invariant @bits_for(symbols[..at]) + field(word, size) == @bits_for(symbols[..at + k])

      code = codes[symbols[at + k]]
      proof fields_join(word, size, code)
      word |= u64(code.bits) << size
      size += code.length
    }

    writer.put(edit buffer, word, size)
    at += 5
  }

  for index in at..symbols.size {
    invariant if is_ready {
      writer.has_filled(buffer)
        and first_bits(buffer, writer.size()) == before + @bits_for(symbols[..index])
    }

    code = codes[symbols[index]]
    writer.put(edit buffer, code.bits, code.length)
  }

  writer
}

// Reads what `Encoder.new` wrote.
pub fn Decoder.new(edit reader: low_bits.Reader) -> Decoder {
  var entries = List.filled(context_count << max_length, u16(0)), used_contexts = List<Context>()
  for context in 0..context_count {
    is_used = reader.unsigned(1) catch _ { fail Damage.bad_names }
    if is_used == 0 { continue }
    used_contexts.push(context)
    lengths = read_lengths(edit reader) catch _ { fail Damage.bad_names }
    fill_table(edit entries.chunk(context, 1 << max_length), lengths)
  }

  Decoder { entries, used_contexts }
}

// Fills one context's part of a decoder, which is looked up by the next bits.
inline fn fill_table(edit entries: [u16], lengths: [Int; 256]) {
  // Bits that begin with a byte's code give that byte and that length, whatever follows them.
  claim if succeeds {
    every byte, length in lengths {
      every next in 0..1 << max_length {
        if length > 0 and begins_with(next, code_of(lengths, byte), length) {
          entries.get(next) is some(entry) and entry == byte * 16 + length
        }
      }
    }
  }

  codes = canonical_codes(lengths) else fail Damage.bad_names
  for byte, length in lengths {
    invariant decodes_first(entries, lengths, byte)

    if length == 0 { continue }
    for above in 0..1 << (max_length - length) {
      invariant decodes_first(entries, lengths, byte) and decodes(entries, lengths, byte, above)

      next = (above << length) + codes[byte]
      proof entry_is_free(lengths, byte, above, next)
      entries[next] = u16(byte * 16 + length)
    }

    proof every_entry_is_filled(entries, lengths, byte)
  }
}

// Decodes the byte at a position in the bits, and moves past it.
pub inline fn Decoder.next_byte(self, bits: [u8], edit position: Int, context: Context) -> u8 {
  next = Int(low_bits.peek_at(bits, position) & ((1 << max_length) - 1))
  entry = @entries[(context << max_length) + next]
  position += Int(entry & 15)
  if entry == 0 or position > 8 * bits.size { fail Damage.bad_names }
  u8(entry >> 4)
}

pub fn RunDecoder.new(decoder: Decoder) -> RunDecoder {
  var entries = List.filled(context_count << max_length, u32(0))
  for context in decoder.used_contexts {
    if context < 256 {
      add_runs(decoder, u8(context), edit entries.chunk(state_for(u8(context)), 1 << max_length))
    }
  }

  RunDecoder { entries }
}

fn add_runs(decoder: Decoder, context: u8, edit entries: [u32]) {
  for bits, edit entry in entries {
    var bytes = 0, count = 0, length = 0, last = context
    while count < 3 {
      next = decoder.entries[(Int(last) << max_length) + (bits >> length)]
      if next == 0 or length + Int(next & 15) > max_length { break }
      last = u8(next >> 4)
      length += Int(next & 15)
      count += 1
      bytes |= Int(last) << (8 * count)
      if last == 0 { break }
    }

    entry = u32(bytes | (count << 6) | length)
  }
}

// Decodes the bytes in up to 40 bits. Bits that aren't a code stop it too.
pub inline fn RunDecoder.read(self, next_bits: u64, start: State, edit out: [u8]) -> Run {
  require out.size == run_room

  var size = 0, bit_count = 0, state = start
  for _ in 0..4 {
    entry =
      Int(@entries[(state << max_length) + Int((next_bits >> bit_count) & ((1 << max_length) - 1))])
    out.store_le32(size, u32(entry >> 8))
    count = (entry >> 6) & 3
    size += count
    bit_count += entry & 15
    state = (entry >> (8 * count)) & 255
  }

  Run { size, bit_count, state }
}

fn read_lengths(edit reader: low_bits.Reader) -> [Int; 256] {
  var lengths = [0; 256]
  for _ in 0..=reader.unsigned(8) {
    byte = reader.unsigned(8)
    lengths[byte] = reader.unsigned(4)
  }

  lengths
}

// The codes of each length follow all the shorter ones, and are in the order of their bytes.
spec fn first_value(lengths: [Int], length: Int) -> Int {
  claim result >= 0

  if length <= 1 {
    0
  } else {
    2 * (first_value(lengths, length - 1) + lengths.count_of(length - 1))
  }
}

spec fn value_of(lengths: [Int], byte: Int) -> Int {
  length = lengths.get(byte) else return 0
  first_value(lengths, length) + lengths[..byte].count_of(length)
}

// A byte's code, with its first bit lowest.
spec fn code_of(lengths: [Int], byte: Int) -> Int {
  reversed(u16.wrap(value_of(lengths, byte)), lengths.get(byte) else 0)
}

spec fn reversed(value: u16, length: Int) -> u16 {
  if 0 < length <= max_length { value.reverse_bits() >> (16 - length) } else { 0 }
}

spec fn begins_with(bits: Int, code: Int, length: Int) -> Bool {
  0 < length <= max_length and u16.wrap(bits) & ((u16(1) <<% length) -% 1) == code
}

// Returns each byte's code, or none if the lengths are impossible.
fn canonical_codes(lengths: [Int; 256]) -> [Int; 256]? {
  claim if result is some(codes) {
    all_fit(lengths, 256) and every byte, code in codes {
      code == code_of(lengths, byte) and 0 <= code < 1 << lengths[byte]
    }
  }

  if lengths.any(length => length > max_length) { return none }

  var counts = [0; max_length + 1], next = [0; max_length + 1], codes = [0; 256]
  for byte, length in lengths {
    invariant counts[0] == 0 and every each_length in 1..=max_length {
      counts[each_length] == lengths[..byte].count_of(each_length)
    }

    if length > 0 { counts[length] += 1 }
  }

  for length in 1..max_length + 1 {
    invariant next[0] == 0 and every done in 1..length { next[done] == first_value(lengths, done) }

    next[length] = 2 * (next[length - 1] + counts[length - 1])
  }

  for byte, length in lengths {
    invariant every each_length in 1..=max_length {
      next[each_length] == first_value(lengths, each_length) + lengths[..byte].count_of(each_length)
    }

    invariant every other, code in codes {
      if other < byte {
        code == code_of(lengths, other) and 0 <= code < 1 << lengths[other]
      } else {
        code == 0
      }
    }

    if length == 0 { continue }
    if next[length] >= 1 << length { return none }
    codes[byte] = Int(u16(next[length]).reverse_bits() >> (16 - length))
    next[length] += 1
  }

  codes
}

// Evens out the counts until no code is too long. Once they're all 1, none has more than 8 bits.
fn limited_lengths(counts: [Int; 256]) -> [Int; 256] {
  var evened = counts
  loop {
    lengths = best_lengths(evened)
    if lengths.all(length => length <= max_length) { return lengths }
    for edit count in evened { count = count.ceil_div(2) }
  }
}

// Huffman's algorithm. Nodes below 256 are bytes, and each later one joins two earlier ones.
fn best_lengths(counts: [Int; 256]) -> [Int; 256] {
  var roots = Heap<(Int, Int)>(), parents = [0; 512], next = 256
  for byte, count in counts {
    if count > 0 { roots.push((count, byte), (a, b) => a < b) }
  }

  while roots.pop((a, b) => a < b) is some((count, node)) {
    (other_count, other) = roots.pop((a, b) => a < b) else break
    parents[node] = next
    parents[other] = next
    roots.push((count + other_count, next), (a, b) => a < b)
    next += 1
  }

  var depths = [0; 512]
  for node in reverse 0..next {
    if parents[node] > 0 { depths[node] = depths[parents[node]] + 1 }
  }

  // A lone byte still takes a bit, so that decoding always moves forward.
  var lengths = [0; 256]
  for byte, count in counts {
    if count > 0 { lengths[byte] = max(depths[byte], 1) }
  }

  lengths
}
