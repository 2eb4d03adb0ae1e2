// A run of bytes that may be in memory or still in a file, so that a command only has to hold the
// few that it needs.
import cores
import crc
import cursor
import io
import leb128
import ./damage { Damage }

// Reads of this size stay in the processor's cache, and are long enough to hide a call's cost.
const chunk_size = 1 << 16

// What one core checks at a time.
const stretch_size = 1 << 20

type Source = memory([u8]) | file(read io.File)

pub type Region { source: Source, start: Size, pub readonly size: Size }
  claim if @source is :memory(bytes) { @start + @size <= bytes.size }

// A file may change between two reads, so what's read is only claimed of a region in memory.
pub spec fn Region.is_in_memory(self) -> Bool { @source is :memory(_) }

pub spec fn Region.bytes(self) -> [u8] {
  if @source is :memory(bytes) { bytes[@start..@start + @size] } else { [] }
}

pub spec fn Region.holds(self, bytes: [u8]) -> Bool { @is_in_memory() and @bytes() == bytes }

pub fn Region.of(bytes: [u8]) -> Region {
  claim result.holds(bytes)

  Region { source: :memory(bytes), start: 0, size: bytes.size }
}

pub fn Region.of_file(file: io.File) -> Region {
  Region { source: :file(file), start: 0, size: file.size() }
}

pub fn Region.between(self, start: Size, end: Size) -> Region {
  require start <= end <= @size
  claim result.size == end - start
  claim if @is_in_memory() { result.holds(@bytes()[start..end]) }

  Region { source: @source, start: @start + start, size: end - start }
}

pub fn Region.read_into(self, at: Size, edit into: [u8]) {
  require at + into.size <= @size
  claim if @is_in_memory() { succeeds and into == @bytes()[at..at + into.size] }

  match @source {
    :memory(bytes) => into.copy_from(bytes[@start + at..@start + at + into.size])
    :file(file) => if file.read_at(@start + at, edit into) < into.size { fail file.error(:changed) }
  }
}

// Returns fewer bytes if the region ends first.
pub fn Region.bytes_at(self, at: Size, most: Size) -> List<u8> {
  require at <= @size
  claim if @is_in_memory() { succeeds and result == @bytes()[at..min(at + most, @size)] }

  var bytes = List.filled(min(most, @size - at), u8(0))
  @read_into(at, edit bytes)
  bytes
}

pub spec fn varint_of(bytes: [u8]) -> Int { leb128.first(bytes[..min(10, bytes.size)]) }

pub spec fn after_varint(bytes: [u8]) -> [u8] {
  bytes[leb128.end(bytes[..min(10, bytes.size)], 0).clamp(0, bytes.size)..]
}

pub spec fn first_part(bytes: [u8]) -> [u8] {
  after_varint(bytes)[..min(varint_of(bytes), after_varint(bytes).size)]
}

pub spec fn after_part(bytes: [u8]) -> [u8] { after_varint(bytes)[first_part(bytes).size..] }

// Returns the varint at the start, and what follows it.
pub fn Region.cut_varint(self) -> (Size, Region) {
  claim if succeeds and @is_in_memory() {
    result.0 == varint_of(@bytes()) and result.1.holds(after_varint(@bytes()))
  }

  bytes = @bytes_at(0, 10)
  var input = cursor.new(bytes)
  number = input.varint_size() catch _ { fail Damage.bad_layout }
  (number, @between(input.position(), @size))
}

// Returns the part at the start, which begins with its size as a varint, and what follows it.
pub fn Region.cut_part(self) -> (Region, Region) {
  claim if succeeds and @is_in_memory() {
    result.0.holds(first_part(@bytes())) and result.1.holds(after_part(@bytes()))
  }

  (size, rest) = @cut_varint()
  if size > rest.size { fail Damage.bad_layout }
  (rest.between(0, size), rest.between(size, rest.size))
}

pub fn Region.crc32(self, stretch: Size = stretch_size) -> u32 { crc32s([self], stretch)[0] }

pub fn crc32s(regions: [Region], stretch: Size = stretch_size) -> List<u32> {
  crc32s_during(regions, stretch, () => ()).0
}

type Done<T> = summed(u32) | worked(T)

// Returns the CRC-32 of each region, and the result of some other work, which one core does first.
pub fn crc32s_during<T: Copy + Owned>(
  regions: [Region],
  stretch: Size = stretch_size,
  work: concurrent fn() -> T,
) -> (List<u32>, T) {
  if regions.all(each_region => each_region.size <= stretch) {  // It isn't worth starting cores.
    return (regions.map(each_region => each_region.crc32_in_order()), work())
  }

  // The first job is the work, and each other is a region's index and a stretch of it.
  var jobs: List<(Int, Region)?> = [none]
  for index, whole in regions {
    for start in 0..whole.size by stretch {
      jobs.push((index, whole.between(start, min(start + stretch, whole.size))))
    }
  }

  results: List<Done<T>> = cores.map(jobs, job => {
    if job is some((_, bytes)) {
      Done<T>.summed(bytes.crc32_in_order())
    } else {
      Done<T>.worked(work())
    }
  })

  var sums = List.filled(regions.size, u32(0))
  whole_shift = shift_for(stretch)
  for at, job in jobs {
    if job is some((index, bytes)) and results[at] is :summed(sum) {
      shift = if bytes.size == stretch { whole_shift } else { shift_for(bytes.size) }
      sums[index] = multiply(sums[index], shift) ^ sum
    }
  }

  :worked(answer) = results[0] else panic("the first job is the work")
  (sums, answer)
}

fn Region.crc32_in_order(self) -> u32 {
  var buffer = List.filled(min(chunk_size, @size), u8(0)), sum = u32(0)
  for at in 0..@size by chunk_size {
    size = min(chunk_size, @size - at)
    @read_into(at, edit buffer[..size])
    sum = crc.crc32(sum, buffer[..size])
  }

  sum
}

// A CRC is a polynomial, with x^0 in its top bit. Each byte that follows multiplies it by x^8.
fn shift_for(bytes: Size) -> u32 {
  var shift = u32(1) << 31, square = u32(1) << 23
  for bit in 0..u64(bytes).bit_width() {
    if (bytes >> bit) & 1 == 1 { shift = multiply(shift, square) }
    square = multiply(square, square)
  }

  shift
}

// Multiplies modulo CRC-32's polynomial.
fn multiply(a: u32, b: u32) -> u32 {
  var product = u32(0), term = b
  for bit in reverse 0..32 {
    product ^= term * ((a >> bit) & 1)
    term = (term >> 1) ^ (0xedb8_8320 * (term & 1))
  }

  product
}

// So that a word can be loaded from any byte of a view.
pub const padding = 8

const least_read = 512
const short_gap = 8192  // Reading through a gap this long costs about as much as another call.

// Keeps the part of a region that was last read. It reads further ahead while it's used in order.
pub type Window { pub readonly region: Region, start: Size, end: Size, buffer: List<u8> }
  claim @start <= @end <= @region.size and @end - @start + padding <= @buffer.size
  claim if @region.is_in_memory() { @buffer[..@end - @start] == @region.bytes()[@start..@end] }

pub fn Window.new(region: Region) -> Window {
  claim identical(result.region, region)

  Window { region, start: 0, end: 0, buffer: List.filled(padding, 0) }
}

// Returns the bytes from `start` to `end`, and then `padding` more, which may be anything.
pub inline fn Window.view(edit self, start: Size, end: Size) -> edit [u8] fails io.Error {
  if start < @start or end > @end { @move_to(start, end) }
  @buffer[start - @start..end - @start + padding]
}

fn Window.move_to(edit self, start: Size, end: Size) {
  require start <= end <= @region.size
  claim identical(@region, old @region)
  claim if succeeds { @start == start and end <= @end }
  claim if @region.is_in_memory() { succeeds }

  ahead = if @start <= start <= @end + short_gap { min(2 * (@end - @start), chunk_size) } else { 0 }
  size = min(max(end - start, max(ahead, least_read)), @region.size - start)
  (@start, @end) = (start, start)
  @buffer.grow_to(size + padding, 0)
  @region.read_into(start, edit @buffer[..size])
  @end = start + size
}
