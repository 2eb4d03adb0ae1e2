// Why the reader cuts a survey into the parts that it was made from.
part of packing

// The bytes are the list, filled out to a whole byte.
spec fn is_filled_out(bytes: [u8], list: [Bool]) -> Bool {
  bytes.size == list.size.ceil_div(8) and list.is_prefix_of(all_bits(bytes))
}

proof fn same_bytes(a: [u8], b: [u8]) {
  require all_bits(a) == all_bits(b)
  claim a == b

  prove every at in 0..a.size { a[at] == b[at] } by {
    prove every k in 0..8 {
      all_bits(a)[8 * at + k] == has_bit(a[at], k) and all_bits(b)[8 * at + k] == has_bit(b[at], k)
    }

    bits.same_bits(a[at], b[at])
  }
}

proof fn varint_is_short(number: Int, bytes: Int) {
  require 1 <= bytes <= 10, 0 <= number < 1 << (7 * bytes)
  claim leb128.encoding(number).size <= bytes
  decreases bytes

  if number >= 128 { varint_is_short(number / 128, bytes - 1) }
}

proof fn part_is_found(bytes: [u8], list: [Bool], rest: [Bool]) {
  require (as_part(list) + rest).is_prefix_of(all_bits(bytes)), bytes.size <= 1 << 56
  claim is_filled_out(first_part(bytes), list) and rest.is_prefix_of(all_bits(after_part(bytes)))
  claim after_part(bytes).size <= bytes.size

  size = list.size.ceil_div(8)
  varint = leb128.encoding(size)
  varint_is_short(size, 10)
  same_bytes(bytes[..varint.size], varint)
  bits.bits_of_slice(bytes, varint.size, varint.size + size)
}

proof fn parts_are_found(bytes: [u8], front: [Bool], outline: [Bool], sizes: [Bool]) {
  require front.is_prefix_of(all_bits(bytes)), bytes.size <= 1 << 56
  require front.size >= 56, front[56..] == as_part(outline) + as_part(sizes)
  claim bytes.size >= 7
    and is_filled_out(first_part(bytes[7..]), outline)
    and is_filled_out(first_part(after_part(bytes[7..])), sizes)

  part_is_found(bytes[7..], outline, as_part(sizes))
  part_is_found(after_part(bytes[7..]), sizes, [])
}
