// How a file or a folder is held until it's sorted: a header, and then its name.
//
// The header is a u64, with the name's size in its low byte, the value in the next three and the
// parent in the top four. If they don't fit, its low byte is `long`, and they follow as i64s.
import ./pages { Pages, page_bytes }

const long = 255
const value_limit = 1 << 23

// A short name is copied along with what follows it, since copying a fixed size takes no branch.
const copy_size = 64

// The value is a file's size, or minus a folder's number.
pub data Record { parent: u32, value: Int, name_start: Int, end: Int }

// Adds a record, whose name is in `text`, so that it's all in one page.
pub inline fn add(edit out: Pages<u8>, record: Record, text: [u8]) {
  out.make_room(24 + max(record.end - record.name_start, copy_size), page_bytes)
  put(edit out.last, record, text)
}

// The record's name is in `text`.
pub inline fn put(edit out: List<u8>, record: Record, text: [u8]) {
  // It reads back, and the records before it are left alone.
  claim if record.name_start <= record.end {
    found = at(out, old out.size)
    (old out).is_prefix_of(out)
      and (found.parent, found.value, found.end) == (record.parent, record.value, out.size)
      and out[found.name_start..] == text[record.name_start..record.end]
  }

  Record { parent, value, name_start, end } = record
  size = end - name_start
  if size < long and -value_limit <= value < value_limit {
    out.put_le64((u64(parent) << 32) | u64(u32.wrap(value * 256 + size)))
  } else {
    out.put_le64((u64(parent) << 32) | long)
    out.put_le_i64(value)
    out.put_le_i64(size)
  }

  if size <= copy_size and name_start <= text.size - copy_size {
    out.extend(text[name_start..name_start + copy_size])
    out.truncate(out.size - copy_size + size)
  } else {
    out.extend(text[name_start..end])
  }
}

pub inline fn at(bytes: [u8], start: Int) -> Record {
  header = bytes.load_le64(start)
  (parent, size) = (u32(header >> 32), Int(header & 255))
  if size < long {
    return Record {
      parent,
      value: i32.wrap(header) >> 8,
      name_start: start + 8,
      end: start + 8 + size,
    }
  }

  name_start = start + 24
  Record {
    parent,
    value: Int.wrap(bytes.load_le64(start + 8)),
    name_start,
    end: name_start + Int(bytes.load_le64(start + 16)),
  }
}

// A name is taken to go on with 0s.
pub spec fn byte_at(name: [u8], depth: Int) -> u8 { name.get(depth) else 0 }

// The key has the eight bytes of the name from this depth on, the first highest.
pub spec fn is_key(key: u64, name: [u8], depth: Int) -> Bool {
  every at in depth..depth + 8 { byte_of(key, 7 - (at - depth)) == byte_at(name, at) }
}

// Returns up to eight bytes, followed by 0s. No name has a 0, so keys are in their names' order.
pub inline fn key(text: [u8], start: Int, end: Int) -> u64 {
  claim 0 <= start <= end
  claim if end <= text.size { is_key(result, text[start..end], 0) }

  if start > text.size - 8 { return text[start..end].load_le64_padded().swap_bytes() }
  half_bits = 4 * min(end - start, 8)
  text.load_be64(start) & ~((u64.max_value() >> half_bits) >> half_bits)
}
