import random
import ./plain_format

type NameByte = u8 where it > 0

// The bytes are the plain encoder's, however the names are shared out.
fn encoded(names: [List<u8>]) -> List<u8> {
  bytes = plain_format.encode_dictionary(NameList.of(names))
  for run_size in [3, 32, 10_000] {
    runs = names.chunks(run_size).list().flat_map(run => runs_of(run.map(name => name[..])))
    expect encode(runs, 2).into_bytes() == bytes
  }

  bytes
}

fn expect_every_name(unsorted: [List<u8>]) {
  var names = unsorted.sorted()
  names.dedup()
  bytes = encoded(names)
  var dictionary = Dictionary.open(Region.of(bytes))
  expect NameList.join(dictionary.unpack().lists) == NameList.of(names)

  // One bookmark jumps back, jumps forward and stays where it is.
  var mark = dictionary.bookmark()
  for step in 0..names.size {
    for id in [names.size - 1 - step, step, step] {
      dictionary.seek(edit mark, id)
      expect mark.name == names[id]
    }
  }

  // So do lanes.
  runs = huffman.RunDecoder.new(dictionary.decoder)
  for stride in [0, 1, 5, 40, names.size - 1] {
    if names.is_empty() { break }
    ids = List.filled_by(names.size, i => i * stride % names.size)
    expect dictionary.read_in_lanes(runs, ids) == NameList.of(ids.map(id => names[id]))
  }
}

test "names come back in the order that they're asked for, however many there are" {
  names = List.filled_by(700, i => concat(["{i.zero_pad(3)}-{i * i}"]))
  bytes = encoded(names)
  var dictionary = Dictionary.open(Region.of(bytes))
  for count in [0, few_names, few_names + 1, 2 * names_per_job + 1] {
    ids = List.filled_by(count, i => i * 3 % 700)
    expect dictionary.names_of(ids) == NameList.of(ids.map(id => names[id]))
  }
}

test "every name reads back" (names: List<List<NameByte>>) {
  expect_every_name(names.map(name => name.map(byte => u8(byte))))
}

test "names read back at the edges of a bucket" {
  count = each(0, 1, 31, 32, 33, 64, 200)
  expect_every_name(List.filled_by(count, i => concat(["photo {i * 7}.jpg"])))
}

test "names read back if they share more bytes than a count can hold" {
  expect_every_name(List.filled_by(6, i => concat(["x".repeat(253 + i), "y"])))
}

test "similar names take under three bytes each" {
  names = List.filled_by(5000, i => concat(["IMG_{i.zero_pad(5)}.jpg"]))
  expect encoded(names).size < 3 * names.size
}

test "no forged bit makes the lanes panic" (position: u16) {
  names = List.filled_by(70, i => concat(["{i.zero_pad(2)}"]))
  var bytes = plain_format.encode_dictionary(NameList.of(names))
  bit = 8 * bytes.size - 1 - Int(position) * 7 % (8 * bytes.size)
  bytes[bit / 8] ^= u8(1 << (bit % 8))
  var dictionary = Dictionary.open(Region.of(bytes)) catch Damage(_) { return }
  unpacked = dictionary.unpack() catch Damage(_) { return }
  expect NameList.join(unpacked.lists).count() == dictionary.count
}

test "long names read back across buckets, however many bytes they share" (seed: u32) {
  var rng = random.new(seed), name = List<u8>()
  expect_every_name(List.filled_by(70, _ => {
    name.truncate(max(name.size - rng.below(60), 0))
    while name.size < 270 + rng.below(20) { name.push(u8(1 + rng.below(3))) }
    copy name
  }))
}

// Their codes are as long as their bytes, and one job's take more than the buffer that it reuses.
test "many names that can't be shortened read back" {
  var rng = random.new(1)
  names = List.filled_by(3000, _ => List.filled_by(120, _ => u8(1 + rng.below(255)))).sorted()
  bytes = encoded(names)
  expect bytes.size > 2 * 32 * page_bytes
  var dictionary = Dictionary.open(Region.of(bytes))
  expect NameList.join(dictionary.unpack().lists) == NameList.of(names)
}
