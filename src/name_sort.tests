import random

// Names that often repeat, or agree for long, and have the least and the greatest bytes.
fn any_names(seed: u32) -> List<List<u8>> {
  var rng = random.new(seed)
  List.filled_by(rng.below(400), _ => {
    var name = List.filled([0, 0, 5, 8, 16, deepest_split + 9][rng.below(6)], u8(0xff))
    for _ in 0..rng.below(5) { name.push([u8(1), 'a', 0xff][rng.below(3)]) }
    name
  })
}

fn as_records(names: [List<u8>]) -> (List<Record>, List<u8>) {
  var items = List<Record>(), bytes = List<u8>()
  for name in names {
    start = bytes.size
    records.put(edit bytes, Record { parent: 0, value: 0, name_start: 0, end: name.size }, name)
    items.push(records.at(bytes, start))
  }

  (items, bytes)
}

test "names are in the order that a plain stable sort gives" (seed: u32) {
  names = any_names(seed)
  (items, bytes) = as_records(names)
  plain = List.filled_by(names.size, index => u32(index)).sorted_by(index => names[index][..])
  expect sort(items, bytes) == List.filled_by(plain.size, at => {
    Sorted { index: plain[at], is_repeat: at > 0 and names[plain[at]] == names[plain[at - 1]] }
  })
}

test "bins are in the order of their names, whatever the sample" (seed: u32, sample_seed: u32) {
  (names, sample) = (any_names(seed).sorted(), any_names(sample_seed))
  splitter = Splitter.new(sample.map(name => name[..]))
  bins = splitter.bins_of(as_records(names).1)
  expect bins.is_sorted() and bins == names.map(name => splitter.bin_of(name))
  expect bins.all(bin => bin < splitter.bin_count)
}
