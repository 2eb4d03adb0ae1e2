// Sorts names in two stages. A sample divides them among bins that each fit in a core's cache, and
// each bin is then sorted by itself.
part proofs/name_sort

import sorted/numbers
import ./records { Record, byte_at, is_key }

const samples_per_bin = 8

// Names that agree for this many bytes go in one bin, however large it gets.
const deepest_split = 256

const group_size = 64  // How many records are placed at a time.

// A choice among targets, by eight bytes of a name. Each takes the keys up to its own limit, and
// the last limit is the largest key.
data Fork { start: u32, count: u32 }

type Target = bin(u32) | fork(Fork)

// Its bins are numbered in the order of their names, and equal names have the same bin.
pub type Splitter {
  limits: List<u64> = [],
  targets: List<Target> = [],
  root: Fork = Fork { start: 0, count: 0 },
  pub readonly bin_count: Size = 0,
}

pub fn Splitter.new(take samples: List<[u8]>) -> Splitter {
  samples.sort_by(name => name)
  var splitter = Splitter {}
  splitter.root = splitter.add_fork(samples, 0)
  splitter
}

// The samples agree up to `depth`.
fn Splitter.add_fork(edit self, samples: [[u8]], depth: Size) -> Fork {
  var choices = List<(u64, Target)>(), waiting = 0
  for alike in samples.chunks_by(name => records.key(name, depth, name.size)) {
    (first, last) = (alike[0], alike[alike.size - 1])
    key = records.key(first, depth, first.size)
    waiting += alike.size
    if waiting < samples_per_bin { continue }
    waiting = 0
    is_common = alike.size >= 2 * samples_per_bin
    if is_common and key > 0 { choices.push((key - 1, @add_bin())) }
    if is_common and first != last and depth < deepest_split {
      choices.push((key, :fork(@add_fork(alike, depth + 8))))
    } else {
      choices.push((key, @add_bin()))
    }
  }

  choices.push((u64.max_value(), @add_bin()))
  fork = Fork { start: u32(@limits.size), count: u32(choices.size) }
  for (limit, target) in choices {
    @limits.push(limit)
    @targets.push(target)
  }

  fork
}

fn Splitter.add_bin(edit self) -> Target {
  @bin_count += 1
  :bin(u32(@bin_count - 1))
}

// One step of a binary search, which compiles to no branch.
inline fn narrow(limits: [u64], place: Int, half: Int, key: u64) -> Int {
  middle = place + half
  if limits[middle - 1] < key { middle } else { place }
}

inline fn Splitter.search(self, fork: Fork, key: u64) -> Target {
  var place = Int(fork.start), left = Int(fork.count)
  while left > 1 {
    place = narrow(@limits, place, left >> 1, key)
    left -= left >> 1
  }

  @targets[place]
}

// Searches the root for four keys side by side. As an array, they'd be vectorized and slower.
inline fn Splitter.search_four(self, keys: [u64], edit places: [u32]) {
  (limits, start) = (@limits[..], Int(@root.start))
  var a = start, b = start, c = start, d = start, left = Int(@root.count)
  while left > 1 {
    half = left >> 1
    a = narrow(limits, a, half, keys[0])
    b = narrow(limits, b, half, keys[1])
    c = narrow(limits, c, half, keys[2])
    d = narrow(limits, d, half, keys[3])
    left -= half
  }

  (places[0], places[1], places[2], places[3]) = (u32(a), u32(b), u32(c), u32(d))
}

// Follows a name to its bin, from the target that its first `known` bytes led to.
inline fn Splitter.follow(
  self,
  first: Target,
  known: Int,
  text: [u8],
  start: Int,
  end: Int,
) -> u32 {
  var target = first, at = start + known
  loop {
    match target {
      :bin(bin) => return bin
      :fork(fork) => target = @search(fork, records.key(text, at, end))
    }

    at += 8
  }
}

pub fn Splitter.bin_of(self, name: [u8]) -> u32 { @follow(:fork(@root), 0, name, 0, name.size) }

// Returns the bin of each record. Meanwhile it starts loading the bytes that are `coming` next.
pub simd fn Splitter.bins_of(self, bytes: [u8], coming: [u8] = []) -> List<u32> {
  var bins = List<u32>(), at = 0
  var keys = [u64(0); group_size], places = [u32(0); group_size], names = [(0, 0); group_size]
  bins.reserve(4 * group_size)
  while at < bytes.size {
    var count = 0
    while count < group_size and at < bytes.size {
      record = records.at(bytes, at)
      keys[count] = records.key(bytes, record.name_start, record.end)
      names[count] = (record.name_start, record.end)
      (at, count) = (record.end, count + 1)
    }

    for k in 0..count by 4 {
      for ahead in [-64, 0, 64] { coming.prefetch(names[k].1 + ahead) }
      @search_four(keys[k..k + 4], edit places[k..k + 4])
    }

    for k in 0..count {
      bins.push(@follow(@targets[places[k]], 8, bytes, names[k].0, names[k].1))
    }
  }

  bins
}

// `is_repeat` says that its name is the same as the one before.
pub data Sorted { index: u32, is_repeat: Bool = false }

// Some neighbors in the order, whose names agree up to `depth`.
data Tie { start: Size, end: Size, depth: Size }

pub spec fn name_of(items: [Record], text: [u8], index: Int) -> [u8] {
  item = items.get(index) else return []
  if 0 <= item.name_start <= item.end <= text.size { text[item.name_start..item.end] } else { [] }
}

// Each record's name is in the text, and has no 0.
pub spec fn have_names(items: [Record], text: [u8]) -> Bool {
  every index, item in items {
    0 <= item.name_start <= item.end <= text.size and not name_of(items, text, index).has(0)
  }
}

// By name, and then by index.
pub spec fn comes_before(items: [Record], text: [u8], a: Int, b: Int) -> Bool {
  (first, second) = (name_of(items, text, a), name_of(items, text, b))
  first.less(second) or (first == second and a < b)
}

// Returns the records' indexes in the order of their names. Equal names keep their order.
pub simd fn sort(items: [Record], text: [u8]) -> List<Sorted> {
  claim result.size == items.size
  claim if have_names(items, text) {
    every j, place in result {
      place.index < items.size
        and (every i in 0..j { comes_before(items, text, result[i].index, place.index) })
        and place.is_repeat
          == (j > 0
            and name_of(items, text, result[j - 1].index) == name_of(items, text, place.index))
    }
  }

  var order = List.filled_by(items.size, index => Sorted { index: u32(index) })
  if items.size < 2 { return order }
  var all_keys = List.filled(items.size, u64(0))
  var ties: List<Tie> = [Tie { start: 0, end: items.size, depth: 0 }]

  // Each round sorts plain numbers, which have a few bytes of a name and then its index.
  index_bits = u32(items.size).bit_width().round_up(8)
  spec has_names = have_names(items, text)
  while not ties.is_empty() {
    invariant if has_names { is_sorted_but_for(ties, order, items, text) }

    spec old_order = order
    tie = ties.remove(ties.size - 1)
    spec others = ties
    break_tie(
      items,
      text,
      tie,
      index_bits,
      edit order,
      edit all_keys[..tie.end - tie.start],
      edit ties,
    )
    proof if has_names {
      round_keeps_order(old_order, order, others, tie, ties[others.size..], items, text)
    }
  }

  order
}

// Puts a tie in order by the next few bytes of its names, and adds the smaller ties that are left.
inline fn break_tie(
  items: [Record],
  text: [u8],
  tie: Tie,
  index_bits: Int,
  edit order: [Sorted],
  edit keys: [u64],
  edit ties: List<Tie>,
) {
  proved require keys.size == tie.end - tie.start and index_bits is 8 | 16 | 24 | 32
  claim (old ties).is_prefix_of(ties)
  claim if can_break(tie, old order, items, text, index_bits) {
    is_rearranged(old order, order, tie)
      and is_sorted_in(tie.start, tie.end, ties[old ties.size..], order, items, text)
  }

  spec (is_sound, known) = (can_break(tie, order, items, text, index_bits), ties.size)
  depth = load_keys(items, text, order[tie.start..tie.end], tie.depth, edit keys) else {
    mark_repeats(edit order, tie.start, tie.end)
    return
  }

  sort_by_keys(edit order[tie.start..tie.end], edit keys, index_bits)
  spec by_keys = order
  prove if is_sound {
    has_sorted_keys(order, tie, keys, index_bits, depth, items, text)
  }

  var run_start = 0
  for at, key in keys {
    invariant if at == keys.size { run_start == at }

    invariant if 0 < run_start < keys.size {
      keys[run_start - 1] >> index_bits != keys[run_start] >> index_bits
    }

    if at + 1 < keys.size and key >> index_bits == keys[at + 1] >> index_bits { continue }
    run = Tie {
      start: tie.start + run_start,
      end: tie.start + at + 1,
      depth: depth + 8 - index_bits / 8,
    }

    has_ended = (key >> index_bits) & 255 == 0
    spec (old_order, old_ties) = (order, ties[known..])
    proof if is_sound {
      run_is_next(by_keys, tie, keys, index_bits, depth, run, items, text)
    }

    if at > run_start {
      if has_ended { mark_repeats(edit order, run.start, run.end) } else { ties.push(run) }
    }

    proof if is_sound {
      run_keeps_order(
        by_keys,
        old_order,
        order,
        tie.start,
        run,
        has_ended,
        old_ties,
        ties[known..],
        items,
        text,
      )
    }

    run_start = at + 1
  }
}

inline fn mark_repeats(edit order: [Sorted], start: Int, end: Int) {
  claim has_repeats(old order, order, start, end)

  for edit place in order[start + 1..end] { place.is_repeat = true }
}

// Puts each place's index in the low bits of its key, and sorts both by that.
inline fn sort_by_keys(edit tied: [Sorted], edit keys: [u64], index_bits: Int) {
  proved require keys.size == tied.size and index_bits is 8 | 16 | 24 | 32
  claim if can_tag(old tied, index_bits) { is_tagged(old tied, old keys, tied, keys, index_bits) }

  for at, edit key in keys {
    key = ((key >> index_bits) << index_bits) | u64(tied[at].index)
  }

  spec unsorted = keys
  sort_keys(edit keys)
  for at, key in keys {
    invariant every i in 0..tied.size {
      tied[i].is_repeat == (old tied)[i].is_repeat
        and (i >= at or tied[i].index == index_in(keys[i], index_bits))
    }

    tied[at].index = u32(key & ((u64(1) << index_bits) - 1))
  }

  proof if can_tag(old tied, index_bits) {
    tags_follow_keys(old tied, old keys, unsorted, tied, keys, index_bits)
  }
}

// Loads keys from about where the names first differ, and returns that depth, or none if they
// don't.
inline fn load_keys(
  items: [Record],
  text: [u8],
  tied: [Sorted],
  known: Size,
  edit keys: [u64],
) -> Size? {
  proved require keys.size == tied.size
  claim if have_names(items, text) and all_agree(tied, known, items, text) {
    match result {
      some(depth) =>
        all_agree(tied, depth, items, text) and are_keys(keys, tied, depth, items, text)
      none => are_all_equal(tied, items, text)
    }
  }

  var depth = known
  spec is_sound = have_names(items, text) and all_agree(tied, known, items, text)
  loop {
    var in_any = u64(0), in_all = u64.max_value()
    for at, place in tied {
      invariant if is_sound {
        every i in 0..at { is_key(keys[i], name_of(items, text, tied[i].index), depth) }
      }

      item = items[place.index]
      key = records.key(text, item.name_start + depth, item.end)
      keys[at] = key
      in_any |= key
      in_all &= key
    }

    same_bytes = (in_any ^ in_all).leading_zeros() / 8
    if same_bytes < 2 { return depth }
    proof if is_sound {
      same_bytes_agree(keys, tied, depth, in_all, in_any, same_bytes, items, text)
    }

    if same_bytes == 8 and in_any & 255 == 0 { return none }
    depth += same_bytes
  }
}

inline fn sort_keys(edit keys: [u64]) {
  claim is_permutation(keys, old keys)
  claim every j in 0..keys.size {
    every i in 0..j { keys[i] <= keys[j] }
  }

  if keys.size > 2 { return numbers.sort_u64s(edit keys) }
  (keys[0], keys[1]) = (min(keys[0], keys[1]), max(keys[0], keys[1]))
}
