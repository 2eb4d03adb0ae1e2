// Sorts names in two stages. A sample divides them among bins that each fit in a core's cache, and
// each bin is then sorted by itself.
import sorted/numbers
import ./records { Record }

const samples_per_bin = 8

// Names that agree for this many bytes go in one bin, however large it gets.
const deepest_split = 256

const group_size = 64  // How many records are placed at a time.

// A choice among targets, by eight bytes of a name. Each takes the keys up to its own limit, and
// the last limit is the largest key.
data Fork { start: u32, count: u32 }

type Target = bin(u32) | fork(Fork)

// Its bins are numbered in the order of their names, and equal names have the same bin.
pub type Splitter {
  limits: List<u64> = [],
  targets: List<Target> = [],
  root: Fork = Fork { start: 0, count: 0 },
  pub readonly bin_count: Size = 0,
}

pub fn Splitter.new(take samples: List<[u8]>) -> Splitter {
  samples.sort_by(name => name)
  var splitter = Splitter {}
  splitter.root = splitter.add_fork(samples, 0)
  splitter
}

// The samples agree up to `depth`.
fn Splitter.add_fork(edit self, samples: [[u8]], depth: Size) -> Fork {
  var choices = List<(u64, Target)>(), waiting = 0
  for alike in samples.chunks_by(name => records.key(name, depth, name.size)) {
    (first, last) = (alike[0], alike[alike.size - 1])
    key = records.key(first, depth, first.size)
    waiting += alike.size
    if waiting < samples_per_bin { continue }
    waiting = 0
    is_common = alike.size >= 2 * samples_per_bin
    if is_common and key > 0 { choices.push((key - 1, @add_bin())) }
    if is_common and first != last and depth < deepest_split {
      choices.push((key, :fork(@add_fork(alike, depth + 8))))
    } else {
      choices.push((key, @add_bin()))
    }
  }

  choices.push((u64.max_value(), @add_bin()))
  fork = Fork { start: u32(@limits.size), count: u32(choices.size) }
  for (limit, target) in choices {
    @limits.push(limit)
    @targets.push(target)
  }

  fork
}

fn Splitter.add_bin(edit self) -> Target {
  @bin_count += 1
  :bin(u32(@bin_count - 1))
}

// One step of a binary search, which compiles to no branch.
inline fn narrow(limits: [u64], place: Int, half: Int, key: u64) -> Int {
  middle = place + half
  if limits[middle - 1] < key { middle } else { place }
}

inline fn Splitter.search(self, fork: Fork, key: u64) -> Target {
  var place = Int(fork.start), left = Int(fork.count)
  while left > 1 {
    place = narrow(@limits, place, left >> 1, key)
    left -= left >> 1
  }

  @targets[place]
}

// Searches the root for four keys side by side. As an array, they'd be vectorized and slower.
inline fn Splitter.search_four(self, keys: [u64], edit places: [u32]) {
  (limits, start) = (@limits[..], Int(@root.start))
  var a = start, b = start, c = start, d = start, left = Int(@root.count)
  while left > 1 {
    half = left >> 1
    a = narrow(limits, a, half, keys[0])
    b = narrow(limits, b, half, keys[1])
    c = narrow(limits, c, half, keys[2])
    d = narrow(limits, d, half, keys[3])
    left -= half
  }

  (places[0], places[1], places[2], places[3]) = (u32(a), u32(b), u32(c), u32(d))
}

// Follows a name to its bin, from the target that its first `known` bytes led to.
inline fn Splitter.follow(
  self,
  first: Target,
  known: Int,
  text: [u8],
  start: Int,
  end: Int,
) -> u32 {
  var target = first, at = start + known
  loop {
    match target {
      :bin(bin) => return bin
      :fork(fork) => target = @search(fork, records.key(text, at, end))
    }

    at += 8
  }
}

pub fn Splitter.bin_of(self, name: [u8]) -> u32 { @follow(:fork(@root), 0, name, 0, name.size) }

// Returns the bin of each record. Meanwhile it starts loading the bytes that are `coming` next.
pub simd fn Splitter.bins_of(self, bytes: [u8], coming: [u8] = []) -> List<u32> {
  var bins = List<u32>(), at = 0
  var keys = [u64(0); group_size], places = [u32(0); group_size], names = [(0, 0); group_size]
  bins.reserve(4 * group_size)
  while at < bytes.size {
    var count = 0
    while count < group_size and at < bytes.size {
      record = records.at(bytes, at)
      keys[count] = records.key(bytes, record.name_start, record.end)
      names[count] = (record.name_start, record.end)
      (at, count) = (record.end, count + 1)
    }

    for k in 0..count by 4 {
      for ahead in [-64, 0, 64] { coming.prefetch(names[k].1 + ahead) }
      @search_four(keys[k..k + 4], edit places[k..k + 4])
    }

    for k in 0..count {
      bins.push(@follow(@targets[places[k]], 8, bytes, names[k].0, names[k].1))
    }
  }

  bins
}

// `is_repeat` says that its name is the same as the one before.
pub data Sorted { index: u32, is_repeat: Bool = false }

// Some neighbors in the order, whose names agree up to `depth`.
data Tie { start: Size, end: Size, depth: Size }

// Returns the records' indexes in the order of their names. Equal names keep their order.
pub simd fn sort(items: [Record], text: [u8]) -> List<Sorted> {
  var order = List.filled_by(items.size, index => Sorted { index: u32(index) })
  var all_keys = List.filled(items.size, u64(0)), ties = List<Tie>()
  if items.size > 1 { ties.push(Tie { start: 0, end: items.size, depth: 0 }) }

  // Each round sorts plain numbers, which have a few bytes of a name and then its index.
  index_bits = u32(items.size).bit_width().round_up(8)
  while ties.pop() is some(tie) {
    edit keys = all_keys[..tie.end - tie.start]
    edit tied = order[tie.start..tie.end]
    depth = load_keys(items, text, tied, tie.depth, edit keys) else {
      for edit place in tied[1..] { place.is_repeat = true }
      continue
    }

    for at, edit key in keys {
      key = ((key >> index_bits) << index_bits) | u64(tied[at].index)
    }

    sort_keys(edit keys)
    var run_start = 0
    for at, key in keys {
      tied[at].index = u32(key & ((u64(1) << index_bits) - 1))
      if at + 1 < keys.size and (key ^ keys[at + 1]) >> index_bits == 0 { continue }
      if at > run_start {
        if (key >> index_bits) & 255 == 0 {  // These names have ended.
          for edit place in tied[run_start + 1..at + 1] { place.is_repeat = true }
        } else {
          ties.push(Tie {
            start: tie.start + run_start,
            end: tie.start + at + 1,
            depth: depth + 8 - index_bits / 8,
          })
        }
      }

      run_start = at + 1
    }
  }

  order
}

// Loads keys from about where the names first differ, and returns that depth, or none if they
// don't.
inline fn load_keys(
  items: [Record],
  text: [u8],
  tied: [Sorted],
  known: Size,
  edit keys: [u64],
) -> Size? {
  var depth = known
  loop {
    var in_any = u64(0), in_all = u64.max_value()
    for at, place in tied {
      key = records.key(text, items[place.index].name_start + depth, items[place.index].end)
      keys[at] = key
      in_any |= key
      in_all &= key
    }

    same_bytes = (in_any ^ in_all).leading_zeros() / 8
    if same_bytes < 2 { return depth }
    if same_bytes == 8 and in_any & 255 == 0 { return none }
    depth += same_bytes
  }
}

inline fn sort_keys(edit keys: [u64]) {
  if keys.size > 2 { return numbers.sort_u64s(edit keys) }
  (keys[0], keys[1]) = (min(keys[0], keys[1]), max(keys[0], keys[1]))
}
