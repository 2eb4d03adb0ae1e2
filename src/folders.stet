// Numbers a listing's folders as they're met, each after the one that it's in. The root is 0.
//
// A folder is found by its whole path, in one step however deep it is. A path here has a slash
// after each name and none before the first, so the root's is empty.

import ./name_list { NameList }

// A folder that was met along with one inside it shares that one's bytes.
data Folder { start: Size, end: Size, parent: u32 }

// An empty slot has a hash of 0. It says where the path is too, which saves a wait for memory.
data Slot { hash: u32 = 0, number: u32 = 0, start: Size = 0, end: Size = 0 }

pub type Folders { seed: u64, paths: List<u8>, folders: List<Folder>, slots: List<Slot> }

// The seed only decides which paths collide. A random one keeps a listing from choosing them.
pub fn Folders.new(seed: u64) -> Folders {
  var all = Folders { seed, paths: [], folders: [], slots: List.filled(16, Slot {}) }
  _ = all.push(Folder { start: 0, end: 0, parent: 0 }, all.hash([]))
  all
}

pub fn Folders.count(self) -> Size { @folders.size }

pub fn Folders.parent(self, number: u32) -> u32 { @folders[number].parent }

pub inline fn Folders.path(self, number: u32) -> [u8] {
  @paths[@folders[number].start..@folders[number].end]
}

// The root has none.
pub fn Folders.name(self, number: u32) -> [u8] {
  path = @path(number)
  path[parent_size(path)..path.size - 1]
}

fn parent_size(path: [u8]) -> Size { (path[..path.size - 1].find_last('/') else -1) + 1 }

// Has taken in the first `done` bytes, so it can go on from one path to a longer one.
type Hasher { seed: u64, state: u64, done: Size = 0 }

fn Folders.hasher(self) -> Hasher {
  Hasher {
    seed: @seed ^ 0x9e37_79b9_7f4a_7c15,
    state: (@seed *% 0xbf58_476d_1ce4_e5b9) ^ 0x94d0_49bb_1331_11eb,
  }
}

inline fn Hasher.mix(self, low: u64, high: u64) -> u64 {
  (a, b) = (low ^ @seed, high ^ @state)
  (a *% b) ^ a.mul_high(b)
}

inline fn Hasher.hash(edit self, path: [u8]) -> u32 {
  while @done + 16 < path.size {
    @state = @mix(path.load_le64(@done), path.load_le64(@done + 8))
    @done += 16
  }

  mixed = if path.size >= 16 {
    @mix(path.load_le64(path.size - 16), path.load_le64(path.size - 8))
  } else {
    @mix(path.load_le64_padded(), path[path.size / 2..].load_le64_padded())
  }

  max(u32.wrap((mixed >> 32) ^ mixed ^ u64(path.size)), 1)
}

pub inline fn Folders.hash(self, path: [u8]) -> u32 {
  var hasher = @hasher()
  hasher.hash(path)
}

pub fn Folders.parent_hash(self, path: [u8]) -> u32 { @hash(path[..parent_size(path)]) }

inline fn Folders.first_slot(self, hash: u32) -> Int { Int(hash) & (@slots.size - 1) }

// Returns the first slot with this hash that passes a test.
inline fn Folders.search(self, hash: u32, is_wanted: fn(Slot) -> Bool) -> Slot? {
  var at = @first_slot(hash)
  loop {
    slot = @slots[at]
    if slot.hash == hash and is_wanted(slot) { return slot }
    if slot.hash == 0 { return none }
    at = (at + 1) & (@slots.size - 1)
  }
}

pub inline fn Folders.find(self, path: [u8], hash: u32) -> u32? {
  @search(hash, slot => @paths[slot.start..slot.end] == path)?.number
}

// A `find` waits for two loads in turn. These start them early.
pub inline fn Folders.prefetch_slot(self, hash: u32) {
  @slots.prefetch(@first_slot(hash))
  @slots.prefetch(@first_slot(hash) + 2)
}

pub inline fn Folders.prefetch_path(self, hash: u32) {
  slot = @search(hash, _ => true) else return
  @paths.prefetch(slot.start)
  @paths.prefetch(slot.end - 1)
}

// Adds some folders in order, and returns their numbers. Each has its own hash and then its
// parent's.
pub simd fn Folders.add_all(edit self, paths: NameList, hashes: [u32]) -> List<u32> {
  var numbers = List<u32>()
  for group in hashes.chunks(64) {
    for hash in group { @prefetch_slot(hash) }
    for hash in group { @prefetch_path(hash) }
    for at in 0..group.size by 2 {
      numbers.push(@add(paths.at(numbers.size), group[at], group[at + 1]))
    }
  }

  numbers
}

// Frees what only `find` and `add` need, which can't be called again.
pub fn Folders.close(edit self) { @slots = [] }

// Returns a folder's number. If it's new, it's added, along with any that are missing above it.
pub fn Folders.add(edit self, path: [u8], hash: u32, parent_hash: u32) -> u32 {
  if @find(path, hash) is some(number) { return number }
  start = @paths.size
  @paths.extend(path)
  above = path[..parent_size(path)]
  parent = @find(above, parent_hash) else @add_missing(above, start)
  @push(Folder { start, end: start + path.size, parent }, hash)
}

// The path's bytes are at `start` already. This takes time in proportion to their number.
fn Folders.add_missing(edit self, path: [u8], start: Size) -> u32 {
  var hasher = @hasher(), prefixes: List<(Size, u32)> = [(0, @hash([]))]
  var end = 0
  while end < path.size {
    end += path[end..].find_or_end('/') + 1
    prefixes.push((end, hasher.hash(path[..end])))
  }

  for known in reverse 0..prefixes.size {
    var number = @find(path[..prefixes[known].0], prefixes[known].1) else continue
    for (size, hash) in prefixes[known + 1..] {
      number = @push(Folder { start, end: start + size, parent: number }, hash)
    }

    return number
  }

  panic("the root is always there")
}

fn Folders.push(edit self, folder: Folder, hash: u32) -> u32 {
  if 4 * @folders.size >= 3 * @slots.size {
    old_slots = replace(edit @slots, List.filled(2 * @slots.size, Slot {}))
    for slot in old_slots {
      if slot.hash != 0 { @place(slot) }
    }
  }

  number = u32(@folders.size)
  @folders.push(folder)
  @place(Slot { hash, number, start: folder.start, end: folder.end })
  number
}

inline fn Folders.place(edit self, slot: Slot) {
  var at = @first_slot(slot.hash)
  while @slots[at].hash != 0 { at = (at + 1) & (@slots.size - 1) }
  @slots[at] = slot
}
