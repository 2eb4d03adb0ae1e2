// A survey file, which is read in place: only the folders and names that are asked for are decoded.
//
//   7 bytes     "SURVEY" and the format's version, 1
//   shape       the tree, as shape.stet describes
//   sizes       the running totals of the files' sizes, in depth-first order (totals.stet)
//   name ids    one for each 1 bit of the shape, so siblings are together and their ids rise. Each
//               is a running total, modulo the count of names
//   dictionary  the names (dictionary.stet)
//   4 bytes     the CRC-32 of all the above, little-endian
//
// Each of the four parts begins with its size, as a varint.
part proofs/survey

import io
import ./damage { Damage }
import ./dictionary { Dictionary }
import ./region { Region, after_part, first_part }
import ./model { Node, file_sizes_of, shape_of }
import ./name_list { NameList }
import ./outcome
import ./paths
import ./shape { Position, Shape }
import ./totals { Totals }

pub const magic = "SURVEY"
pub const version: u8 = 1

pub type Survey { pub shape: Shape, sizes: Totals, name_ids: Totals, pub names: Dictionary }

// A file or a folder.
pub type Item {
  pub readonly is_folder: Bool,
  pub readonly size: Int,
  pub readonly name_slot: Int,  // Its place among the name ids. The root has no name, and has -1.
  start: Position,
  end: Position,
} where size >= 0

// The survey's shape and sizes are those of this tree.
pub spec fn Survey.stores(self, root: Node) -> Bool {
  root.is_folder()
    and root.file_sizes().size < 1 << 31
    and @shape.has(Position {}, [root])
    and @shape.end.is_after(Position {}, [root])
    and @sizes.stores(root.file_sizes())
}

// The item is this node of the tree, so its size is exactly the sum of the files beneath it.
pub spec fn Item.stands_for(self, node: Node, root: Node) -> Bool {
  are_between(@start, @end, [node], root)
    and @is_folder == node.is_folder()
    and @size == node.size()
    and @adds_up(root.file_sizes())
}

// These nodes are the ones that are still to come.
pub spec fn Children.stand_for(self, nodes: [Node], root: Node) -> Bool {
  @left == nodes.size and are_between(@start, @folder_end, nodes, root)
}

// The first two parts of the file, which is given without its checksum, are this tree's.
pub spec fn is_survey_of(bytes: [u8], root: Node) -> Bool {
  bytes.size > magic.size
    and root.file_sizes().size < 1 << 31
    and shape.is_shape_of(first_part(bytes[magic.size + 1..]), root)
    and totals.is_encoding(first_part(after_part(bytes[magic.size + 1..])), root.file_sizes())
}

// Every byte is checked, but none is kept.
pub fn Survey.open(bytes: Region) -> Survey {
  claim every root: Node {
    if succeeds and bytes.is_in_memory() and is_survey_of(bytes.bytes()[..bytes.size - 4], root) {
      result.stores(root)
    }
  }

  (covered, checksum) = split_checksum(bytes)
  if covered.crc32() != checksum { fail Damage.bad_checksum }
  open_parts(covered)
}

// The survey at this index is damaged. With none, it may be any of them.
pub data Damaged { index: Size?, damage: Damage }

// When the checksums are worked out. A short question can be answered on one core while the others
// do that. One that's long is asked afterward, so that it can have every core.
pub type Check = alongside | first

// Asks a question of some surveys. Neither its answer nor its failure is passed on unless every
// byte of them is sound.
pub fn ask<T: Copy + Owned, E: Copy>(
  files: [Region],
  check: Check = :alongside,
  question: concurrent fn(edit [Survey]) -> T fails E | Damage | io.Error,
) -> T {
  (covered, expected) = split_checksums(files)
  match check {
    :first => {
      compare_checksums(region.crc32s(covered), expected)
      answer(covered, question)
    }
    :alongside => {
      (found, held) =
        region.crc32s_during(covered, () => outcome.of(() => answer(covered, question)))
      compare_checksums(found, expected)
      outcome.pass_on(held)
    }
  }
}

fn split_checksums(files: [Region]) -> (List<Region>, List<u32>) {
  var covered = List<Region>(), expected = List<u32>()
  for index, bytes in files {
    (body, checksum) = split_checksum(bytes) catch Damage(damage) {
      // Of several surveys that can't be used, the first is named. So far, only the earlier ones'
      // headers have been looked at.
      fail first_damaged(files[..index]) else Damaged { index, damage }
    }

    covered.push(body)
    expected.push(checksum)
  }

  (covered, expected)
}

fn first_damaged(files: [Region]) -> Damaged? {
  for index, bytes in files {
    _ = Survey.open(bytes) catch Damage(damage) { return Damaged { index, damage } }
  }

  none
}

fn compare_checksums(found: [u32], expected: [u32]) {
  for index, checksum in found {
    if checksum != expected[index] { fail Damaged { index, damage: :bad_checksum } }
  }
}

fn answer<T: Owned, E>(
  covered: [Region],
  question: fn(edit [Survey]) -> T fails E | Damage | io.Error,
) -> T {
  var disks = List.filled_by(
    covered.size,
    index => open_parts(covered[index]) catch Damage(damage) { fail Damaged { index, damage } },
  )
  question(edit disks) catch Damage(damage) { fail Damaged { index: none, damage } }
}

// Checks the header. Returns the bytes that the checksum covers, and what it should be.
fn split_checksum(bytes: Region) -> (Region, u32) {
  claim if succeeds { bytes.size >= 4 }
  claim if succeeds and bytes.is_in_memory() { result.0.holds(bytes.bytes()[..bytes.size - 4]) }

  header = bytes.bytes_at(0, magic.size + 1)
  if not header.starts_with(magic) { fail Damage.not_a_survey }
  if header.get(magic.size) is some(found) and found != version { fail Damage.other_version }
  end = bytes.size - 4
  if end <= magic.size { fail Damage.bad_checksum }
  (bytes.between(0, end), bytes.bytes_at(end, 4).load_le32(0))
}

fn open_parts(bytes: Region) -> Survey {
  claim every root: Node {
    if succeeds and bytes.is_in_memory() and is_survey_of(bytes.bytes(), root) {
      result.stores(root)
    }
  }

  (shape_bytes, after_shape) = bytes.between(magic.size + 1, bytes.size).cut_part()
  tree_shape = Shape.open(shape_bytes)
  (size_bytes, after_sizes) = after_shape.cut_part()
  sizes = Totals.open(size_bytes, tree_shape.end.files)

  (id_bytes, after_ids) = after_sizes.cut_part()
  name_ids = Totals.open(id_bytes, tree_shape.end.ones)
  (name_bytes, rest) = after_ids.cut_part()
  names = Dictionary.open(name_bytes)
  if rest.size > 0 or (names.count == 0 and name_ids.count > 0) { fail Damage.bad_layout }
  Survey { shape: tree_shape, sizes, name_ids, names }
}

pub fn Survey.root(edit self) -> Item {
  claim every root: Node {
    if (old self).stores(root) { succeeds and @stores(root) and result.stands_for(root, root) }
  }

  prove every root: Node {
    if @stores(root) { is_whole(root, @shape.end) }
  } by {
    root_is_whole(self, root)
  }

  size = @sizes.sum_of_first(@sizes.count)
  Item { is_folder: true, size, name_slot: -1, start: Position {}, end: @shape.end }
}

// How many files are beneath a folder. For a file, it's 1.
pub fn Item.file_count(self) -> Int { @end.files - @start.files }

// Files are numbered from 0 in the order of their paths. These bound those at or beneath it.
pub fn Item.first_file(self) -> Int { @start.files }
pub fn Item.end_file(self) -> Int { @end.files }

// Given the size of each of the survey's files, the item's is the sum of its own.
pub spec fn Item.adds_up(self, sizes: [Int]) -> Bool {
  0 <= @first_file() <= @end_file() <= sizes.size
    and @size == sizes[@first_file()..@end_file()].sum()
}

// Within one survey, this rises in the order of items' paths.
pub fn Item.order(self) -> Int { @start.bit }

// The shape was one whole tree when it was opened. But it's read again as it's needed, and if the
// file has been written into since then, it may lead to files or names that aren't there.
inline fn check_range(start: Int, end: Int, count: Size) {
  if not 0 <= start <= end <= count { fail Damage.bad_shape }
}

pub fn Survey.name_id(edit self, slot: Int) -> Int {
  check_range(slot, slot + 1, @name_ids.count)
  @name_ids.sum_of_first(slot + 1) % @names.count
}

// Adds the name ids of a folder's children, and returns where the first of them starts.
pub fn Survey.add_name_ids(edit self, folder: Position, edit ids: List<u32>) -> Position {
  (count, first_child) = @shape.enter(folder)
  check_range(folder.ones, folder.ones + count, @name_ids.count)
  var base = 0  // Siblings' ids rise, so this seldom has to divide.
  for slot in folder.ones..folder.ones + count {
    total = @name_ids.sum_of_first(slot + 1)
    if not 0 <= total - base < @names.count { base = total - total % @names.count }
    ids.push(u32(total - base))
  }

  first_child
}

// Returns the sizes of some files, by their numbers.
pub fn Survey.file_sizes(self, first: Int, count: Size) -> List<Int> {
  claim every root: Node {
    if @stores(root) and 0 <= first and first + count <= root.file_sizes().size {
      succeeds and result == root.file_sizes()[first..first + count]
    }
  }

  check_range(first, first + count, @sizes.count)
  var sizes = copy @sizes, before = sizes.sum_of_first(first), found = List.filled(count, 0)
  for index in 0..count {
    invariant every root: Node {
      if @stores(root) {
        all = root.file_sizes()
        sizes.stores(all)
          and before == all[..first + index].sum()
          and found[..index] == all[first..first + index]
      }
    }

    after = sizes.sum_of_first(first + index + 1)
    prove every root: Node {
      if @stores(root) {
        root.file_sizes()[first + index] == after - before and after >= before
      }
    }

    if after < before { fail Damage.bad_totals }
    found[index] = after - replace(edit before, after)
  }

  found
}

// Returns the names in the order of the slots, but reads both parts of the file in their own order.
pub fn Survey.names_at(edit self, slots: [Int]) -> NameList {
  var ids = List.filled(slots.size, 0), indexes = List.filled_by(slots.size, index => index)
  if not slots.is_sorted() { indexes.sort_by_int(index => slots[index]) }
  for index in indexes { ids[index] = @name_id(slots[index]) }
  if ids.is_sorted() { return @names.names_of(ids) }

  var distinct = ids.sorted(), names = NameList.new()
  distinct.dedup()
  decoded = @names.names_of(distinct)
  for id in ids {
    names.push(decoded.at(distinct.partition_point(other => other < id)))
  }

  names
}

// A folder's children that are still to come, in the order of their names.
pub type Children {
  pub readonly left: Int,
  pub readonly name_slot: Int,
  start: Position,
  folder_end: Position,
}

pub fn Survey.children(edit self, folder: Item) -> Children {
  require folder.is_folder
  claim @is_same_as(old self)
  claim every root: Node {
    every node: Node {
      if (old self).stores(root) and folder.stands_for(node, root) {
        succeeds and result.stand_for(node.children, root)
      }
    }
  }

  proof folder_can_be_entered(self, folder.start, folder.end)
  (left, start) = @shape.enter(folder.start)
  Children { left, name_slot: folder.start.ones, start, folder_end: folder.end }
}

fn Children.pass(edit self, count: Int, end: Position) {
  @left -= count
  @name_slot += count
  @start = end
}

fn Survey.skip(edit self, edit children: Children, count: Int) {
  claim @is_same_as(old self)
  claim every root: Node {
    every nodes: List<Node> {
      if can_pass(old self, old children, count, nodes, root) {
        succeeds and has_passed(old children, children, count, nodes, root)
      }
    }
  }

  proof siblings_can_be_passed(self, children, count)

  // The last child ends where its folder does, so a long chain of folders isn't scanned twice.
  end = if count == children.left {
    children.folder_end
  } else {
    @shape.skip(children.start, count)
  }

  children.pass(count, end)
}

pub inline fn Survey.next_child(edit self, edit children: Children) -> Item? {
  claim every root: Node {
    every nodes: List<Node> {
      if (old self).stores(root) and (old children).stand_for(nodes, root) {
        succeeds and @stores(root) and match result {
          none => nodes.size == 0
          some(item) => nodes.size > 0
            and item.stands_for(nodes[0], root)
            and children.stand_for(nodes[1..], root)
        }
      }
    }
  }

  if children.left == 0 { return none }
  (name_slot, start) = (children.name_slot, children.start)
  spec (before, first) = (self, children)
  proof siblings_can_be_passed(self, children, 1)
  proof first_child_is_there(self, children)
  is_folder = @shape.has_children(start)
  if is_folder { @skip(edit children, 1) } else { children.pass(1, start.after_files(1)) }
  prove every root: Node {
    every nodes: List<Node> {
      if can_pass(before, first, 1, nodes, root) {
        @stores(root)
          and is_folder == nodes[0].is_folder()
          and has_passed(first, children, 1, nodes, root)
          and is_one_subtraction(start, children.start, nodes[0], root)
      }
    }
  } by {
    prove has_passed(first, children, 1, nodes, root) and nodes[..1] == [nodes[0]]
    size_is_one_subtraction(start, children.start, nodes[0], root)
  }

  check_range(start.files, children.start.files, @sizes.count)
  bytes_before = @sizes.sum_of_first(start.files)
  bytes_after = @sizes.sum_of_first(children.start.files)
  if bytes_after < bytes_before { fail Damage.bad_totals }
  Item { is_folder, size: bytes_after - bytes_before, name_slot, start, end: children.start }
}

// These bound the files that are still to come.
pub fn Children.first_file(self) -> Int { @start.files }
pub fn Children.end_file(self) -> Int { @folder_end.files }

// Passes the files that come before the next folder.
pub fn Survey.skip_files(edit self, edit children: Children, most: Int = Int.max_value()) {
  claim @is_same_as(old self)
  claim every root: Node {
    every nodes: List<Node> {
      if (old self).stores(root) and (old children).stand_for(nodes, root) and most >= 0 {
        succeeds
          and 0 <= children.left <= nodes.size
          and children.stand_for(nodes[nodes.size - children.left..], root)
      }
    }
  }

  proof siblings_are_there(self, children)
  count = @shape.leading_files(children.start, min(children.left, most))
  children.pass(count, children.start.after_files(count))
}

// Passes the next child, and returns its children if it's a folder. It reads no sizes.
pub fn Survey.enter_next(edit self, edit children: Children) -> Children? {
  claim @is_same_as(old self)
  claim every root: Node {
    every nodes: List<Node> {
      if (old self).stores(root) and (old children).stand_for(nodes, root) and nodes.size > 0 {
        succeeds and children.stand_for(nodes[1..], root) and match result {
          none => not nodes[0].is_folder()
          some(inside) => inside.stand_for(nodes[0].children, root)
        }
      }
    }
  }

  if children.left == 0 { return none }
  folder = children.start
  spec (before, first) = (self, children)
  @skip(edit children, 1)
  prove every root: Node {
    every nodes: List<Node> {
      if can_pass(before, first, 1, nodes, root) {
        @stores(root) and are_between(folder, children.start, [nodes[0]], root)
      }
    }
  }

  proof folder_can_be_entered(self, folder, children.start)
  (left, start) = @shape.enter(folder)
  if left == 0 { return none }
  Children { left, name_slot: folder.ones, start, folder_end: children.start }
}

// Visits the number and size of files beneath a folder, as `Totals.each_above` does.
pub inline fn Survey.each_file_above(edit self, folder: Item, visit: fn(Int, Int) -> Int) {
  @sizes.each_above(folder.start.files, folder.end.files, visit)
}

// Returns the item at a path, which is spelled as in a listing.
pub fn Survey.find(edit self, path: [u8]) -> Item? {
  // Whichever item it finds has its exact size. That it's the one with this path is only tested.
  claim every root: Node {
    if (old self).stores(root) and succeeds {
      @stores(root)
        and if result is some(found) {
          any node: Node { found.stands_for(node, root) }
        }
    }
  }

  var item = @root()
  for part in path.split('/') {
    invariant every root: Node {
      if (old self).stores(root) {
        @stores(root) and any node: Node { item.stands_for(node, root) }
      }
    }

    if paths.is_name(part) { item = try @child_named(item, part) }
  }

  item
}

pub fn Survey.child_named(edit self, parent: Item, name: [u8]) -> Item? {
  claim every root: Node {
    every node: Node {
      if (old self).stores(root) and parent.stands_for(node, root) and succeeds {
        @stores(root)
          and if result is some(found) {
            any child in node.children { found.stands_for(child, root) }
          }
      }
    }
  }

  if not parent.is_folder { return none }
  var children = @children(parent), mark = @names.bookmark(), low = 0, high = children.left
  spec first = children
  while low < high {
    invariant @is_same_as(old self)
      and identical(children, first)
      and 0 <= low
      and high <= children.left

    middle = (low + high) / 2
    id = @name_id(children.name_slot + middle)
    @names.seek(edit mark, id)
    if mark.name() == name {
      @skip(edit children, middle)

      return @next_child(edit children)
    }

    if mark.name().less(name) { low = middle + 1 } else { high = middle }
  }

  none
}
