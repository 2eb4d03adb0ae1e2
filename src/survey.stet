// A survey file, which is read in place: only the folders and names that are asked for are decoded.
//
//   7 bytes     "SURVEY" and the format's version, 1
//   shape       the tree, as shape.stet describes
//   sizes       the running totals of the files' sizes, in depth-first order (totals.stet)
//   name ids    one for each 1 bit of the shape, so siblings are together and their ids rise. Each
//               is a running total, modulo the count of names
//   dictionary  the names (dictionary.stet)
//   4 bytes     the CRC-32 of all the above, little-endian
//
// Each of the four parts begins with its size, as a varint.
import crc
import cursor
import ./damage { Damage }
import ./dictionary { Bookmark, Dictionary }
import ./listing
import ./shape { Position, Shape }
import ./totals { Totals }
import ./tree { Tree }

const magic = "SURVEY"
const version: u8 = 1

pub type Survey { shape: Shape, sizes: Totals, name_ids: Totals, pub readonly names: Dictionary }

// A file or a folder.
pub type Item {
  pub readonly is_folder: Bool,
  pub readonly size: Int,
  name_slot: Int,     // Its place among the name ids. The root has no name, and has -1.
  bytes_before: Int,  // The running total where it starts.
  start: Position,
  end: Position,
} where size >= 0

pub fn encode(tree: Tree) -> List<u8> {
  var out = concat([magic, [version]])
  cursor.put_length_prefixed(edit out, shape.encode(tree.child_counts))
  cursor.put_length_prefixed(edit out, totals.encode(tree.sizes))
  cursor.put_length_prefixed(edit out, totals.encode(name_steps(tree)))
  cursor.put_length_prefixed(edit out, dictionary.encode(tree.names))
  out.put_le32(crc.crc32(0, out))
  out
}

// Returns how far each name's id is above the one before, going around past the last name.
fn name_steps(tree: Tree) -> List<Int> {
  var previous = 0
  tree.child_names.map(id => {
    step = Int(id) - replace(edit previous, id)
    if step < 0 { step + tree.names.count() } else { step }
  })
}

pub fn Survey.open(bytes: [u8]) -> Survey {
  if not bytes.starts_with(magic) { fail Damage.not_a_survey }
  if bytes.get(magic.size) is some(found) and found != version { fail Damage.other_version }
  body = bytes.slice(magic.size + 1, bytes.size - 4) else fail Damage.bad_checksum
  if bytes.le32(bytes.size - 4) != crc.crc32(0, bytes[..bytes.size - 4]) {
    fail Damage.bad_checksum
  }

  var parts = cursor.new(body)
  tree_shape = Shape.open(next_part(edit parts))
  sizes = Totals.open(next_part(edit parts), tree_shape.end.files)
  name_ids = Totals.open(next_part(edit parts), tree_shape.end.ones)
  names = Dictionary.open(next_part(edit parts))
  if not parts.is_at_end() or (names.count == 0 and name_ids.count > 0) { fail Damage.bad_layout }
  Survey { shape: tree_shape, sizes, name_ids, names }
}

fn next_part(edit parts: cursor.Cursor) -> [u8] {
  parts.length_prefixed() catch _ { fail Damage.bad_layout }
}

pub fn Survey.root(self) -> Item {
  size = @sizes.sum_of_first(@sizes.count)
  Item {
    is_folder: true,
    size,
    name_slot: -1,
    bytes_before: 0,
    start: Position {},
    end: @shape.end,
  }
}

// How many files are beneath a folder. For a file, it's 1.
pub fn Item.file_count(self) -> Int { @end.files - @start.files }

// Within one survey, this rises in the order of items' paths.
pub fn Item.order(self) -> Int { @start.bit }

// The item can't be the root.
pub fn Survey.name_id(self, item: Item) -> Int {
  @name_ids.sum_of_first(item.name_slot + 1) % @names.count
}

pub fn Survey.name(self, item: Item) -> List<u8> {
  var mark = Bookmark.new()
  @names.seek(edit mark, @name_id(item))
  copy mark.name()
}

// A folder's children that are still to come, in the order of their names.
pub type Children {
  survey: read Survey,
  left: Int,
  name_slot: Int,
  bytes_before: Int,
  start: Position,
  folder_end: Position,
}

pub fn Survey.children(self, folder: Item) -> Children {
  require folder.is_folder

  (left, start) = @shape.enter(folder.start)
  Children {
    survey: self,
    left,
    name_slot: folder.start.ones,
    bytes_before: folder.bytes_before,
    start,
    folder_end: folder.end,
  }
}

pub Children is Iterator {
  fn next(edit self) -> Item? fails Damage {
    if @left == 0 { return none }

    // The last child ends where its folder does, so a long chain of folders isn't scanned twice.
    end = if @left == 1 { @folder_end } else { @survey.shape.skip(@start) }
    bytes_after = @survey.sizes.sum_of_first(end.files)
    if bytes_after < @bytes_before { fail Damage.bad_totals }
    item = Item {
      is_folder: @survey.shape.has_children(@start),
      size: bytes_after - @bytes_before,
      name_slot: @name_slot,
      bytes_before: @bytes_before,
      start: @start,
      end,
    }

    @left -= 1
    @name_slot += 1
    @bytes_before = bytes_after
    @start = end
    item
  }
}

// Returns the item at a path, which is spelled as in a listing.
pub fn Survey.find(self, path: [u8]) -> Item? {
  var item = @root()
  for part in path.split('/') {
    if listing.is_name(part) { item = try @child_named(item, part) }
  }

  item
}

fn Survey.child_named(self, parent: Item, name: [u8]) -> Item? {
  if not parent.is_folder { return none }
  id = try @names.find(name)
  for child in @children(parent) {
    if @name_id(child) == id { return child }
  }

  none
}
