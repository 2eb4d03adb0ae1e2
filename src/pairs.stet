// Walks one folder of two surveys side by side, pairing children by name.
import ./name_list { NameList }
import ./paths
import ./survey { Children, Item, Survey }

// How many names are decoded at a time.
const batch_size = 1 << 14

// What two surveys have at one path.
pub data Pair { before: Item?, after: Item? }

pub fn Pair.size_before(self) -> Int { @before?.size else 0 }
pub fn Pair.size_after(self) -> Int { @after?.size else 0 }
pub fn Pair.change(self) -> Int { @size_after() - @size_before() }

pub fn Pair.without_files(self) -> Pair {
  Pair {
    before: if @before?.is_folder == true { @before } else { none },
    after: if @after?.is_folder == true { @after } else { none },
  }
}

// A pair, and its whole path from the root.
pub data Located { path: List<u8>, pair: Pair }

// Returns none if neither survey has the path.
pub fn locate(edit before: Survey, edit after: Survey, path: [u8]) -> Located? {
  pair = Pair { before: before.find(path), after: after.find(path) }
  if pair.before is none and pair.after is none { return none }
  Located { path, pair }
}

// Returns the deepest folder that holds every file of both surveys.
pub fn common_folder(edit before: Survey, edit after: Survey) -> Located {
  var folder = Pair { before: before.root(), after: after.root() }, path = List<u8>()
  while only_subfolder(edit before, folder.before) is some((name, old_child))
      and only_subfolder(edit after, folder.after) is some((new_name, new_child))
      and name == new_name {
    paths.check_stored_name(name)
    path.push('/')
    path.extend(name)
    folder = Pair { before: old_child, after: new_child }
  }

  Located { path, pair: folder }
}

// Returns none unless the folder holds one folder and nothing else.
fn only_subfolder(edit disk: Survey, folder: Item?) -> (List<u8>, Item)? {
  var children = try children_of(edit disk, folder)
  if children.left != 1 { return none }
  item = try disk.next_child(edit children)
  if item.is_folder { named(edit disk, [item])[0] } else { none }
}

// Visits each name that either folder has, in order. A file or a missing item has no children.
pub fn each_child(
  edit before: Survey,
  edit after: Survey,
  folder: Pair,
  batch: Size = batch_size,
  visit: fn([u8], Pair),
) {
  var left = Side.new(edit before, folder.before, batch)
  var right = Side.new(edit after, folder.after, batch)
  while left.item is not none or right.item is not none {
    if right.item is none or (left.item is not none and left.name().less(right.name())) {
      visit(left.name(), Pair { before: left.item, after: none })
      left.advance(edit before)
    } else if left.item is none or left.name() != right.name() {
      visit(right.name(), Pair { before: none, after: right.item })
      right.advance(edit after)
    } else {
      visit(left.name(), Pair { before: left.item, after: right.item })
      left.advance(edit before)
      right.advance(edit after)
    }
  }
}

// Returns the children that are larger than `floor` in either survey, in the order of their names.
// It looks each up, which costs as much as pairing `lookup_cost` children in `each_child`, so it
// returns none if that would be quicker.
pub fn children_above(
  edit before: Survey,
  edit after: Survey,
  folder: Pair,
  floor: Int,
  lookup_cost: Int,
) -> List<(List<u8>, Pair)>? {
  var found = Map<List<u8>, Pair>()
  (old_items, new_items) = (
    try items_above(edit before, folder.before, floor, lookup_cost),
    try items_above(edit after, folder.after, floor, lookup_cost),
  )
  for (name, item) in named(edit before, old_items) {
    found[name] = Pair { before: item, after: none }
  }

  for (name, item) in named(edit after, new_items) {
    found.get_or_insert(name, Pair { before: none, after: none }).after = item
  }

  found
    .map((name, pair) => {
      (
        copy name,
        Pair {
          before: pair.before else child(edit before, folder.before, name),
          after: pair.after else child(edit after, folder.after, name),
        },
      )
    })
    .sorted_by(((name, _)) => name[..])
}

fn items_above(edit disk: Survey, folder: Item?, floor: Int, lookup_cost: Int) -> List<Item>? {
  var children = children_of(edit disk, folder) else return List()
  var items = List<Item>(), budget = children.left
  while disk.next_child(edit children) is some(item) {
    if item.size <= floor { continue }
    budget -= lookup_cost
    if budget < 0 { return none }
    items.push(item)
  }

  items
}

fn named(edit disk: Survey, items: [Item]) -> List<(List<u8>, Item)> {
  names = disk.names_at(items.map(item => item.name_slot))
  List.filled_by(items.size, index => (copy names.at(index), items[index]))
}

fn child(edit disk: Survey, folder: Item?, name: [u8]) -> Item? {
  disk.child_named(try folder, name)
}

fn children_of(edit disk: Survey, folder: Item?) -> Children? {
  if folder is some(item) and item.is_folder { disk.children(item) } else { none }
}

// One survey's child that's next to be paired. Ids differ between surveys, so its name is decoded.
type Side {
  rest: Children?,
  batch: Size,
  item: Item? = none,
  names: NameList = NameList.new(),
  names_used: Size = 0,
}

fn Side.new(edit disk: Survey, folder: Item?, batch: Size) -> Side {
  var side = Side { rest: children_of(edit disk, folder), batch }
  side.advance(edit disk)
  side
}

fn Side.name(self) -> [u8] { @names.at(@names_used - 1) }

fn Side.advance(edit self, edit disk: Survey) {
  edit children = @rest else return
  if @names_used == @names.count() {
    @names = disk.names_at(List.filled_by(min(children.left, @batch), i => children.name_slot + i))
    @names_used = 0
  }

  @item = disk.next_child(edit children)
  @names_used += 1
}
