// Finds the strays beneath a folder: the items whose paths only one of two surveys has.
import ./damage { Damage }
import ./dictionary { Unpacked }
import ./paths
import ./survey { Children, Item, Survey }

// A kept folder is in both surveys. It's only listed because it leads to strays.
pub type Kind = file | folder | kept_folder

// Some of a survey's files in a row, by their numbers.
pub data Files { first: u32, end: u32 }

pub data Node {
  kind: Kind,
  size: Int,
  files: Files,
  name: u32,     // Its place among both surveys' names, so it can be compared with the other's.
  name_id: u32,  // Its place in its own survey's dictionary.
  depth: u32,
  parent: u32,
  end: u32,  // The first node that's past it and all that's inside it.
}

// The nodes are in the order of their paths, and the first is the folder that was searched.
pub type Strays { pub readonly nodes: List<Node>, names: Unpacked }

// The path is from the first node, and begins with /.
pub fn Strays.path_of(self, node: u32) -> List<u8> {
  paths.spell(node, at => {
    if at == 0 { return none }
    (Size(@nodes[at].parent), @names.at(@nodes[at].name_id))
  })
}

// Returns those that are gone, and those that are new.
pub fn find(
  edit before: Survey,
  edit after: Survey,
  old_folder: Item,
  new_folder: Item,
) -> (Strays, Strays) {
  require old_folder.is_folder and new_folder.is_folder

  var left = Walk { names: before.names.unpack(), item: old_folder }
  var right = Walk { names: after.names.unpack(), item: new_folder }
  rank_names(edit left, before.names.count, edit right, after.names.count)
  loop {
    if left.order() < right.order() {
      left.add(edit before, is_kept: false)
    } else if right.order() < left.order() {
      right.add(edit after, is_kept: false)
    } else if left.item.is_folder and right.item.is_folder {
      left.add(edit before, is_kept: true)
      right.add(edit after, is_kept: true)
    } else {
      left.advance(edit before)
      right.advance(edit after)
    }

    if left.open.is_empty() and right.open.is_empty() { return (left.finish(), right.finish()) }
  }
}

// Goes through one survey in depth-first order.
type Walk {
  names: Unpacked,
  ranks: List<u32> = [],  // For each name id, its place among both surveys' names.
  item: Item,
  name: u32 = 0,
  name_id: u32 = 0,
  open: List<OpenFolder> = [],
  // The name ids and ranks of the open folders' children that are still to come, the next last.
  coming: List<(u32, u32)> = [],
  nodes: List<Node> = [],
}

data OpenFolder { node: u32, rest: Children }

fn rank_names(edit left: Walk, left_count: Size, edit right: Walk, right_count: Size) {
  var rank = u32(0)
  while left.ranks.size < left_count or right.ranks.size < right_count {
    if right.ranks.size == right_count {
      left.rank_next(rank)
    } else if left.ranks.size == left_count or right.unranked().less(left.unranked()) {
      right.rank_next(rank)
    } else {
      if left.unranked() == right.unranked() { right.rank_next(rank) }
      left.rank_next(rank)
    }

    rank += 1
  }
}

fn Walk.unranked(self) -> [u8] { @names.at(u32(@ranks.size)) }

fn Walk.rank_next(edit self, rank: u32) {
  paths.check_stored_name(@unranked())
  @ranks.push(rank)
}

// Of two walks, the deeper one is in a folder that the other has left or never had, so it's behind.
fn Walk.order(self) -> (Int, u32) { (-@open.size, @name) }

// Lists the item, and goes on to what's inside it.
fn Walk.add(edit self, edit disk: Survey, is_kept: Bool) {
  node = u32(@nodes.size)
  @nodes.push(Node {
    kind: if is_kept { :kept_folder } else if @item.is_folder { :folder } else { :file },
    size: @item.size,
    files: Files { first: u32(@item.first_file()), end: u32(@item.end_file()) },
    name: @name,
    name_id: @name_id,
    depth: u32(@open.size),
    parent: @open.last()?.node else 0,
    end: node + 1,
  })

  if @item.is_folder { @open_folder(edit disk, node) }
  @advance(edit disk)
}

// The ranks are looked up together, so that the waits for memory overlap.
fn Walk.open_folder(edit self, edit disk: Survey, node: u32) {
  rest = disk.children(@item)
  ids = List.filled_by(rest.left, index => u32(disk.name_id(rest.name_slot + index)))
  for id in reverse ids { @coming.push((id, @ranks[id])) }
  @open.push(OpenFolder { node, rest })
}

fn Walk.advance(edit self, edit disk: Survey) {
  while edit @open.last() is some(folder) {
    if disk.next_child(edit folder.rest) is some(item) {
      // This only fails if the survey has been written into since the folder's end was found.
      if not item.first_file() < item.end_file() <= folder.rest.end_file() { fail Damage.bad_shape }
      @item = item
      (@name_id, @name) = @coming.remove(@coming.size - 1)
      return
    }

    @close_folder()
  }
}

fn Walk.close_folder(edit self) {
  node = @open.remove(@open.size - 1).node
  @nodes[node].end = u32(@nodes.size)
  if 0 < node == @nodes.size - 1 { @nodes.pop() }  // It led to no strays.
}

fn Walk.finish(take self) -> Strays { Strays { nodes: take @nodes, names: take @names } }
