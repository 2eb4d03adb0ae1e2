// Works out how many bytes a gone item shares with a new one.
//
// A file can't share more than the size of its largest namesake among the other survey's strays.
// That much of it is sharable. Only those bytes are looked at here, which changes no answer.
import ./damage { Damage }
import ./strays { Node }

const min_shared = 1_048_576

// To match, an item of this size has to share more than the result.
pub fn floor(size: Int) -> Int {
  claim every shared: Int {
    (shared > result) == (2 * shared > size and shared >= 1_048_576)
  }

  max(size / 2, min_shared - 1)
}

// One survey's stray files that have some name.
pub data Namesakes { count: u32 = 0, largest: Int = 0 }

// Returns them by name. A name that's past the end has none.
pub fn namesakes(nodes: [Node]) -> List<Namesakes> {
  var by_name = List<Namesakes>()
  for node in nodes {
    if node.kind != :file { continue }
    by_name.grow_to(node.name + 1, Namesakes {})
    edit same = by_name[node.name]
    same = Namesakes { count: same.count + 1, largest: max(same.largest, node.size) }
  }

  by_name
}

// One survey's strays, with what each could share.
pub type Contents {
  pub readonly nodes: [Node],
  sums: List<Int>,  // The sharable bytes that come before each node, and then all of them.
  // Folders of either survey have the same id if they have the same sharable bytes at the same
  // relative paths.
  ids: List<u32>,
}

// The folders' contents that have been given ids so far.
pub type Numbering { known: Map<List<Int>, ()> }

pub fn Numbering.new() -> Numbering { Numbering { known: Map() } }

pub fn Contents.new(nodes: [Node], others: [Namesakes], edit numbering: Numbering) -> Contents {
  from nodes

  var sums = List.filled(nodes.size + 1, 0)
  for index, node in nodes {
    bytes = if node.kind == :file {
      min(node.size, others.get(node.name)?.largest else 0)
    } else {
      0
    }

    sums[index + 1] = sums[index].checked_add(bytes) else fail Damage.bad_totals
  }

  var contents = Contents { nodes, sums, ids: List.filled(nodes.size, u32(0)) }
  contents.number_folders(edit numbering)
  contents
}

fn Contents.number_folders(edit self, edit numbering: Numbering) {
  var children = List<Int>()
  for folder in reverse 0..@nodes.size {
    if @nodes[folder].kind != :folder { continue }
    var child = u32(folder + 1)
    while child < @nodes[folder].end {
      if @sharable(child) > 0 {
        value = if @nodes[child].kind == :file { @sharable(child) } else { -Int(@ids[child]) }
        children.extend([Int(@nodes[child].name), value])
      }

      child = @nodes[child].end
    }

    @ids[folder] = u32(numbering.known.position_or_insert(children, ()))
    children.clear()
  }
}

pub inline fn Contents.sharable(self, node: u32) -> Int { @sums[@nodes[node].end] - @sums[node] }

// All that decides what an item shares with any other.
pub type Likeness = file(name: u32, size: Int) | folder(contents_id: u32, sharable: Int)

pub fn Likeness.sharable(self) -> Int {
  match self {
    :file(_, size) => size
    :folder(_, sharable) => sharable
  }
}

// Returns none for an item that can't match anything.
pub fn Contents.likeness(self, node: u32) -> Likeness? {
  Node { kind, size, name, .. } = @nodes[node]
  sharable = @sharable(node)
  if sharable <= floor(size) { return none }
  match kind {
    :file if sharable == size => Likeness.file(name, size)
    :folder => Likeness.folder(@ids[node], sharable)
    :file | :kept_folder => none
  }
}

// Returns what two folders share, if that's more than `above`. It stops as soon as it can't be.
pub fn shared(
  left: Contents,
  left_folder: u32,
  right: Contents,
  right_folder: u32,
  above: Int,
) -> Int? {
  require above >= 0

  (left_top, right_top) = (left.nodes[left_folder], right.nodes[right_folder])
  var total = 0, i = left_folder + 1, j = right_folder + 1
  loop {
    rest = min(left.sums[left_top.end] - left.sums[i], right.sums[right_top.end] - right.sums[j])
    if total + rest <= above { return none }
    if rest == 0 { return total }

    // A deeper item is in a folder that the other side has left or never had, so it's behind.
    (a, b) = (left.nodes[i], right.nodes[j])
    (a_depth, b_depth) = (a.depth - left_top.depth, b.depth - right_top.depth)
    if a_depth == b_depth and a.name == b.name {
      if a.kind == :file and b.kind == :file { total += min(a.size, b.size) }
      (i, j) = (i + 1, j + 1)
    } else if (b_depth, a.name) < (a_depth, b.name) {
      i = a.end
    } else {
      j = b.end
    }
  }
}
