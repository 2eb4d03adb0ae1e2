// A disk as a plain tree, without its names, and what a survey stores of it. It's only for claims.

// An item with no children is a file, and only a file's own size counts.
pub data Node { file_size: Int, children: List<Node> }

pub spec fn Node.is_folder(self) -> Bool { @children.size > 0 }

// A folder's size is the sum of the files beneath it.
pub spec fn Node.size(self) -> Int {
  if @is_folder() { @children.sum(child => child.size()) } else { @file_size }
}

// The size of each file at or beneath it, in depth-first order.
pub spec fn Node.file_sizes(self) -> [Int] {
  if @is_folder() { @children.flat_map(child => child.file_sizes()) } else { [@file_size] }
}

// A 1 for each child, a 0, and then each child's own bits.
pub spec fn Node.shape(self) -> [Bool] {
  range_list(0, @children.size).map(_ => true)
    + [false]
    + @children.flat_map(child => child.shape())
}

pub spec fn file_sizes_of(nodes: [Node]) -> [Int] { nodes.flat_map(node => node.file_sizes()) }

pub spec fn shape_of(nodes: [Node]) -> [Bool] { nodes.flat_map(node => node.shape()) }

pub proof fn size_is_sum_of_files(node: Node) {
  claim node.size() == node.file_sizes().sum()

  prove every child in node.children { child.size() == child.file_sizes().sum() } by {
    size_is_sum_of_files(child)
  }

  sums_join(node.children)
}

proof fn sums_join(nodes: [Node]) {
  require every node in nodes { node.size() == node.file_sizes().sum() }
  claim file_sizes_of(nodes).sum() == nodes.sum(node => node.size())
  decreases nodes.size

  if nodes.size > 0 { sums_join(nodes[..nodes.size - 1]) }
}
