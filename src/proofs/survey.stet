// Why an item's size, which is one subtraction, is the sum of the files beneath it.
part of survey

// Between the two positions, the tree has the shape and the files of these siblings.
spec fn are_between(start: Position, end: Position, nodes: [Node], root: Node) -> Bool {
  end.is_after(start, nodes)
    and 0 <= start.bit
    and end.bit <= root.shape().size
    and 0 <= start.files
    and end.files <= root.file_sizes().size
    and root.shape()[start.bit..end.bit] == shape_of(nodes)
    and root.file_sizes()[start.files..end.files] == file_sizes_of(nodes)
}

// It still stores whatever tree the other did.
pub spec fn Survey.is_same_as(self, other: Survey) -> Bool {
  identical(@sizes, other.sizes) and @shape.is_same_as(other.shape)
}

spec fn is_whole(root: Node, end: Position) -> Bool {
  are_between(Position {}, end, [root], root) and root.size() == root.file_sizes().sum()
}

proof fn root_is_whole(disk: Survey, root: Node) {
  require disk.stores(root)
  claim is_whole(root, disk.shape.end)

  model.size_is_sum_of_files(root)
}

proof fn siblings_are_there(disk: Survey, children: Children) {
  claim every root: Node {
    every nodes: List<Node> {
      if disk.stores(root) and children.stand_for(nodes, root) {
        disk.shape.has(children.start, nodes)
      }
    }
  }
}

proof fn folder_can_be_entered(disk: Survey, start: Position, end: Position) {
  claim every root: Node {
    every node: Node {
      if disk.stores(root) and are_between(start, end, [node], root) {
        disk.shape.has(start, [node])
          and (not node.is_folder() or has_children_inside(start, end, node, root))
      }
    }
  }
}

spec fn has_children_inside(start: Position, end: Position, node: Node, root: Node) -> Bool {
  every first: Position {
    if first.bit == start.bit + node.children.size + 1 and first.files == start.files {
      are_between(first, end, node.children, root)
    }
  }
}

spec fn can_pass(disk: Survey, children: Children, count: Int, nodes: [Node], root: Node) -> Bool {
  disk.stores(root) and children.stand_for(nodes, root) and 0 <= count <= nodes.size
}

spec fn has_passed(
  before: Children,
  after: Children,
  count: Int,
  nodes: [Node],
  root: Node,
) -> Bool {
  0 <= count <= nodes.size
    and after.stand_for(nodes[count..], root)
    and are_between(before.start, after.start, nodes[..count], root)
}

// Wherever the first few siblings end, the others begin.
spec fn split_after(children: Children, count: Int, nodes: [Node], root: Node) -> Bool {
  0 <= count <= nodes.size and every middle: Position {
    if middle.is_after(children.start, nodes[..count]) {
      are_between(children.start, middle, nodes[..count], root)
        and are_between(middle, children.folder_end, nodes[count..], root)
    }
  }
}

proof fn siblings_can_be_passed(disk: Survey, children: Children, count: Int) {
  claim every root: Node {
    every nodes: List<Node> {
      if can_pass(disk, children, count, nodes, root) {
        disk.shape.has(children.start, nodes[..count])
          and split_after(children, count, nodes, root)
          and (count < nodes.size or children.folder_end.is_after(children.start, nodes[..count]))
      }
    }
  } by {
    shape.siblings_split(disk.shape.bytes(), children.start.bit, nodes, count)
  }
}

proof fn first_child_is_there(disk: Survey, children: Children) {
  claim every root: Node {
    every nodes: List<Node> {
      if can_pass(disk, children, 1, nodes, root) {
        disk.shape.has(children.start, [nodes[0]])
          and (nodes[0].is_folder()
            or (shape_of(nodes[..1]).size == 1 and file_sizes_of(nodes[..1]).size == 1))
      }
    }
  } by {
    siblings_can_be_passed(disk, children, 1)
  }
}

spec fn is_one_subtraction(start: Position, end: Position, node: Node, root: Node) -> Bool {
  sizes = root.file_sizes()
  are_between(start, end, [node], root)
    and 0 <= node.size()
    and node.size() == sizes[..end.files].sum() - sizes[..start.files].sum()
}

proof fn size_is_one_subtraction(start: Position, end: Position, node: Node, root: Node) {
  require are_between(start, end, [node], root), totals.can_encode(root.file_sizes())
  claim is_one_subtraction(start, end, node, root)

  model.size_is_sum_of_files(node)
}
