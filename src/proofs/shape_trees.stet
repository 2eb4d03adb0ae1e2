// Why counting bits finds the end of a folder, and the number of files in it.
part of shape

// There are `count` 1s at this bit, and then a 0.
spec fn has_count(bytes: [u8], start: Int, count: Int) -> Bool {
  0 <= start
    and 0 <= count
    and start + count < 8 * bytes.size
    and not is_set(bytes, start + count)
    and every bit in start..start + count { is_set(bytes, bit) }
}

proof fn counts_run_of_ones(bytes: [u8], start: Int, count: Int, word: u64) {
  require has_count(bytes, start, count), is_word_at(word, bytes, start)
  claim min((~word).trailing_zeros(), word_bits) == min(count, word_bits)
}

pub proof fn one_node(node: Node) {
  claim shape_of([node]) == node.shape() and file_sizes_of([node]) == node.file_sizes()
  claim node.shape().size == node.children.size + 1 + shape_of(node.children).size
  claim if node.is_folder() {
    node.file_sizes() == file_sizes_of(node.children)
  } else {
    node.file_sizes().size == 1 and node.shape().size == 1
  }
}

proof fn folder_has_parts(bytes: [u8], start: Int, node: Node) {
  require has_shape(bytes, start, [node])
  claim has_count(bytes, start, node.children.size)
  claim has_shape(bytes, start + node.children.size + 1, node.children)
}

pub proof fn siblings_split(bytes: [u8], start: Int, nodes: [Node], count: Int) {
  require 0 <= count <= nodes.size
  claim shape_of(nodes) == shape_of(nodes[..count]) + shape_of(nodes[count..])
  claim file_sizes_of(nodes) == file_sizes_of(nodes[..count]) + file_sizes_of(nodes[count..])
  claim if has_shape(bytes, start, nodes) {
    has_shape(bytes, start, nodes[..count])
      and has_shape(bytes, start + shape_of(nodes[..count]).size, nodes[count..])
  }
}

spec fn spans(bytes: [u8], start: Int, nodes: [Node]) -> Bool {
  end = start + shape_of(nodes).size
  is_end_of(bytes, start, nodes.size, end)
    and files_before(bytes, end) == files_before(bytes, start) + file_sizes_of(nodes).size
}

proof fn counts_of_ones(bytes: [u8], start: Int, count: Int, done: Int) {
  require has_count(bytes, start, count), 0 <= done <= count
  claim ones_before(bytes, start + done) == ones_before(bytes, start) + done
  claim folders_before(bytes, start + done) == folders_before(bytes, start) + Int(0 < done == count)
  decreases done

  if done > 0 { counts_of_ones(bytes, start, count, done - 1) }
}

proof fn siblings_end_with_their_shape(bytes: [u8], start: Int, nodes: [Node]) {
  require has_shape(bytes, start, nodes)
  claim spans(bytes, start, nodes)
  decreases shape_of(nodes).size

  if nodes.size > 0 {
    (first, count) = (nodes[0], nodes[0].children.size)
    siblings_split(bytes, start, nodes, 1)
    counts_of_ones(bytes, start, count, count)
    prove every bit in start..=start + count {
      drop_before(bytes, bit) <= drop_before(bytes, start)
    }

    siblings_end_with_their_shape(bytes, start + count + 1, first.children)
    siblings_end_with_their_shape(bytes, start + first.shape().size, nodes[1..])
  }
}

spec fn has_zeros(bytes: [u8], start: Int, count: Int) -> Bool {
  every bit in start..start + count { not is_set(bytes, bit) }
}

proof fn zeros_are_files(bytes: [u8], start: Position, nodes: [Node], count: Int) {
  require has_shape(bytes, start.bit, nodes),
    0 <= count <= nodes.size,
    has_zeros(bytes, start.bit, count)
  claim shape_of(nodes[..count]).size == count and file_sizes_of(nodes[..count]).size == count
  claim count == nodes.size or start.bit + count < 8 * bytes.size
  decreases count

  siblings_split(bytes, start.bit, nodes, count)
  if count < nodes.size {
    siblings_split(bytes, start.bit + count, nodes[count..], 1)
    prove nodes[count..][..1] == [nodes[count]]
    one_node(nodes[count])
  }

  if count > 0 {
    zeros_are_files(bytes, start, nodes, count - 1)
    siblings_split(bytes, start.bit, nodes[..count], count - 1)
    prove nodes[..count][count - 1..] == [nodes[count - 1]]
      and nodes[..count][..count - 1] == nodes[..count - 1]
    one_node(nodes[count - 1])
    folder_has_parts(bytes, start.bit + count - 1, nodes[count - 1])
  }
}
