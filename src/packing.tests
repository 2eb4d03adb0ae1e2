import ./samples

fn add_lines(node: Node, path: Str, edit lines: List<Text>) {
  if node.children.is_empty() { lines.push("{node.file_size} {path}\n") }
  for index, child in node.children { add_lines(child, "{path}/{index.zero_pad(4)}", edit lines) }
}

fn with_fair_sizes(node: Node) -> Node {
  Node { file_size: node.file_size & 0xff_ffff_ffff, children: node.children.map(with_fair_sizes) }
}

// This is where the proofs about reading begin, in their own words.
fn packed(root: Node) -> List<u8> {
  tested claim if succeeds and root.is_folder() and totals.can_encode(root.file_sizes()) {
    survey.is_survey_of(result[..result.size - 4], root)
  }

  var lines = List<Text>()
  add_lines(root, "", edit lines)
  samples.pack(lines.reversed().join(""))
}

test "a tree's listing is packed as that tree's shape and sizes" (first: Node, others: List<Node>) {
  set_time_limit(120s)
  expect packed(with_fair_sizes(Node { file_size: 0, children: [first] + others })) succeeds
}
