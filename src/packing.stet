// Writes a tree as a survey file, whose layout is at the top of survey.stet.
part proofs/packing

import leb128
import parallel
import ./bits { Bits, all_bits, as_part }
import ./dictionary { NameRun }
import ./model { Node }
import ./region { Region, after_part, first_part }
import ./shape
import ./survey
import ./totals
import ./tree { Child, Span, Tree }

// Children in the order that a part of the survey has them. `ends` counts them up to each span's
// end.
data Sequence { spans: List<Span> = [], ends: List<u32> = [] }

fn Sequence.size(self) -> u32 { @ends.last() else 0 }

inline fn Sequence.add(edit self, span: Span) {
  @ends.push(@size() + (span.end - span.start))
  @spans.push(span)
}

// Returns a number for each child, from the one at `first` up to `end`.
inline fn Sequence.read(
  self,
  tree: Tree,
  first: Int,
  end: Int,
  number_for: fn(Child) -> Int,
) -> List<Int> {
  var into = List.filled(end - first, 0)
  var index = @ends.partition_point(span_end => span_end <= first), done = 0
  while done < into.size {
    if @spans.get(index + 8) is some(span) {
      coming = tree.first_children(span)
      coming.prefetch(0)
      coming.prefetch(coming.size / 2)
      coming.prefetch(coming.size - 1)
    }

    (whole, left) = (@spans[index], @ends[index] - first - done)
    children = tree.first_children(Span { ..whole, start: u32(whole.end - left) })
      .first_items(into.size - done)
    for at, child in children { into[done + at] = number_for(child) }
    done += children.size
    index += Int(children.size == left)
  }

  into
}

// Gives how far each name's id is above the one before, going around past the last name.
simd fn name_steps(
  items: Sequence,
  tree: Tree,
  name_count: Int,
  first: Int,
  end: Int,
) -> List<Int> {
  var previous = if first > 0 {
    items.read(tree, first - 1, first, child => child.name)[0]
  } else {
    0
  }

  var steps = items.read(tree, first, end, child => child.name)
  for edit step in steps {
    rise = step - replace(edit previous, step)
    step = rise + name_count * Int(rise < 0)
  }

  steps
}

// The parts that come before the dictionary.
data TreeParts { outline: Bits, sizes: Bits, name_ids: Bits }

fn encode_tree(tree: Tree, name_count: Int) -> TreeParts {
  var outline = shape.Writer.new(), items = Sequence {}, files = Sequence {}
  tree.walk((span, is_entering) => {
    if is_entering {
      outline.add_folder(span.end - span.start)
      items.add(span)
    } else {
      outline.add_files(span.end - span.start)
      files.add(span)
    }
  })

  TreeParts {
    outline: outline.finish(),
    sizes: totals.encode_from(
      files.size(),
      (first, end) => files.read(tree, first, end, child => child.value),
    ),
    name_ids: totals.encode_from(
      items.size(),
      (first, end) => name_steps(items, tree, name_count, first, end),
    ),
  }
}

fn encode_parts(take tree: Tree, take names: List<NameRun>) -> (TreeParts, Bits) {
  name_count = names.sum(run => run.count)
  parallel.both_complete(() => encode_tree(tree, name_count), () => dictionary.encode(names.take()))
}

pub fn encode(take tree: Tree, take names: List<NameRun>) -> List<u8> {
  (tree_parts, name_part) = encode_parts(tree, names)
  assemble(tree_parts, name_part)
}

fn assemble(take parts: TreeParts, take name_part: Bits) -> List<u8> {
  // The reader finds the shape and the sizes that it was given.
  claim every root: Node {
    if succeeds and (old parts).are_of(root) {
      survey.is_survey_of(result[..result.size - 4], root)
    }
  }

  spec (outline, sizes) = (parts.outline.list(), parts.sizes.list())
  var all = Bits.of(concat([survey.magic, [survey.version]]))
  all.append_part(take parts.outline)
  all.append_part(take parts.sizes)
  spec front = all.list()
  prove front.size >= 56 and front[56..] == as_part(outline) + as_part(sizes)
  all.append_part(take parts.name_ids)
  all.append_part(name_part)
  all.append(Bits.of([0; 4]))  // Room for the checksum.
  prove front.is_prefix_of(all.list()) and front.size + 32 <= all.size
  var bytes = all.into_bytes()
  end = bytes.size - 4
  spec body = bytes[..end]
  proof bits.bits_of_slice(bytes, 0, end)
  proof parts_are_found(body, front, outline, sizes)
  checksum = Region.of(bytes[..end]).crc32()
  bytes.store_le32(end, checksum)
  prove bytes[..end] == body
  bytes
}

spec fn TreeParts.are_of(self, root: Node) -> Bool {
  root.is_folder()
    and root.file_sizes().size < 1 << 31
    and totals.can_encode(root.file_sizes())
    and @outline.list() == root.shape()
    and @sizes.list() == totals.encoding(root.file_sizes())
}
