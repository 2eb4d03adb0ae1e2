// A watched item has an entry whatever it's worth. The others are chosen as usual, but only from
// the items that neither hold it nor lie inside it.
part of growth

// Marks each suspect that is, holds or lies inside the watched item. It goes by their names, since
// spelling out every path in a long chain of folders would take quadratic time.
fn mark_overlaps(edit suspects: [Suspect], watched: [u8]) {
  proved require is_tree(suspects) and suspects.size > 0 and is_at_or_in(watched, suspects[0].path)
  claim is_tree(suspects) and are_marked(suspects, watched)

  var overlaps = List<Size?>()
  for index in 0..suspects.size {
    invariant is_tree(suspects) and overlaps.size == index
    invariant every i in 0..index {
      overlaps[i] == overlap_size(suspects[i].path, watched)
        and suspects[i].overlaps_watched == (overlaps[i] is not none)
    }

    overlap: Size? = match suspects[index].parent {
      none => suspects[index].name.size
      some(parent) => overlap_with_child(watched, overlaps[parent], suspects[index].name)
    }

    overlaps.push(overlap)
    suspects[index].overlaps_watched = overlap is not none
  }
}

// How many bytes a child's path has in common with the watched one, or none if the two items don't
// overlap.
fn overlap_with_child(watched: [u8], folder_overlap: Size?, name: [u8]) -> Size? {
  claim every folder: List<u8> {
    if folder_overlap == overlap_size(folder, watched) and not name.has('/') {
      result == overlap_size(folder + ['/'] + name, watched)
    }
  }

  overlap = try folder_overlap
  if overlap == watched.size { return overlap }
  end = overlap + 1 + name.size
  if watched.slice(overlap + 1, end) != name { return none }
  if end == watched.size or watched[end] == '/' { end } else { none }
}
