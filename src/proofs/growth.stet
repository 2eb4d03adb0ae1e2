// Why suspects that aren't inside each other have paths that aren't, and what it means for one to
// overlap the watched item.
part of growth

// The first is the starting folder. Each other follows its parent, and no two have one path.
spec fn is_tree(suspects: [Suspect]) -> Bool {
  are_distinct(suspects)
    and every index, suspect in suspects { fits_after(suspect, suspects, index) }
}

// The suspect's parent is among the first `count`.
spec fn fits_after(suspect: Suspect, suspects: [Suspect], count: Int) -> Bool {
  parent = suspect.parent else return count == 0 and suspect.path == suspect.name
  parent < count <= suspects.size and is_child_of(suspect, suspects[parent].path)
}

spec fn is_child_of(child: Suspect, folder: [u8]) -> Bool {
  child.path == folder + ['/'] + child.name and not child.name.has('/')
}

spec fn differ(a: Suspect, b: Suspect) -> Bool { a.parent != b.parent or a.name != b.name }

spec fn are_distinct(suspects: [Suspect]) -> Bool {
  every j in 0..suspects.size {
    every i in 0..j { differ(suspects[i], suspects[j]) }
  }
}

// Any of those that are waiting could be added next.
spec fn can_join(suspects: [Suspect], waiting: [Suspect]) -> Bool {
  are_distinct(waiting) and (suspects.size > 0 or waiting.size == 1) and every next in waiting {
    fits_after(next, suspects, suspects.size) and every known in suspects { differ(known, next) }
  }
}

spec fn are_apart(suspects: [Suspect], chosen: [Size]) -> Bool {
  (every index in chosen { index < suspects.size }) and every i, inner in chosen {
    every j, outer in chosen {
      i == j or not is_at_or_in(suspects[inner].path, suspects[outer].path)
    }
  }
}

spec fn has_same_parents(suspects: [Suspect], candidates: [Candidate]) -> Bool {
  candidates.size == suspects.size
    and every index, suspect in suspects { candidates[index].parent == suspect.parent }
}

proof fn choice_is_apart(suspects: [Suspect], candidates: [Candidate], chosen: [Size]) {
  require is_tree(suspects), has_same_parents(suspects, candidates)
  require every index in chosen { index < suspects.size }
  require every i in 0..chosen.size {
    every j in 0..i { chosen[j] < chosen[i] }
  }

  require every inner in chosen {
    every outer in chosen { not selection.is_inside(candidates, inner, outer) }
  }

  claim are_apart(suspects, chosen)

  prove every i, inner in chosen {
    every j, outer in chosen {
      i == j or not is_at_or_in(suspects[inner].path, suspects[outer].path)
    }
  } by {
    paths_follow_parents(suspects, candidates, inner, outer)
  }
}

proof fn paths_follow_parents(
  suspects: [Suspect],
  candidates: [Candidate],
  inner: Size,
  outer: Size,
) {
  require is_tree(suspects), has_same_parents(suspects, candidates)
  require inner < suspects.size, outer < suspects.size
  claim if is_at_or_in(suspects[inner].path, suspects[outer].path) {
    inner == outer or selection.is_inside(candidates, inner, outer)
  }

  decreases inner

  paths_are_distinct(suspects, inner, outer)
  start_is_shortest(suspects, outer)
  if suspects[inner].parent is some(parent) {
    // This is why a name mustn't have a slash.
    last_name_is_whole(suspects[parent].path, suspects[inner].name, suspects[outer].path)
    paths_follow_parents(suspects, candidates, parent, outer)
  }
}

proof fn paths_are_distinct(suspects: [Suspect], a: Size, b: Size) {
  require is_tree(suspects), a < suspects.size, b < suspects.size
  claim if suspects[a].path == suspects[b].path { a == b }
  decreases a

  // If either is the starting folder, then so is the other.
  start_is_shortest(suspects, a)
  start_is_shortest(suspects, b)
  if suspects[a].parent is some(above_a) and suspects[b].parent is some(above_b) {
    paths_are_distinct(suspects, above_a, above_b)
  }
}

proof fn start_is_shortest(suspects: [Suspect], index: Size) {
  require is_tree(suspects), index < suspects.size
  claim index == 0 or suspects[index].path.size > suspects[0].path.size
  decreases index

  if suspects[index].parent is some(parent) { start_is_shortest(suspects, parent) }
}

// A path is only inside its folder, and what that's inside.
proof fn last_name_is_whole(folder: [u8], name: [u8], outer: [u8]) {
  require not name.has('/')
  claim if is_at_or_in(folder + ['/'] + name, outer) {
    folder + ['/'] + name == outer or is_at_or_in(folder, outer)
  }
}

// If one path is at or inside the other, this is the size of the shorter.
spec fn overlap_size(a: [u8], b: [u8]) -> Int? {
  if is_at_or_in(a, b) { b.size } else if is_at_or_in(b, a) { a.size } else { none }
}

spec fn are_marked(suspects: [Suspect], watched: [u8]) -> Bool {
  every suspect in suspects {
    suspect.overlaps_watched == (overlap_size(suspect.path, watched) is not none)
  }
}

spec fn has_same_marks(suspects: [Suspect], others: [Suspect]) -> Bool {
  suspects.size == others.size and every index, suspect in suspects {
    suspect.path == others[index].path
      and suspect.overlaps_watched == others[index].overlaps_watched
  }
}

spec fn are_separate(entries: [Entry]) -> Bool {
  every i, inner in entries {
    every j, outer in entries { i == j or not is_at_or_in(inner.path, outer.path) }
  }
}
