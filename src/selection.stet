// Chooses the best few items of a tree, none of which is inside another.

// A parent comes before its children. Depth-first order isn't needed for the claims below, but the
// choice is only the best one if the candidates are in it.
pub data Candidate { parent: Size?, worth: i32 }

pub spec fn is_inside(candidates: [Candidate], inner: Int, outer: Int) -> Bool {
  decreases max(inner, 0)

  if not 0 <= inner < candidates.size { return false }
  parent = candidates[inner].parent else return false
  parent < inner and (parent == outer or is_inside(candidates, parent, outer))
}

// Returns the indexes of the candidates with the greatest total worth, in rising order.
pub fn choose(candidates: [Candidate], limit: Size) -> List<Size> {
  require every index in 0..candidates.size {
    if candidates[index].parent is some(parent) { parent < index }
  }

  claim result.size <= limit
  claim every i in 0..result.size { result[i] < candidates.size }
  claim every index in result { candidates[index].worth > 0 }
  claim every i in 0..result.size {
    every j in 0..i { result[j] < result[i] }
  }

  claim every i in 0..result.size {
    every j in 0..result.size { not is_inside(candidates, result[i], result[j]) }
  }

  ends = subtree_ends(candidates)
  best = best_worths(candidates, ends, limit)
  var chosen = List<Size>(), index: Size = 0
  while index < candidates.size and chosen.size < limit {
    invariant every i in 0..chosen.size { chosen[i] < candidates.size and ends[chosen[i]] <= index }

    row = best[limit - chosen.size]
    if candidates[index].worth > 0 and row[index] > row[index + 1] {
      chosen.push(index)
      index = ends[index]
    } else {
      index += 1
    }
  }

  prove every i in 0..chosen.size {
    every j in 0..chosen.size { not is_inside(candidates, chosen[i], chosen[j]) }
  } by {
    covers_descendants(candidates, ends, chosen[i], chosen[j])
  }

  chosen
}

// Returns, for each candidate, the first index that's past it and all that's inside it.
fn subtree_ends(candidates: [Candidate]) -> List<Size> {
  require every index in 0..candidates.size {
    if candidates[index].parent is some(parent) { parent < index }
  }

  claim result.size == candidates.size
  claim every index in 0..candidates.size { index < result[index] }
  claim covers_children(candidates, result, 0)

  var ends: List<Size> = List.filled_by(candidates.size, index => index + 1)
  for index in reverse 0..candidates.size {
    if candidates[index].parent is some(parent) { ends[parent] = max(ends[parent], ends[index]) }
  }

  ends
}

spec fn covers_children(candidates: [Candidate], ends: [Size], from: Int) -> Bool {
  ends.size == candidates.size and every index in max(from, 0)..candidates.size {
    if candidates[index].parent is some(parent) and parent < index { ends[index] <= ends[parent] }
  }
}

proof fn covers_descendants(candidates: [Candidate], ends: [Size], inner: Size, outer: Size) {
  require covers_children(candidates, ends, 0)
  claim if is_inside(candidates, inner, outer) { outer < inner and ends[inner] <= ends[outer] }
  decreases inner

  if inner < candidates.size and candidates[inner].parent is some(parent) and parent < inner {
    covers_descendants(candidates, ends, parent, outer)
  }
}

// `result[count][index]` is the most that `count` candidates can be worth, from `index` on.
fn best_worths(candidates: [Candidate], ends: [Size], limit: Size) -> List<List<Int>> {
  var best = List.filled(limit + 1, List.filled(candidates.size + 1, 0))
  for count in 1..=limit {
    for index in reverse 0..candidates.size {
      with_it = best[count - 1][ends[index]] + candidates[index].worth
      best[count][index] = max(best[count][index + 1], with_it)
    }
  }

  best
}
