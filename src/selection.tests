type SmallLimit = Int where 0 <= it <= 5

// Each step gives a worth, and how many levels to climb before the next candidate.
fn depth_first_tree(steps: [(i8, u8)]) -> List<Candidate> {
  var candidates = List<Candidate>(), open = List<Size>()
  for (worth, climb) in steps.first_items(9) {
    for _ in 0..climb % 3 { open.pop() }
    candidates.push(Candidate { parent: open.last(), worth })
    open.push(candidates.size - 1)
  }

  candidates
}

fn has_nesting(candidates: [Candidate], chosen: [Size]) -> Bool {
  for index in chosen {
    var above = candidates[index].parent
    while above is some(parent) {
      if chosen.has(parent) { return true }
      above = candidates[parent].parent
    }
  }

  false
}

test "no other choice of candidates is worth more than the one that's made" (
  steps: List<(i8, u8)>,
  limit: SmallLimit,
) {
  candidates = depth_first_tree(steps)
  var most = 0
  for subset in 0..1 << candidates.size {
    var choice = List<Size>()
    for index in 0..candidates.size {
      if (subset >> index) & 1 == 1 { choice.push(index) }
    }

    if choice.size > limit or has_nesting(candidates, choice) { continue }
    most = max(most, choice.sum(index => Int(candidates[index].worth)))
  }

  chosen = choose(candidates, limit)
  expect chosen.size <= limit and not has_nesting(candidates, chosen)
  expect chosen.sum(index => Int(candidates[index].worth)) == most
}

test "a folder gives way to its children only if there's room for enough of them" {
  candidates = depth_first_tree([(10, 0), (6, 0), (6, 1), (-1, 2)])
  expect choose(candidates, 1) == [0]
  expect choose(candidates, each(2, 3)) == [1, 2]
}
