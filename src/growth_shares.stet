// Finds the suspects, and how much of the explanation each has.
//
// Pairing every name in a large folder is slow. If a few large children could be its only
// suspects, just those are paired, which gives bounds on their shares. The rest are paired only
// if the report would depend on where a share is within its bounds, so the answer is always the
// exact one.
part of growth

// A child is canceled if it changed over this many times as much as its folder.
const cancel_ratio = 10

// About how many children can be paired in order in the time that it takes to look one up.
const usual_lookup_cost = 100

data Bounds { low: i128, high: i128 }

// The starting folder, or an item whose share may be above the fee.
data Suspect {
  name: List<u8>,  // The starting folder's is its whole path.
  path: ProofOnly<List<u8>>,
  pair: Pair,
  share: Bounds,
  depth: Int,
  parent: Size?,
  gross_change: Bounds = exactly(0),  // How much its children grew or shrank, in all.
  overlaps_watched: Bool = false,
}

fn exactly(number: i128) -> Bounds { Bounds { low: number, high: number } }

fn absolute_change(pair: Pair) -> i128 { pair.change().abs() }

// The starting folder's children all count, since it can't be named in their place.
fn is_canceled(child: Pair, folder: Suspect) -> Bool {
  folder.depth > 0 and absolute_change(child) > cancel_ratio * absolute_change(folder.pair)
}

// Adds up how much some of a folder's children grew or shrank.
type GrossChange { counted: i128 = 0, canceled_change: i128 = 0 }

fn GrossChange.add(edit self, child: Pair, folder: Suspect) {
  if is_canceled(child, folder) {
    @canceled_change += child.change()
  } else {
    @counted += absolute_change(child)
  }
}

fn GrossChange.total(self) -> i128 { @counted + @canceled_change.abs() }

fn inexact_folder_above(suspects: [Suspect], index: Size) -> Size? {
  var at = index
  loop {
    at = try suspects[at].parent
    if suspects[at].gross_change.low < suspects[at].gross_change.high { return at }
  }
}

fn share_of(child: Pair, folder: Suspect) -> Bounds {
  if child.change() == 0 or is_canceled(child, folder) { return exactly(0) }
  Bounds {
    low: absolute_change(child) * folder.share.low / folder.gross_change.high,
    high: absolute_change(child) * folder.share.high / folder.gross_change.low,
  }
}

// Returns them in depth-first order.
fn find_suspects(
  edit before: Survey,
  edit after: Survey,
  start: Located,
  lookup_cost: Int,
) -> List<Suspect> {
  claim if succeeds {
    is_tree(result) and result.size > 0 and result[0].path == start.path
  }

  top = Suspect {
    name: start.path,
    path: proof_only(start.path),
    pair: start.pair,
    share: exactly(whole_share),
    depth: 0,
    parent: none,
  }

  var suspects = List<Suspect>(), waiting: List<Suspect> = [top]
  while not waiting.is_empty() {
    invariant is_tree(suspects) and can_join(suspects, waiting)
    invariant (if suspects.is_empty() { waiting[0] } else { suspects[0] }).path == start.path

    var suspect = waiting.remove(waiting.size - 1), children = List<Suspect>()

    // A folder that's new or gone is its own explanation.
    if suspect.depth == 0
        or (suspect.pair.before?.is_folder == true and suspect.pair.after?.is_folder == true) {
      inside = pair_largest_children(edit before, edit after, suspect, lookup_cost)
        else pair_all_children(edit before, edit after, suspect)
      suspect.gross_change = inside.gross_change
      children = suspects_in(suspect, suspects.size, inside)
    }

    suspects.push(suspect)
    waiting.append(children)
  }

  suspects
}

// Returns the children that may earn their fee, the last first.
fn suspects_in(folder: Suspect, index: Size, inside: Inside) -> List<Suspect> {
  claim if succeeds {
    are_distinct(result)
      and every child in result { child.parent == index and is_child_of(child, folder.path) }
  }

  var children = List<Suspect>()
  for (name, pair) in reverse inside.children {
    share = share_of(pair, folder)
    if share.high <= fee { continue }
    paths.check_stored_name(name)
    if children.any(other => other.name == name) { fail Damage.bad_names }
    children.push(Suspect {
      name,
      path: proof_only(folder.path + ['/'] + name),
      pair,
      share,
      depth: folder.depth + 1,
      parent: index,
    })
  }

  children
}

// `children` has at least those whose share is above the fee, in the order of their names.
data Inside { gross_change: Bounds, children: List<(List<u8>, Pair)> }

fn pair_all_children(edit before: Survey, edit after: Survey, folder: Suspect) -> Inside {
  var gross_change = GrossChange {}, children = List<(List<u8>, Pair)>()
  pairs.each_child(edit before, edit after, folder.pair, (name, pair) => {
    // A share only falls as the gross change grows, so a huge folder leaves few children to keep.
    gross_change.add(pair, folder)
    if absolute_change(pair) * folder.share.high > gross_change.counted * fee {
      children.push((name, pair))
    }
  })

  Inside { gross_change: exactly(gross_change.total()), children }
}

fn pair_largest_children(
  edit before: Survey,
  edit after: Survey,
  folder: Suspect,
  lookup_cost: Int,
) -> Inside? {
  folders = folder.pair.without_files()

  // The gross change is at least the folder's own, so a child this small can't earn its fee. Nor
  // can it be canceled.
  floor = Int(absolute_change(folders) * fee / folder.share.high)
  children = try pairs.children_above(edit before, edit after, folders, floor, lookup_cost)
  var known = GrossChange {}
  for (_, pair) in children { known.add(pair, folder) }
  rest_before = i128(folders.size_before()) - children.sum(((_, pair)) => i128(pair.size_before()))
  rest_after = i128(folders.size_after()) - children.sum(((_, pair)) => i128(pair.size_after()))
  if rest_before < 0 or rest_after < 0 { fail Damage.bad_totals }

  // At one extreme the rest all changed the same way, and at the other none of their names match.
  least = max(rest_before, rest_after) - min(rest_before, rest_after)
  Inside {
    gross_change: Bounds {
      low: known.total() + least,
      high: known.total() + rest_before + rest_after,
    },
    children,
  }
}
