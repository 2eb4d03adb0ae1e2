// Names the few items that explain the change between two surveys.
//
// Each item has a share of the explanation. The starting folder has all of it, and a folder divides
// its share among its children in proportion to how much each grew or shrank. Below the starting
// folder, children that changed far more than their folder did are canceled: they count together,
// for their net change, and get no share. So rotated logs can't crowd out real growth.
//
// An item that's d levels down is worth d / (d + 1) of its share, since a deeper answer is more
// useful, less a fee that keeps the report short. The report has the items that are worth the most
// together. A share below the fee can't be worth anything, so most folders are never entered.
//
// Pairing every name in a large folder is slow. If a few large children could be its only
// suspects, just those are paired, which gives bounds on their shares. The rest are paired only
// if the report would depend on where a share is within its bounds, so the answer is always the
// exact one.
//
// A watched item has an entry whatever it's worth. The others are chosen as usual, but only from
// the items that neither hold it nor lie inside it.
part proofs/growth

import ./damage { Damage }
import ./largest { Limit }
import ./pairs { Pair }
import ./paths
import ./remainder
import ./selection { Candidate }
import ./survey { Item, Survey }

const whole_share = 1_000_000_000
const fee = whole_share / 100

// Each entry has to earn its fee, and separate items' shares add up to at most the whole.
const max_entries = whole_share / fee

// A child is canceled if it changed over this many times as much as its folder.
const cancel_ratio = 10

// About how many children can be paired in order in the time that it takes to look one up.
const usual_lookup_cost = 100

// The path is from the starting folder, and begins with /.
pub data Entry { path: List<u8>, pair: Pair, change: Int }

// An item that has to be named. Its path is like an entry's.
pub data Watched { path: List<u8>, pair: Pair } where path.first() == '/'

pub type Report {
  pub readonly total: Int,
  pub readonly entries: List<Entry>,
  pub readonly remainder: Int,
}
  claim @entries.sum(entry => entry.change) + @remainder == @total
  // Each entry's change is its item's later size less its earlier one.
  claim every entry in @entries {
    entry.change == (entry.pair.after?.size else 0) - (entry.pair.before?.size else 0)
  }
  // No path is named twice, or along with one that's inside it.
  claim every i, inner in @entries {
    every j, outer in @entries { i == j or not is_at_or_in(inner.path, outer.path) }
  }

pub spec fn is_at_or_in(path: [u8], folder: [u8]) -> Bool {
  folder.is_prefix_of(path) and (path.size == folder.size or path[folder.size] == '/')
}

data Bounds { low: i128, high: i128 }

// The starting folder, or an item whose share may be above the fee.
data Suspect {
  name: List<u8>,
  path: ProofOnly<List<u8>>,
  pair: Pair,
  share: Bounds,
  depth: Int,
  parent: Size?,
  gross_change: Bounds = exactly(0),  // How much its children grew or shrank, in all.
  overlaps_watched: Bool = false,
}

fn exactly(number: i128) -> Bounds { Bounds { low: number, high: number } }

fn absolute_change(pair: Pair) -> i128 { pair.change().abs() }

// The starting folder's children all count, since it can't be named in their place.
fn is_canceled(child: Pair, folder: Suspect) -> Bool {
  folder.depth > 0 and absolute_change(child) > cancel_ratio * absolute_change(folder.pair)
}

// Adds up how much some of a folder's children grew or shrank.
type GrossChange { counted: i128 = 0, canceled_change: i128 = 0 }

fn GrossChange.add(edit self, child: Pair, folder: Suspect) {
  if is_canceled(child, folder) {
    @canceled_change += child.change()
  } else {
    @counted += absolute_change(child)
  }
}

fn GrossChange.total(self) -> i128 { @counted + @canceled_change.abs() }

// The largest changes come first, and equal ones in the order of their paths.
pub fn explain(
  edit before: Survey,
  edit after: Survey,
  start: Pair,
  limit: Limit,
  watched: Watched? = none,
  lookup_cost: Int = usual_lookup_cost,
) -> Report {
  claim if succeeds {
    result.total == (start.after?.size else 0) - (start.before?.size else 0)
  }

  claim if succeeds { result.entries.size <= limit }

  // The watched item has an entry. By Report's claims it has just one, with its exact change.
  claim if succeeds and watched is some(item) {
    any entry in result.entries { entry.path == item.path and entry.pair == item.pair }
  }

  // The remainder is the change in the files that no entry has.
  claim every old_sizes: List<Int> {
    every new_sizes: List<Int> {
      if succeeds {
        (old_items, new_items) = (items_before(result.entries), items_after(result.entries))
        if remainder.all_add_up([start.before] + old_items, old_sizes)
            and remainder.all_add_up([start.after] + new_items, new_sizes) {
          result.remainder
            == remainder.sum_outside(start.after, new_items, new_sizes)
              - remainder.sum_outside(start.before, old_items, old_sizes)
        }
      }
    }
  }

  var suspects = find_suspects(edit before, edit after, start, lookup_cost)
  if watched is some(item) { mark_overlaps(edit suspects, item.path) }
  room = if watched is none { limit } else { limit - 1 }
  chosen = choose(edit before, edit after, edit suspects, min(room, max_entries))
  entries = entries_of(suspects, chosen, watched)
  rest_before = remainder.of(start.before, items_before(entries))
  rest_after = remainder.of(start.after, items_after(entries))
  Report { total: start.change(), entries, remainder: rest_after - rest_before }
}

fn entries_of(suspects: [Suspect], chosen: [Size], watched: Watched?) -> List<Entry> {
  proved require is_tree(suspects) and are_apart(suspects, chosen)
  proved require if watched is some(item) {
    every index in chosen { shared_size(suspects[index].path, item.path) is none }
  }

  claim result.size == chosen.size + Int(watched is not none)
  claim every entry in result { entry.change == entry.pair.change() }
  claim are_separate(result)
  claim if watched is some(item) {
    any entry in result { entry.path == item.path and entry.pair == item.pair }
  }

  var entries = chosen.map(index => {
    pair = suspects[index].pair
    Entry { path: path_of(suspects, index), pair, change: pair.change() }
  })

  if watched is some(item) {
    place = entries.count(entry => paths.comes_before(entry.path, item.path))
    entries.insert(place, Entry { path: item.path, pair: item.pair, change: item.pair.change() })
  }

  prove are_separate(entries)
  entries.sort_by(entry => -entry.change.abs())
  entries
}

fn items_before(entries: [Entry]) -> List<Item?> { entries.map(entry => entry.pair.before) }
fn items_after(entries: [Entry]) -> List<Item?> { entries.map(entry => entry.pair.after) }

// Marks each suspect that is, holds or lies inside the watched item. It goes by their names, since
// spelling out every path in a long chain of folders would take quadratic time.
fn mark_overlaps(edit suspects: [Suspect], watched: [u8]) {
  proved require is_tree(suspects) and is_at_or_in(watched, [])
  claim is_tree(suspects) and are_marked(suspects, watched)

  var shared_sizes = List<Size?>()
  for index in 0..suspects.size {
    invariant is_tree(suspects) and shared_sizes.size == index
    invariant every i in 0..index {
      shared_sizes[i] == shared_size(suspects[i].path, watched)
        and suspects[i].overlaps_watched == (shared_sizes[i] is not none)
    }

    shared: Size? = match suspects[index].parent {
      none => 0
      some(parent) => shared_by_child(watched, shared_sizes[parent], suspects[index].name)
    }

    shared_sizes.push(shared)
    suspects[index].overlaps_watched = shared is not none
  }
}

// How many bytes of the watched path a child's path shares, or none if the two items don't overlap.
fn shared_by_child(watched: [u8], shared_by_folder: Size?, name: [u8]) -> Size? {
  claim every folder: List<u8> {
    if shared_by_folder == shared_size(folder, watched) and not name.has('/') {
      result == shared_size(folder + ['/'] + name, watched)
    }
  }

  shared = try shared_by_folder
  if shared == watched.size { return shared }
  end = shared + 1 + name.size
  if watched.slice(shared + 1, end) != name { return none }
  if end == watched.size or watched[end] == '/' { end } else { none }
}

// A choice holds for all shares within the bounds if it holds when they're most against it.
fn choose(
  edit before: Survey,
  edit after: Survey,
  edit suspects: [Suspect],
  limit: Size,
) -> List<Size> {
  proved require is_tree(suspects)
  claim if succeeds { result.size <= limit and is_tree(suspects) }
  claim if succeeds { are_apart(suspects, result) }
  claim if succeeds {
    has_same_marks(suspects, old suspects)
      and every index in result { not suspects[index].overlaps_watched }
  }

  loop {
    invariant is_tree(suspects) and has_same_marks(suspects, old suspects)

    candidates = suspects.map(suspect => candidate(suspect, suspect.share.low))
    chosen = selection.choose(candidates, limit)
    proof choice_is_apart(suspects, candidates, chosen)
    var rivals = suspects.map(suspect => candidate(suspect, suspect.share.high))
    for index in chosen {
      rivals[index] = candidate(suspects[index], suspects[index].share.low)
    }

    other = selection.choose(rivals, limit)
    if other == chosen { return chosen }

    disputed = (chosen + other).filter(index => chosen.has(index) != other.has(index))
    folder = disputed.filter_map(index => inexact_folder_above(suspects, index)).first()
      else panic("choices can only differ over a share that isn't exact")
    exact = pair_all_children(edit before, edit after, suspects[folder]).gross_change

    // They're out of order.
    if exact.low < suspects[folder].gross_change.low { fail Damage.bad_names }
    suspects[folder].gross_change = exact
    for index in folder + 1..suspects.size {
      if suspects[index].parent is some(parent) {
        suspects[index].share = share_of(suspects[index].pair, suspects[parent])
      }
    }
  }
}

fn candidate(suspect: Suspect, share: i128) -> Candidate {
  if suspect.overlaps_watched { return Candidate { parent: suspect.parent, worth: 0 } }
  Candidate {
    parent: suspect.parent,
    worth: i32(Int(share) * suspect.depth / (suspect.depth + 1) - fee),
  }
}

fn inexact_folder_above(suspects: [Suspect], index: Size) -> Size? {
  var at = index
  loop {
    at = try suspects[at].parent
    if suspects[at].gross_change.low < suspects[at].gross_change.high { return at }
  }
}

fn share_of(child: Pair, folder: Suspect) -> Bounds {
  if child.change() == 0 or is_canceled(child, folder) { return exactly(0) }
  Bounds {
    low: absolute_change(child) * folder.share.low / folder.gross_change.high,
    high: absolute_change(child) * folder.share.high / folder.gross_change.low,
  }
}

// Returns them in depth-first order.
fn find_suspects(
  edit before: Survey,
  edit after: Survey,
  start: Pair,
  lookup_cost: Int,
) -> List<Suspect> {
  claim if succeeds { is_tree(result) }

  top = Suspect {
    name: [],
    path: proof_only([]),
    pair: start,
    share: exactly(whole_share),
    depth: 0,
    parent: none,
  }

  var suspects = List<Suspect>(), waiting: List<Suspect> = [top]
  while not waiting.is_empty() {
    invariant is_tree(suspects) and can_join(suspects, waiting)

    var suspect = waiting.remove(waiting.size - 1), children = List<Suspect>()

    // A folder that's new or gone is its own explanation.
    if suspect.depth == 0
        or (suspect.pair.before?.is_folder == true and suspect.pair.after?.is_folder == true) {
      inside = pair_largest_children(edit before, edit after, suspect, lookup_cost)
        else pair_all_children(edit before, edit after, suspect)
      suspect.gross_change = inside.gross_change
      children = suspects_in(suspect, suspects.size, inside)
    }

    suspects.push(suspect)
    waiting.append(children)
  }

  suspects
}

// Returns the children that may earn their fee, the last first.
fn suspects_in(folder: Suspect, index: Size, inside: Inside) -> List<Suspect> {
  claim if succeeds {
    are_distinct(result)
      and every child in result { child.parent == index and is_child_of(child, folder.path) }
  }

  var children = List<Suspect>()
  for (name, pair) in reverse inside.children {
    share = share_of(pair, folder)
    if share.high <= fee { continue }
    paths.check_stored_name(name)
    if children.any(other => other.name == name) { fail Damage.bad_names }
    children.push(Suspect {
      name,
      path: proof_only(folder.path + ['/'] + name),
      pair,
      share,
      depth: folder.depth + 1,
      parent: index,
    })
  }

  children
}

// `children` has at least those whose share is above the fee, in the order of their names.
data Inside { gross_change: Bounds, children: List<(List<u8>, Pair)> }

fn pair_all_children(edit before: Survey, edit after: Survey, folder: Suspect) -> Inside {
  var gross_change = GrossChange {}, children = List<(List<u8>, Pair)>()
  pairs.each_child(edit before, edit after, folder.pair, (name, pair) => {
    // A share only falls as the gross change grows, so a huge folder leaves few children to keep.
    gross_change.add(pair, folder)
    if absolute_change(pair) * folder.share.high > gross_change.counted * fee {
      children.push((name, pair))
    }
  })

  Inside { gross_change: exactly(gross_change.total()), children }
}

fn pair_largest_children(
  edit before: Survey,
  edit after: Survey,
  folder: Suspect,
  lookup_cost: Int,
) -> Inside? {
  folders = folder.pair.without_files()

  // The gross change is at least the folder's own, so a child this small can't earn its fee. Nor
  // can it be canceled.
  floor = Int(absolute_change(folders) * fee / folder.share.high)
  children = try pairs.children_above(edit before, edit after, folders, floor, lookup_cost)
  var known = GrossChange {}
  for (_, pair) in children { known.add(pair, folder) }
  rest_before = i128(folders.size_before()) - children.sum(((_, pair)) => i128(pair.size_before()))
  rest_after = i128(folders.size_after()) - children.sum(((_, pair)) => i128(pair.size_after()))
  if rest_before < 0 or rest_after < 0 { fail Damage.bad_totals }

  // At one extreme the rest all changed the same way, and at the other none of their names match.
  least = max(rest_before, rest_after) - min(rest_before, rest_after)
  Inside {
    gross_change: Bounds {
      low: known.total() + least,
      high: known.total() + rest_before + rest_after,
    },
    children,
  }
}

fn path_of(suspects: [Suspect], index: Size) -> List<u8> {
  proved require is_tree(suspects) and index < suspects.size
  claim result == suspects[index].path

  spec all = paths.Table { paths: suspects.map(suspect => suspect.path) }
  prove all.follows(at => (try suspects[at].parent, suspects[at].name[..]))
  paths.spell(index, at => (try suspects[at].parent, suspects[at].name[..]))
}
