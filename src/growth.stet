// Names the few items that explain the change between two surveys.
//
// Each item has a share of the explanation. The starting folder has all of it, and a folder divides
// its share among its children in proportion to how much each grew or shrank. Below the starting
// folder, children that changed far more than their folder did are canceled: they count together,
// for their net change, and get no share. So rotated logs can't crowd out real growth.
//
// An item that's d levels down is worth d / (d + 1) of its share, since a deeper answer is more
// useful, less a fee that keeps the report short. The report has the items that are worth the most
// together. A share below the fee can't be worth anything, so most folders are never entered.
//
// growth_shares.stet finds the suspects, which are the items that may be worth naming, and bounds
// on their shares. growth_watching.stet rules out those that overlap a watched item. This file
// chooses among the rest, and makes the report.
part growth_shares, growth_watching, proofs/growth

import ./damage { Damage }
import ./largest { Limit }
import ./pairs { Located, Pair }
import ./paths
import ./remainder
import ./selection { Candidate }
import ./survey { Item, Survey }

const whole_share = 1_000_000_000
const fee = whole_share / 100

// Each entry has to earn its fee, and separate items' shares add up to at most the whole.
const max_entries = whole_share / fee

// The path is whole, from the root.
pub data Entry { path: List<u8>, pair: Pair, change: Int }

pub type Report {
  pub readonly total: Int,
  pub readonly entries: List<Entry>,
  pub readonly remainder: Int,
}
  claim @entries.sum(entry => entry.change) + @remainder == @total
  // Each entry's change is its item's later size less its earlier one.
  claim every entry in @entries {
    entry.change == (entry.pair.after?.size else 0) - (entry.pair.before?.size else 0)
  }
  // No path is named twice, or along with one that's inside it.
  claim every i, inner in @entries {
    every j, outer in @entries { i == j or not is_at_or_in(inner.path, outer.path) }
  }

pub spec fn is_at_or_in(path: [u8], folder: [u8]) -> Bool {
  folder.is_prefix_of(path) and (path.size == folder.size or path[folder.size] == '/')
}

// The largest changes come first, and equal ones in the order of their paths.
pub fn explain(
  edit before: Survey,
  edit after: Survey,
  start: Located,
  limit: Limit,
  watched: Located? = none,
  lookup_cost: Int = usual_lookup_cost,
) -> Report {
  require if watched is some(item) { paths.is_beneath(item.path, start.path) }

  claim if succeeds {
    result.total == (start.pair.after?.size else 0) - (start.pair.before?.size else 0)
  }

  claim if succeeds { result.entries.size <= limit }

  // The watched item has an entry. By Report's claims it has just one, with its exact change.
  claim if succeeds and watched is some(item) {
    any entry in result.entries { entry.path == item.path and entry.pair == item.pair }
  }

  // The remainder is the change in the files that no entry has.
  claim every old_sizes: List<Int> {
    every new_sizes: List<Int> {
      if succeeds {
        (old_items, new_items) = (items_before(result.entries), items_after(result.entries))
        if remainder.all_add_up([start.pair.before] + old_items, old_sizes)
            and remainder.all_add_up([start.pair.after] + new_items, new_sizes) {
          result.remainder
            == remainder.sum_outside(start.pair.after, new_items, new_sizes)
              - remainder.sum_outside(start.pair.before, old_items, old_sizes)
        }
      }
    }
  }

  var suspects = find_suspects(edit before, edit after, start, lookup_cost)
  if watched is some(item) { mark_overlaps(edit suspects, item.path) }
  room = if watched is none { limit } else { limit - 1 }
  chosen = choose(edit before, edit after, edit suspects, min(room, max_entries))
  entries = entries_of(suspects, chosen, watched)
  rest_before = remainder.of(start.pair.before, items_before(entries))
  rest_after = remainder.of(start.pair.after, items_after(entries))
  Report { total: start.pair.change(), entries, remainder: rest_after - rest_before }
}

fn entries_of(suspects: [Suspect], chosen: [Size], watched: Located?) -> List<Entry> {
  proved require is_tree(suspects) and are_apart(suspects, chosen)
  proved require if watched is some(item) {
    every index in chosen { overlap_size(suspects[index].path, item.path) is none }
  }

  claim result.size == chosen.size + Int(watched is not none)
  claim every entry in result { entry.change == entry.pair.change() }
  claim are_separate(result)
  claim if watched is some(item) {
    any entry in result { entry.path == item.path and entry.pair == item.pair }
  }

  var entries = List<Entry>()
  for index in chosen {
    pair = suspects[index].pair
    entries.push(Entry { path: path_of(suspects, index), pair, change: pair.change() })
  }

  if watched is some(item) {
    place = entries.count(entry => paths.comes_before(entry.path, item.path))
    entries.insert(place, Entry { path: item.path, pair: item.pair, change: item.pair.change() })
  }

  prove are_separate(entries)
  entries.sort_by(entry => -entry.change.abs())
  entries
}

fn items_before(entries: [Entry]) -> List<Item?> { entries.map(entry => entry.pair.before) }
fn items_after(entries: [Entry]) -> List<Item?> { entries.map(entry => entry.pair.after) }

// A choice holds for all shares within the bounds if it holds when they're most against it.
fn choose(
  edit before: Survey,
  edit after: Survey,
  edit suspects: [Suspect],
  limit: Size,
) -> List<Size> {
  proved require is_tree(suspects)
  claim if succeeds { result.size <= limit and is_tree(suspects) }
  claim if succeeds { are_apart(suspects, result) }
  claim if succeeds {
    has_same_marks(suspects, old suspects)
      and every index in result { not suspects[index].overlaps_watched }
  }

  loop {
    invariant is_tree(suspects) and has_same_marks(suspects, old suspects)

    candidates = suspects.map(suspect => candidate(suspect, suspect.share.low))
    chosen = selection.choose(candidates, limit)
    proof choice_is_apart(suspects, candidates, chosen)
    var rivals = suspects.map(suspect => candidate(suspect, suspect.share.high))
    for index in chosen {
      rivals[index] = candidate(suspects[index], suspects[index].share.low)
    }

    other = selection.choose(rivals, limit)
    if other == chosen { return chosen }

    disputed = (chosen + other).filter(index => chosen.has(index) != other.has(index))
    folder = disputed.filter_map(index => inexact_folder_above(suspects, index)).first()
      else panic("choices can only differ over a share that isn't exact")
    exact = pair_all_children(edit before, edit after, suspects[folder]).gross_change

    // They're out of order.
    if exact.low < suspects[folder].gross_change.low { fail Damage.bad_names }
    suspects[folder].gross_change = exact
    for index in folder + 1..suspects.size {
      if suspects[index].parent is some(parent) {
        suspects[index].share = share_of(suspects[index].pair, suspects[parent])
      }
    }
  }
}

fn candidate(suspect: Suspect, share: i128) -> Candidate {
  if suspect.overlaps_watched { return Candidate { parent: suspect.parent, worth: 0 } }
  Candidate {
    parent: suspect.parent,
    worth: i32(Int(share) * suspect.depth / (suspect.depth + 1) - fee),
  }
}

fn path_of(suspects: [Suspect], index: Size) -> List<u8> {
  proved require is_tree(suspects) and index < suspects.size
  claim result == suspects[index].path

  spec all = paths.Table { paths: suspects.map(suspect => suspect.path) }
  prove all.follows(suspects[0].name, at => (try suspects[at].parent, suspects[at].name[..]))
  paths.spell(index, suspects[0].name, at => (try suspects[at].parent, suspects[at].name[..]))
}
