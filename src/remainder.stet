// What's left of a folder in one survey, without some items. One that's missing has no files.
part proofs/remainder

import ./damage { Damage }
import ./survey { Item }

spec fn has_file(item: Item?, file: Int) -> Bool {
  item is some(found) and found.first_file() <= file < found.end_file()
}

// Given the size of each of the survey's files, each item's is the sum of its own.
pub spec fn all_add_up(items: [Item?], sizes: [Int]) -> Bool {
  every item in items {
    if item is some(found) { found.adds_up(sizes) }
  }
}

// The sum of the folder's files that none of the items has.
pub spec fn sum_outside(folder: Item?, items: [Item?], sizes: [Int]) -> Int {
  range_list(0, sizes.size).sum(file => size_if(is_outside(folder, items, file), sizes, file))
}

spec fn is_outside(folder: Item?, items: [Item?], file: Int) -> Bool {
  has_file(folder, file) and every item in items { not has_file(item, file) }
}

spec fn size_if(counts: Bool, sizes: [Int], file: Int) -> Int {
  if counts { sizes.get(file) else 0 } else { 0 }
}

// It fails unless the items are separate parts of the folder, so no file is taken off twice.
pub fn of(folder: Item?, items: [Item?]) -> Int {
  claim if succeeds {
    result >= 0 and result + items.sum(item => item?.size else 0) == (folder?.size else 0)
  }

  claim every sizes: List<Int> {
    if succeeds and all_add_up([folder], sizes) and all_add_up(items, sizes) {
      result == sum_outside(folder, items, sizes)
    }
  }

  var left: Int = folder?.size else 0
  prove every sizes: List<Int> {
    if all_add_up([folder], sizes) { left == sum_outside(folder, [], sizes) }
  } by {
    nothing_taken(folder, sizes)
  }

  for index, item in items {
    if item is some(found) {
      if not is_within(found, folder) or items[..index].any(other => overlaps(found, other)) {
        fail Damage.bad_shape
      }

      if found.size > left { fail Damage.bad_totals }
      left -= found.size
    }

    prove every sizes: List<Int> {
      if all_add_up([folder], sizes) and all_add_up(items, sizes) {
        left == sum_outside(folder, items[..index + 1], sizes)
      }
    } by {
      one_more_taken(folder, items[..index], item, sizes)
    }
  }

  left
}

fn is_within(item: Item, folder: Item?) -> Bool {
  folder is some(whole)
    and whole.first_file() <= item.first_file()
    and item.end_file() <= whole.end_file()
}

fn overlaps(item: Item, other: Item?) -> Bool {
  other is some(found)
    and item.first_file() < found.end_file()
    and found.first_file() < item.end_file()
}
