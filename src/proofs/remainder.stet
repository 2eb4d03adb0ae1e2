// Why taking a separate item's size off a folder's leaves the sum of the other files.
part of remainder

proof fn own_files_add_up(item: Item?, sizes: [Int], count: Int) {
  require all_add_up([item], sizes), 0 <= count <= sizes.size
  claim range_list(0, count).sum(file => size_if(has_file(item, file), sizes, file))
    == if item is some(found) {
      sizes[min(found.first_file(), count)..min(found.end_file(), count)].sum()
    } else {
      0
    }

  decreases count

  if count > 0 { own_files_add_up(item, sizes, count - 1) }
}

proof fn nothing_taken(folder: Item?, sizes: [Int]) {
  require all_add_up([folder], sizes)
  claim sum_outside(folder, [], sizes) == (folder?.size else 0)

  own_files_add_up(folder, sizes, sizes.size)
}

proof fn one_more_taken(folder: Item?, items: [Item?], item: Item?, sizes: [Int]) {
  require all_add_up([item], sizes)
  require every file: Int {
    if has_file(item, file) { is_outside(folder, items, file) }
  }

  claim sum_outside(folder, items + [item], sizes)
    == sum_outside(folder, items, sizes) - (item?.size else 0)

  own_files_add_up(item, sizes, sizes.size)

  prove every count in 0..=sizes.size {
    range_list(0, count).sum(file => size_if(is_outside(folder, items, file), sizes, file))
      == range_list(0, count)
          .sum(file => size_if(is_outside(folder, items + [item], file), sizes, file))
        + range_list(0, count).sum(file => size_if(has_file(item, file), sizes, file))
  }
}
