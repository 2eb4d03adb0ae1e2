// The text that each command prints.
import ./display
import ./largest { Among, Limit }
import ./survey { Item, Survey }

pub data NotFound { path: List<u8> }

// The path is in the form that `listing.plain_path` gives.
pub fn largest_items(disk: Survey, path: [u8], among: Among, limit: Limit) -> Text {
  start = disk.find(path) else fail NotFound { path }
  if not start.is_folder { return display.aligned([item_row(start, path)]) }
  found = largest.find(disk, start, among, limit)
  var rows = found.map(each => item_row(each.item, concat([path, each.path])))

  // Folders at different depths overlap, so they add up to nothing useful.
  if among != :folders {
    other_bytes = start.size - found.sum(each => each.item.size)
    other_files = start.file_count() - found.sum(each => each.item.file_count())
    if other_files > 0 {
      rows.push(display.size_row(other_bytes, with_file_count("everything else", other_files)))
    }

    total = item_row(start, path)
    rows.push(display.Row { ..total, label: "total of {total.label}" })
  }

  display.aligned(rows)
}

fn item_row(item: Item, path: [u8]) -> display.Row {
  label = display.item_path(path, item.is_folder)
  display.size_row(
    item.size,
    if item.is_folder { with_file_count(label, item.file_count()) } else { label },
  )
}

fn with_file_count(label: Str, files: Int) -> Text { "{label}  ({display.count(files, "file")})" }
