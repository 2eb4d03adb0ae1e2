// Turns a survey back into a listing, in the order of its paths.
import ./listing { Ending }
import ./survey { Survey }

const piece_size = 1 << 16

// A name wouldn't read back from lines that end with newlines.
pub data HasLineBreak { name: List<u8> }

pub fn write<E>(edit disk: Survey, ending: Ending, add: fn([u8]) fails E) {
  names = disk.names.unpack()
  if ending == :newline {
    for id in 0..names.count() {
      name = names.at(id)
      if name.has('\n') or name.ends_with("\r") { fail HasLineBreak { name } }
    }
  }

  // Each open folder is kept with the size of its path.
  var open: List<(survey.Children, Size)> = [(disk.children(disk.root()), 0)]
  var path = List<u8>(), piece = List<u8>()
  while edit open.last() is some((children, folder_path_size)) {
    item = disk.next_child(edit children) else {
      open.pop()
      continue
    }

    path.truncate(folder_path_size)
    path.push('/')
    path.extend(names.at(disk.name_id(item.name_slot)))
    if item.is_folder {
      open.push((disk.children(item), path.size))
      continue
    }

    piece.extend_number(item.size, 10)
    piece.push('\t')
    piece.extend(path)
    piece.push(ending.byte)
    if piece.size >= piece_size {
      add(piece)
      piece.clear()
    }
  }

  add(piece)
}
