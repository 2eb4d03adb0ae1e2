// Turns a survey back into a listing, in the order of its paths.
import cores
import io
import parallel
import ./damage { Damage }
import ./dictionary { Unpacked }
import ./listing { Ending }
import ./name_list { NameList }
import ./shape { Position }
import ./survey { Survey }

const usual_piece_size = 1 << 19

// A name wouldn't read back from lines that end with newlines.
pub data HasLineBreak { name: List<u8> }

// Some lines in a row, for one core to spell out.
data Piece {
  first_file: Int,
  likely_size: Int = 0,
  name_ids: List<u32> = [],
  // Files that follow each other in one folder make a run.
  run_paths: NameList = NameList.new(),
  run_sizes: List<Int> = [],
}

// Goes through the tree in order, and cuts it into pieces.
type Walk {
  position: Position = Position {},
  open: List<OpenFolder> = [],
  path: List<u8> = ['\t'],   // With the tab that comes before it in a line.
  name_ids: List<u32> = [],  // Of the open folders' children that are still to come, the next last.
}

// How long `path` is in this folder, and how long `name_ids` will be when it has no more children.
data OpenFolder { path_size: Size, ids_below: Size }

// Passes each piece of the listing to `add` in order, on any core, and returns the sink.
pub fn write<Sink: Owned, E: Copy>(
  edit disk: Survey,
  ending: Ending,
  take sink: Sink,
  piece_size: Size = usual_piece_size,
  add: concurrent fn(edit Sink, [u8]) fails E | Damage | io.Error,
) -> Sink {
  names = disk.names.unpack()
  if ending == :newline { _ = parallel.map(names.lists, refuse_line_breaks) }
  var start = Walk {}
  start.enter(edit disk)
  (filled, _) = cores.fold_stream(
    start,
    (edit walk) => walk.next_piece(disk, names, piece_size),
    :in_order,
    sink,
    piece => spell(piece, disk.file_sizes(piece.first_file, piece.name_ids.size), names, ending),
    (edit into, take lines) => add(edit into, lines),
  )

  filled
}

fn refuse_line_breaks(names: NameList) {
  if not names.has_byte('\n') and not names.has_byte('\r') { return }
  for index in 0..names.count() {
    name = names.at(index)
    if name.has('\n') or name.ends_with("\r") { fail HasLineBreak { name } }
  }
}

fn Walk.enter(edit self, edit disk: Survey) {
  ids_below = @name_ids.size
  @position = disk.add_name_ids(@position, edit @name_ids)
  @name_ids[ids_below..].reverse()
  @path.push('/')
  @open.push(OpenFolder { path_size: @path.size, ids_below })
}

fn Walk.next_piece(edit self, take disk: Survey, names: Unpacked, piece_size: Size) -> Piece? {
  var piece = Piece { first_file: @position.files }
  while piece.likely_size < piece_size
      and @open.last() is some(OpenFolder { path_size, ids_below }) {
    left = @name_ids.size - ids_below
    @path.truncate(path_size)
    line_size = path_size + 64  // A guess, which only decides how large a piece is.
    files = disk.shape.leading_files(
      @position,
      min(left, (piece_size - piece.likely_size).ceil_div(line_size)),
    )
    if left == 0 {
      @open.pop()
    } else if files == 0 {
      @path.extend(names.at(@name_ids.remove(@name_ids.size - 1)))
      @enter(edit disk)
    } else {
      for id in reverse @name_ids.last_items(files) { piece.name_ids.push(id) }
      @name_ids.truncate(@name_ids.size - files)
      piece.run_paths.push(@path)
      piece.run_sizes.push(files)
      @position = @position.after_files(files)
      piece.likely_size += files * line_size
    }
  }

  if piece.name_ids.is_empty() { none } else { piece }
}

simd fn spell(piece: Piece, sizes: [Int], names: Unpacked, ending: Ending) -> List<u8> {
  ids = piece.name_ids[..]
  var lines = List<u8>(), first = 0
  lines.reserve_exact(piece.likely_size)
  for run, files in piece.run_sizes {
    path = piece.run_paths.at(run)
    for index in first..first + files {
      if ids.get(index + 24) is some(id) { names.prefetch(id) }
      if ids.get(index + 12) is some(id) {
        coming = names.at(id)
        coming.prefetch(0)
        coming.prefetch(coming.size - 1)
      }

      lines.extend_number(sizes[index], 10)
      lines.extend(path)
      lines.extend(names.at(ids[index]))
      lines.push(ending.byte)
    }

    first += files
  }

  lines
}
