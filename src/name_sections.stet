// Puts every file and folder in the order of their names, and equal names in the listing's order.
import parallel
import ./dictionary { NameRun }
import ./folders { Folders }
import ./intake { Numbered }
import ./name_list { NameList }
import ./name_sort { Splitter }
import ./pages { Pages, page_bytes }
import ./records { Record }

// Each job leaves a page partly empty for every bin or shelf, so there are only a few.
const dealing_jobs = 8
const sorting_jobs = 32

pub const entries_per_page = page_bytes / 16

// The value is a file's size, or minus a folder's number. The name is an index in its section's.
pub data Entry { parent: u32, name: u32, value: Int }

// The items whose names are in one range.
pub type Section {
  pub names: List<NameRun> = [],
  pub shelves: List<Pages<Entry>>,  // An entry's shelf is its parent modulo the number of shelves.
  pub readonly name_count: Size = 0,
  shelf_order: List<u8> = [],  // Each entry's shelf, in the order that they were added.
}

// Returns the place in the section of the entry at this index in a shelf. It's only for a message.
pub fn Section.place_of(self, shelf: Int, index: Int) -> Int {
  var left = index
  for place, found in @shelf_order {
    left -= Int(found == shelf)
    if left < 0 { return place }
  }

  panic("the shelf has that many entries")
}

// The number of shelves has to be a power of two, up to 256.
pub fn build(
  take chunks: List<Numbered>,
  samples: [NameList],
  folders: Folders,
  shelf_count: Size,
) -> List<Section> {
  splitter =
    Splitter.new(samples.flat_map(names => List.filled_by(names.count(), index => names.at(index))))
  var bins = List.filled(splitter.bin_count, Bin {})
  for hand in take parallel.map_parts(
    edit chunks,
    even_bounds(chunks.size, dealing_jobs),
    (_, edit some_chunks) => { deal(edit some_chunks, folders, splitter) },
  ) {
    for index, bin in take hand { bins[index].pages.append(take bin.pages) }
  }

  parallel.map_parts(edit bins, even_bounds(bins.size, sorting_jobs), (_, edit some_bins) => {
    var section = Section { shelves: List.filled(shelf_count, Pages.new<Entry>()) }
    var bytes = List<u8>(), items = List<Record>()
    for edit bin in some_bins {
      bin.gather(edit bytes, edit items)
      section.add_bin(bytes, items)
    }

    section
  })
}

fn even_bounds(size: Size, most_parts: Size) -> List<Int> {
  parts = size.clamp(1, most_parts)
  List.filled_by(parts + 1, index => index * size / parts)
}

// Each page has whole records.
data Bin { pages: List<List<u8>> = [] }

// Moves records to their bins, and adds one for each folder where it was first mentioned.
simd fn deal(edit chunks: [Numbered], folders: Folders, splitter: Splitter) -> List<Bin> {
  var bins = List.filled(splitter.bin_count, Pages.new<u8>())
  for edit chunk in chunks {
    var next_folder = chunk.first_new
    for index in 0..chunk.records.size {
      page = chunk.records[index].take()
      next_page = chunk.records[min(index + 1, chunk.records.size - 1)][..]
      var at = 0
      for bin in splitter.bins_of(page, next_page) {
        file = records.at(page, at)
        parent = chunk.folder(file.parent)
        while next_folder <= parent {
          deal_folder(next_folder, folders, splitter, edit bins)
          next_folder += 1
        }

        records.add(edit bins[bin], Record { ..file, parent }, page)
        at = file.end
      }
    }
  }

  List.filled_by(bins.size, index => Bin { pages: bins[index].take_all() })
}

fn deal_folder(number: u32, folders: Folders, splitter: Splitter, edit bins: [Pages<u8>]) {
  name = folders.name(number)
  record = Record {
    parent: folders.parent(number),
    value: -Int(number),
    name_start: 0,
    end: name.size,
  }

  records.add(edit bins[splitter.bin_of(name)], record, name)
}

// Moves its records to two lists, in place of what they had.
simd fn Bin.gather(edit self, edit bytes: List<u8>, edit items: List<Record>) {
  bytes.clear()
  items.clear()
  for index, page in @pages {
    if @pages.get(index + 1) is some(next) { pages.prefetch(next) }
    bytes.extend(page)
  }

  @pages = []
  var at = 0
  while at < bytes.size {
    record = records.at(bytes, at)
    items.push(record)
    at = record.end
  }
}

simd fn Section.add_bin(edit self, bytes: [u8], items: [Record]) {
  var names = List<[u8]>()
  names.reserve(items.size)
  for place in name_sort.sort(items, bytes) {
    item = items[place.index]
    if not place.is_repeat { names.push(bytes[item.name_start..item.end]) }
    shelf = Int(item.parent) & (@shelves.size - 1)
    @shelf_order.push(u8(shelf))
    @shelves[shelf].make_room(1, entries_per_page)
    @shelves[shelf].last.push(Entry {
      parent: item.parent,
      name: u32(@name_count + names.size - 1),
      value: item.value,
    })
  }

  @name_count += names.size
  @names.append(dictionary.runs_of(names))
}
