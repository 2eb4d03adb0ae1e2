// Puts every file and folder in the order of their names, and equal names in the listing's order.
//
// Each stage frees its input as it goes, in small lists whose memory the next stage's lists reuse.
import parallel
import ./dictionary { NameRun }
import ./folders { Folders }
import ./intake { Numbered }
import ./name_list { NameList }
import ./name_sort { Splitter }
import ./records { Record }

const page_size = 4096
const dealing_jobs = 16
const sorting_jobs = 128

// The value is a file's size, or minus a folder's number. The rank is its place in its section.
pub data Entry { parent: u32, rank: u32, value: Int }

// For 32 ranks: a bit for each whose name is new, and how many names came before them.
data NameMarks { is_new: u32 = 0, names_before: u32 }

// The items whose names are in one range.
pub type Section {
  pub names: List<NameRun> = [],
  pub shelves: List<List<Entry>>,  // An entry's shelf is its parent modulo the number of shelves.
  pub readonly name_count: Size = 0,
  marks: List<NameMarks> = [],
  entry_count: u32 = 0,
}

// Returns the place of an entry's name among the section's names.
pub inline fn Section.name_index(self, rank: u32) -> Int {
  marks = @marks[rank / 32]
  marks.names_before + (marks.is_new <<% (31 - rank % 32)).count_ones() - 1
}

// The number of shelves has to be a power of two.
pub fn sections(
  take chunks: List<Numbered>,
  samples: [NameList],
  folders: Folders,
  shelf_count: Size,
) -> List<Section> {
  splitter =
    Splitter.new(samples.flat_map(names => List.filled_by(names.count(), index => names.at(index))))
  var bins = List.filled(splitter.bin_count, Bin {})
  for hand in take parallel.map_parts(
    edit chunks,
    even_bounds(chunks.size, dealing_jobs),
    (_, edit some_chunks) => { deal(edit some_chunks, folders, splitter) },
  ) {
    for index, bin in take hand { bins[index].pages.append(take bin.pages) }
  }

  parallel.map_parts(edit bins, even_bounds(bins.size, sorting_jobs), (_, edit some_bins) => {
    var section = Section { shelves: List.filled(shelf_count, List<Entry>()) }
    for edit bin in some_bins { section.add_bin(bin.pages.take().flatten()) }
    for edit shelf in section.shelves { shelf.shrink_to_fit() }
    section
  })
}

fn even_bounds(size: Size, most_parts: Size) -> List<Int> {
  parts = size.clamp(1, most_parts)
  List.filled_by(parts + 1, index => index * size / parts)
}

// Each page has whole records.
data Bin { pages: List<List<u8>> = [] }

// Moves records to their bins, and adds one for each folder where it was first mentioned.
simd fn deal(edit chunks: [Numbered], folders: Folders, splitter: Splitter) -> List<Bin> {
  var bins = List.filled(splitter.bin_count, Bin {})
  var pages = List.filled(splitter.bin_count, List<u8>())
  for edit chunk in chunks {
    bytes = chunk.records.take()
    var at = 0, next_folder = chunk.first_new
    for bin in splitter.bins_of(bytes) {
      file = records.at(bytes, at)
      parent = chunk.folder(file.parent)
      while next_folder <= parent {
        name = folders.name(next_folder)
        folder = Record {
          parent: folders.parent(next_folder),
          value: -Int(next_folder),
          name_start: 0,
          end: name.size,
        }

        folder_bin = splitter.bin_of(name)
        bins[folder_bin].add(edit pages[folder_bin], folder, name)
        next_folder += 1
      }

      bins[bin].add(edit pages[bin], Record { ..file, parent }, bytes)
      at = file.end
    }
  }

  for index, edit page in pages {
    page.shrink_to_fit()
    bins[index].pages.push(page.take())
  }

  bins
}

// `page` is the one that's being filled.
inline fn Bin.add(edit self, edit page: List<u8>, record: Record, text: [u8]) {
  if page.is_empty() or page.size + record.end - record.name_start + records.room > page_size {
    if not page.is_empty() { @pages.push(page.take()) }
    page.reserve_exact(page_size)
  }

  records.put(edit page, record, text)
}

simd fn Section.add_bin(edit self, bytes: [u8]) {
  var items = List<Record>(), at = 0
  while at < bytes.size {
    record = records.at(bytes, at)
    items.push(record)
    at = record.end
  }

  var names = List<[u8]>(), rank = @entry_count
  for place in name_sort.sort(items, bytes) {
    item = items[place.index]
    if rank % 32 == 0 {
      @marks.push(NameMarks { names_before: u32(@name_count + names.size) })
    }

    if not place.is_repeat {
      names.push(bytes[item.name_start..item.end])
      @marks[rank / 32].is_new |= u32(1) << (rank % 32)
    }

    shelf = Int(item.parent) & (@shelves.size - 1)
    @shelves[shelf].push(Entry { parent: item.parent, rank, value: item.value })
    rank += 1
  }

  @entry_count = rank
  @name_count += names.size
  @names.push(NameRun.of(names))
}
