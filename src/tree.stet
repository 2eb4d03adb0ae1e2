// Gathers a listing's lines, in any order, into the one tree that they describe.
import parallel
import ./dictionary { NameRun }
import ./folders { Folders }
import ./intake { Intake }
import ./pages { page_bytes }
import ./ranking { Entry, Section }

// A shelf of this many children is put in order within a core's cache.
const usual_shelf_size = 1 << 16
const most_shelves = 128

const children_per_page = page_bytes / 12

pub type Refusal = two_sizes(path: List<u8>) | file_and_folder(path: List<u8>) | too_many_bytes

// The value is a file's size, or minus a folder's number.
pub data Child { name: u32 = 0, value: Int = 0 }

// Some siblings in a row.
pub data Span { shelf: u32, start: u32, end: u32 }

// `place` is among the shelf's children.
data Subfolder { place: u32, number: u32 }

// Where a folder's children are on its shelf, and the first of its subfolders.
data Contents { start: u32 = 0, end: u32 = 0, first_subfolder: u32 = 0 }

// The children of every folder whose number is the same modulo the number of shelves. Each folder's
// are in the order of their names.
data Shelf {
  folders: List<Contents>,
  children: List<List<Child>>,       // In pages.
  subfolders: List<Subfolder> = [],  // In the order of their places.
  file_count: Int = 0,
  total: i128 = 0,
  clash: Clash? = none,
}

// An entry that contradicts an earlier one.
data Clash { section: Int, entry: Entry, is_two_sizes: Bool }

pub type Tree {
  shelves: List<Shelf>,
  shelf_bits: Int,
  pub readonly file_count: Size,
  pub readonly total: Int,
}

// Returns the tree, and each distinct name in byte order.
pub fn build(take listed: Intake, shelf_size: Size = usual_shelf_size) -> (Tree, List<NameRun>) {
  listed.folders.close()
  Intake { chunks, samples, folders, file_count, .. } = take listed
  shelf_bits = u64(min(file_count / shelf_size, most_shelves - 1)).bit_width()
  var sections = ranking.sections(chunks, samples, folders, 1 << shelf_bits)
  var entries = List.filled_by(sections.size << shelf_bits, index => {
    sections[index % sections.size].shelves[index / sections.size].take_all()
  })

  bounds = List.filled_by((1 << shelf_bits) + 1, shelf => shelf * sections.size)
  shelves = parallel.map_parts(edit entries, bounds, (_, edit lists) => {
    fill_shelf(edit lists, sections, folders.count(), shelf_bits)
  })

  clashes = shelves.filter_map(shelf => shelf.clash)
  if clashes.min_by(clash => (clash.section, clash.entry.rank)) is some(first) {
    fail refusal(first, sections[first.section], folders)
  }

  total = Int.of(shelves.sum(shelf => shelf.total)) else fail Refusal.too_many_bytes
  var names = List<NameRun>()
  for edit section in sections { names.append(section.names.take()) }
  (Tree { file_count: shelves.sum(shelf => shelf.file_count), total, shelves, shelf_bits }, names)
}

// Takes a list of entries from each section. Filling each folder in that order sorts them all.
simd fn fill_shelf(
  edit lists: [List<List<Entry>>],
  sections: [Section],
  folder_count: Size,
  shelf_bits: Int,
) -> Shelf {
  var folders = List.filled((folder_count >> shelf_bits) + 1, Contents {}), taken = u32(0)
  for entries in lists {
    for page in entries {
      for entry in page { folders[entry.parent >> shelf_bits].end += 1 }
    }
  }

  for edit folder in folders {
    count = folder.end
    folder = Contents { start: taken, end: taken }
    taken += count
  }

  var children =
    List.filled_by(taken.ceil_div(children_per_page), _ => List.filled(children_per_page, Child {}))
  var first_name = 0
  for index, section in sections {
    for page in lists[index].take() {
      for entry in page {
        child = Child { name: u32(first_name + section.name_index(entry.rank)), value: entry.value }
        edit folder = folders[entry.parent >> shelf_bits]
        if folder.end > folder.start and child_at(children, folder.end - 1).name == child.name {
          earlier = child_at(children, folder.end - 1).value
          if earlier == child.value { continue }
          clash = Clash { section: index, entry, is_two_sizes: earlier >= 0 and child.value >= 0 }
          return Shelf { folders: [], children: [], clash }
        }

        child_at(edit children, folder.end) = child
        folder.end += 1
      }
    }

    first_name += section.name_count
  }

  var subfolders = List<Subfolder>(), child_count = 0, total = i128(0)
  for edit folder in folders {
    folder.first_subfolder = u32(subfolders.size)
    child_count += folder.end - folder.start
    for place in folder.start..folder.end {
      value = child_at(children, u32(place)).value
      if value >= 0 {
        total += value
      } else {
        subfolders.push(Subfolder { place: u32(place), number: u32(-value) })
      }
    }
  }

  Shelf { file_count: child_count - subfolders.size, total, folders, children, subfolders }
}

inline fn child_at(children: [List<Child>], place: u32) -> edit Child {
  children[place / children_per_page][place % children_per_page]
}

fn refusal(clash: Clash, section: Section, folders: Folders) -> Refusal {
  name = dictionary.name_in(section.names, section.name_index(clash.entry.rank))
  path = concat(["/", folders.path(clash.entry.parent), name])
  if clash.is_two_sizes { :two_sizes(path) } else { :file_and_folder(path) }
}

// Returns the first of a span's children, as far as the end of their page. It can't be empty.
pub inline fn Tree.first_children(self, span: Span) -> [Child] {
  page = @shelves[span.shelf].children[span.start / children_per_page]
  page[span.start % children_per_page..].first_items(span.end - span.start)
}

// A folder's children that are still to come, and the next of its shelf's subfolders.
data Rest { span: Span, subfolder: u32 }

// Goes through the tree in depth-first order. It visits all of a folder's children as it enters it,
// with true, and each run of files as it comes to them, with false.
pub inline fn Tree.walk(self, visit: fn(Span, Bool)) {
  var rest = @rest_of(0), open = List<Rest>()
  visit(rest.span, true)
  loop {
    span = rest.span
    if @shelves[span.shelf].subfolders.get(rest.subfolder) is some(next) and next.place < span.end {
      if span.start < next.place { visit(Span { ..span, end: next.place }, false) }
      open.push(Rest {
        span: Span { ..span, start: next.place + 1 },
        subfolder: rest.subfolder + 1,
      })

      rest = @rest_of(next.number)
      visit(rest.span, true)
    } else {
      if span.start < span.end { visit(span, false) }
      rest = open.pop() else return
    }
  }
}

inline fn Tree.rest_of(self, number: u32) -> Rest {
  shelf = number & u32(@shelves.size - 1)
  folder = @shelves[shelf].folders[number >> @shelf_bits]
  Rest {
    span: Span { shelf, start: folder.start, end: folder.end },
    subfolder: folder.first_subfolder,
  }
}
