// Gathers a listing's lines, in any order, into the one tree that they describe.
import parallel
import ./dictionary { NameRun }
import ./folders { Folders }
import ./intake { Intake }
import ./name_sections { Entry, Section }
import ./pages { page_bytes }

// A shelf of this many children is put in order within a core's cache.
const usual_shelf_size = 1 << 15
const most_shelves = 128

const children_per_page = page_bytes / 12

pub type Refusal = two_sizes(path: List<u8>) | file_and_folder(path: List<u8>) | too_many_bytes

// The value is a file's size, or minus a folder's number.
pub data Child { name: u32 = 0, value: Int = 0 }

// Some siblings in a row.
pub data Span { shelf: u32, start: u32, end: u32 }

// `place` is among the shelf's children.
data Subfolder { place: u32, number: u32 }

// Where a folder's children are on its shelf, and its subfolders.
data Contents { start: u32 = 0, end: u32 = 0, first_subfolder: u32 = 0, end_subfolder: u32 = 0 }

// The children of every folder whose number is the same modulo the number of shelves. Each folder's
// are in the order of their names.
data Shelf {
  folders: List<Contents>,
  children: List<List<Child>>,       // In pages.
  subfolders: List<Subfolder> = [],  // In the order of their places.
  file_count: Int = 0,
  total: i128 = 0,
  clash: Clash? = none,
}

// An entry that contradicts an earlier one.
data Clash { section: Int, place_in_section: Int, entry: Entry, is_two_sizes: Bool }

pub type Tree {
  shelves: List<Shelf>,
  shelf_bits: Int,
  pub readonly file_count: Size,
  pub readonly total: Int,
}

// Returns the tree, and each distinct name in byte order.
pub fn build(take listed: Intake, shelf_size: Size = usual_shelf_size) -> (Tree, List<NameRun>) {
  listed.folders.close()
  Intake { chunks, samples, folders, file_count, .. } = take listed
  shelf_bits = u64(min(file_count / shelf_size, most_shelves - 1)).bit_width()
  var sections = name_sections.build(chunks, samples, folders, 1 << shelf_bits)
  var entries = List.filled_by(sections.size << shelf_bits, index => {
    sections[index % sections.size].shelves[index / sections.size].take_all()
  })

  bounds = List.filled_by((1 << shelf_bits) + 1, shelf => shelf * sections.size)
  shelves = parallel.map_parts(edit entries, bounds, (shelf, edit lists) => {
    fill_shelf(shelf, edit lists, sections, folders.count(), shelf_bits)
  })

  clashes = shelves.filter_map(shelf => shelf.clash)
  if clashes.min_by(clash => (clash.section, clash.place_in_section)) is some(first) {
    fail refusal(first, sections[first.section], folders)
  }

  total = Int.of(shelves.sum(shelf => shelf.total)) else fail Refusal.too_many_bytes
  var names = List<NameRun>()
  for edit section in sections { names.append(section.names.take()) }
  (Tree { file_count: shelves.sum(shelf => shelf.file_count), total, shelves, shelf_bits }, names)
}

// Takes a list of entries from each section. Filling each folder in that order sorts them all.
simd fn fill_shelf(
  shelf: Int,
  edit lists: [List<List<Entry>>],
  sections: [Section],
  folder_count: Size,
  shelf_bits: Int,
) -> Shelf {
  var folders = List.filled((folder_count >> shelf_bits) + 1, Contents {}), taken = u32(0)
  for entries in lists {
    for index, page in entries {
      if entries.get(index + 1) is some(next) { pages.prefetch(next, 16) }
      for entry in page { folders[entry.parent >> shelf_bits].end += 1 }
    }
  }

  for edit folder in folders {
    count = folder.end
    folder = Contents { start: taken, end: taken }
    taken += count
  }

  var children =
    List.filled_by(taken.ceil_div(children_per_page), _ => List.filled(children_per_page, Child {}))
  var first_name = 0
  for index, section in sections {
    for page_number, page in lists[index].take() {
      for at, entry in page {
        child = Child { name: u32(first_name + entry.name), value: entry.value }
        edit folder = folders[entry.parent >> shelf_bits]
        if folder.end > folder.start and child_at(children, folder.end - 1).name == child.name {
          earlier = child_at(children, folder.end - 1).value
          if earlier == child.value { continue }
          place_in_section =
            section.place_of(shelf, page_number * name_sections.entries_per_page + at)
          clash = Clash {
            section: index,
            place_in_section,
            entry,
            is_two_sizes: earlier >= 0 and child.value >= 0,
          }

          return Shelf { folders: [], children: [], clash }
        }

        child_at(edit children, folder.end) = child
        folder.end += 1
      }
    }

    first_name += section.name_count
  }

  var subfolders = List<Subfolder>(), child_count = 0, total = i128(0)
  for edit folder in folders {
    folder.first_subfolder = u32(subfolders.size)
    child_count += folder.end - folder.start
    for place in folder.start..folder.end {
      value = child_at(children, u32(place)).value
      if value >= 0 {
        total += value
      } else {
        subfolders.push(Subfolder { place: u32(place), number: u32(-value) })
      }
    }

    folder.end_subfolder = u32(subfolders.size)
  }

  Shelf { file_count: child_count - subfolders.size, total, folders, children, subfolders }
}

inline fn child_at(children: [List<Child>], place: u32) -> edit Child {
  children[place / children_per_page][place % children_per_page]
}

fn refusal(clash: Clash, section: Section, folders: Folders) -> Refusal {
  name = dictionary.name_in(section.names, clash.entry.name)
  path = concat(["/", folders.path(clash.entry.parent), name])
  if clash.is_two_sizes { :two_sizes(path) } else { :file_and_folder(path) }
}

// Returns the first of a span's children, as far as the end of their page. It can't be empty.
pub inline fn Tree.first_children(self, span: Span) -> [Child] {
  page = @shelves[span.shelf].children[span.start / children_per_page]
  page[span.start % children_per_page..].first_items(span.end - span.start)
}

// Goes through the tree in depth-first order. It visits all of a folder's children as it enters it,
// with true, and each run of files as it comes to them, with false.
pub inline fn Tree.walk(self, visit: fn(Span, Bool)) {
  var shelf = u32(0), rest = @shelves[0].folders[0], open = List<(u32, Contents)>()
  visit(Span { shelf, start: rest.start, end: rest.end }, true)
  loop {
    if rest.first_subfolder == rest.end_subfolder {
      if rest.start < rest.end {
        visit(Span { shelf, start: rest.start, end: rest.end }, false)
      }

      (shelf, rest) = open.pop() else return
      continue
    }

    next = @shelves[shelf].subfolders[rest.first_subfolder]
    if rest.start < next.place {
      visit(Span { shelf, start: rest.start, end: next.place }, false)
    }

    open.push(
      (shelf, Contents { ..rest, start: next.place + 1, first_subfolder: rest.first_subfolder + 1 })
    )
    shelf = @shelf_of(next.number)
    rest = @shelves[shelf].folders[next.number >> @shelf_bits]
    for coming in @shelves[shelf].subfolders[rest.first_subfolder..rest.end_subfolder] {
      @shelves[@shelf_of(coming.number)].folders.prefetch(coming.number >> @shelf_bits)
    }

    visit(Span { shelf, start: rest.start, end: rest.end }, true)
  }
}

fn Tree.shelf_of(self, folder: u32) -> u32 { folder & u32(@shelves.size - 1) }
