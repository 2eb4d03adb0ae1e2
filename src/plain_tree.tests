// The first way of gathering a listing into a tree, on one core. The fast one has to match it.
import ./listing { Line }
import ./name_list { NameList }
import ./paths
import ./tree { Refusal }

// The columns of a survey. Items are in depth-first order, and siblings in the order of their
// names.
pub data Tree {
  names: NameList,          // Each distinct name, in byte order.
  child_counts: List<u32>,  // For each item, beginning with the root.
  child_names: List<u32>,   // For each folder in turn, the ids of its children's names.
  sizes: List<Int>,         // For each file.
}

pub fn build(text: [u8], ending: listing.Ending = :newline) -> Tree {
  var builder = Builder {}
  listing.each_line(text, ending, line => builder.add(line))
  builder.finish()
}

// Folders are numbered as they're met. The root is 0 and is nobody's child, so 0 also marks a file.
data Entry { size: Int = 0, parent: u32, folder: u32 = 0 }
data Child { size: Int = 0, name: u32 = 0, folder: u32 = 0 }

type Builder {
  entries: List<Entry> = [],
  entry_names: NameList = NameList.new(),
  // The key is a parent's number and then a name. Folder n is at position n - 1.
  folders: Map<List<u8>, ()> = Map(),
  key: List<u8> = [],
  // Most listings have many lines in a row from one folder.
  last_path: List<u8> = [],
  last_folder: u32 = 0,
}

fn Builder.add(edit self, line: Line) {
  if line.folder != @last_path {
    var folder = u32(0)
    for part in line.folder.split('/') {
      if paths.is_name(part) { folder = @subfolder(folder, part) }
    }

    @last_folder = folder
    @last_path.clear()
    @last_path.extend(line.folder)
  }

  @add_entry(line.name, Entry { size: line.size, parent: @last_folder })
}

fn Builder.subfolder(edit self, parent: u32, name: [u8]) -> u32 {
  @key.clear()
  @key.put_le32(parent)
  @key.extend(name)
  known = @folders.size
  folder = u32(@folders.position_or_insert(@key, ()) + 1)
  if @folders.size > known { @add_entry(name, Entry { parent, folder }) }
  folder
}

fn Builder.add_entry(edit self, name: [u8], entry: Entry) {
  @entries.push(entry)
  @entry_names.push(name)
}

fn Builder.finish(take self) -> Tree {
  // Give each folder a range of `children`. Filling those in the order of the names sorts them all.
  var ranges = List.filled(@folders.size + 1, Range { start: 0, end: 0 }), taken = u32(0)
  for entry in @entries { ranges[entry.parent].end += 1 }
  for edit range in ranges {
    count = range.end
    range = Range { start: taken, end: taken }
    taken += count
  }

  var names = NameList.new(), children = List.filled(@entries.size, Child {})
  for index in List.filled_by(@entries.size, i => i).sorted_by(i => @entry_names.at(i)) {
    name = @entry_names.at(index)
    if names.count() == 0 or names.at(names.count() - 1) != name { names.push(name) }
    entry = @entries[index]
    child = Child { size: entry.size, name: u32(names.count() - 1), folder: entry.folder }
    edit range = ranges[entry.parent]
    if range.end == range.start or children[range.end - 1].name != child.name {
      children[range.end] = child
      range.end += 1
    } else if children[range.end - 1] != child {
      path = @path(entry.parent, name)
      if children[range.end - 1].folder != child.folder { fail Refusal.file_and_folder(path) }
      fail Refusal.two_sizes(path)
    }
  }

  depth_first(names, children, ranges)
}

data Range { start: u32, end: u32 }

fn depth_first(take names: NameList, children: [Child], ranges: [Range]) -> Tree {
  var tree = Tree { names, child_counts: [], child_names: [], sizes: [] }
  var unvisited = List<Range>(), total = 0
  tree.add_folder(children[ranges[0].start..ranges[0].end])
  unvisited.push(ranges[0])
  while unvisited.pop() is some(siblings) {
    for index in siblings.start..siblings.end {
      child = children[index]
      if child.folder != 0 {
        inside = ranges[child.folder]
        tree.add_folder(children[inside.start..inside.end])
        unvisited.extend([Range { start: u32(index + 1), end: siblings.end }, inside])
        break
      }

      total = total.checked_add(child.size) else fail Refusal.too_many_bytes
      tree.child_counts.push(0)
      tree.sizes.push(child.size)
    }
  }

  tree
}

fn Tree.add_folder(edit self, children: [Child]) {
  @child_counts.push(u32(children.size))
  for child in children { @child_names.push(child.name) }
}

fn Builder.path(self, parent: u32, name: [u8]) -> List<u8> {
  var parts: List<[u8]> = [name], folder = parent
  while folder != 0 {
    key = @folders.key_at(folder - 1)
    parts.push(key[4..])
    folder = key.load_le32(0)
  }

  parts.reversed().flat_map(part => concat(["/", part]))
}
