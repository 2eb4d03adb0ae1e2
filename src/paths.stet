// The rules for paths. A plain path has one slash before each name, so the root's is empty, and a
// path from some folder can be added to the end of that folder's. Only a listing or a command line
// has paths that aren't plain.
import ./damage { Damage }

// Whether a part of a path is a step down. So /a/b, ./a/b and a//b are all the same path.
pub fn is_name(part: [u8]) -> Bool { not part.is_empty() and part != ".".bytes }

pub fn plain(path: [u8]) -> List<u8> {
  path.split('/').filter(is_name).flat_map(name => concat(["/", name]))
}

// Refuses a name that no listing could give. Only a forged survey has one, and it could spell
// another item's path.
pub fn check_stored_name(name: [u8]) {
  claim if succeeds { not name.has('/') }

  if not is_name(name) or name.has('/') { fail Damage.bad_names }
}

// Whether a path is strictly beneath a folder's.
pub fn is_beneath(path: [u8], folder: [u8]) -> Bool {
  path.starts_with(folder) and path.get(folder.size) == '/'
}

pub fn is_at_or_beneath(path: [u8], item: [u8]) -> Bool { path == item or is_beneath(path, item) }

// Paths are ordered name by name, so /a/b comes before /a.b.
pub fn comes_before(path: [u8], other: [u8]) -> Bool {
  path.replace("/", "\0").less(other.replace("/", "\0"))
}

// Spells the path of a tree's item, given its number. `step_up` gives an item's parent and its own
// name, or none for the top.
pub fn spell(item: Size, top_path: [u8] = [], step_up: fn(Size) -> (Size, [u8])?) -> List<u8> {
  claim every all: Table {
    if item < all.paths.size and all.follows(top_path, step_up) { result == all.paths[item] }
  }

  var backward = List<u8>(), at = item
  while step_up(at) is some((parent, name)) {
    invariant every all: Table {
      if item < all.paths.size and all.follows(top_path, step_up) {
        0 <= at < all.paths.size and all.paths[at] + backward.reversed() == all.paths[item]
      }
    }

    start = backward.size
    backward.push('/')
    backward.extend(name)
    backward[start..].reverse()
    at = parent
  }

  backward.extend(top_path.reversed())
  backward.reverse()
  backward
}

// A path for each of a tree's items.
pub spec data Table { paths: List<List<u8>> }

// The top has this path, and each other item has its parent's, a slash and its name.
pub spec fn Table.follows(self, top_path: [u8], step_up: fn(Size) -> (Size, [u8])?) -> Bool {
  @paths.size <= Size.largest() and every item in 0..@paths.size {
    if step_up(item) returns step {
      match step {
        none => @paths[item] == top_path
        some((parent, name)) =>
          0 <= parent < @paths.size and @paths[item] == @paths[parent] + ['/'] + name
      }
    }
  }
}
