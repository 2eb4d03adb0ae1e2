// Finds the folders that are worth comparing with one, so that most pairs never are.
//
// A clue is the hash of a sharable file's relative path. Every folder of both surveys posts its
// clues in one order, with rare names and large files first. So if two folders have posted none in
// common, one of them has posted nothing that they share, and they share no more than it has left
// to post. Two paths with the same hash only cost a needless comparison.
import ./sharing { Contents, Namesakes }
import ./strays { Files }

const multiplier: u64 = 0x9e37_79b9_7f4a_7c15

// Returns, for each name that both surveys' strays may have, how late its files are posted.
pub fn name_ranks(gone: [Namesakes], added: [Namesakes]) -> List<i16> {
  List.filled_by(min(gone.size, added.size), name => {
    pairs = u64(gone[name].count) * added[name].count
    bytes = u64(min(gone[name].largest, added[name].largest))
    i16(2 * pairs.bit_width() - bytes.bit_width())
  })
}

// The clues that one survey's folders have posted.
pub type Board {
  contents: read Contents,
  ranks: [i16],
  hashes: List<u64>,  // Of each node's path, as a polynomial in the multiplier.
  powers: List<u64>,  // Of the multiplier.
  posters: Map<u64, List<u32>> = Map(),
  is_listed: List<Bool>,  // All false, except while `posters_of` runs.
  // The last folder's files in the order of posting. Folders that only hold each other share it.
  ordered: List<u32> = [],
  ordered_files: Files? = none,
}

pub fn Board.new(contents: Contents, ranks: [i16]) -> Board {
  var hashes = List.filled(contents.nodes.size, u64(0)), powers: List<u64> = [1]
  for index, node in contents.nodes {
    hashes[index] = hashes[node.parent] *% multiplier +% (u64(node.name) + 1)
    if node.depth == powers.size { powers.push(powers[node.depth - 1] *% multiplier) }
  }

  Board { contents, ranks, hashes, powers, is_listed: List.filled(contents.nodes.size, false) }
}

// All the clues that a folder has posted, and the sharable bytes that it has left.
pub data Posted { clues: List<u64>, left: Int }

// Goes on from the `done` clues that the folder has posted until there are `count`, or until what's
// left couldn't make a match.
pub fn Board.post(edit self, folder: u32, done: Int, count: Int) -> Posted {
  @put_in_order(folder)
  top = @contents.nodes[folder]
  var posted = Posted { clues: [], left: @contents.sharable(folder) }
  while posted.clues.size < count and posted.left > sharing.floor(top.size) {
    file = @ordered[posted.clues.size]
    clue = @hashes[file] -% @hashes[folder] *% @powers[@contents.nodes[file].depth - top.depth]
    posted.clues.push(clue)
    posted.left -= @contents.sharable(file)
  }

  for index in done..posted.clues.size {
    @posters.get_or_insert(posted.clues[index], []).push(folder)
  }

  posted
}

// Files of equal rank stay in the order of their relative paths, which is the same in every folder.
fn Board.put_in_order(edit self, folder: u32) {
  nodes = @contents.nodes
  if @ordered_files == nodes[folder].files { return }
  var files = List<(i16, u32)>()
  for node in folder..nodes[folder].end {
    if nodes[node].kind == :file and @contents.sharable(u32(node)) > 0 {
      files.push((@ranks[nodes[node].name], u32(node)))
    }
  }

  files.sort_by_int(((rank, _)) => rank)
  @ordered = files.map(((_, node)) => node)
  @ordered_files = nodes[folder].files
}

// Returns the folders that have posted any of these clues, in order. It forgets those that are no
// longer wanted.
pub fn Board.posters_of(edit self, clues: [u64], is_wanted: fn(u32) -> Bool) -> List<u32> {
  var found = List<u32>()
  for clue in clues {
    edit folders = @posters.get(clue) else continue
    folders.retain(folder => @is_listed[folder] or is_wanted(folder))
    for folder in folders {
      if not replace(edit @is_listed[folder], true) { found.push(folder) }
    }
  }

  for folder in found { @is_listed[folder] = false }
  found.sort()
  found
}
