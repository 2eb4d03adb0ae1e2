// Finds the folders that are worth comparing with one, so that most pairs never are.
//
// A clue is the hash of a sharable file's relative path. Every folder of both surveys posts its
// clues in one order, with rare names and large files first. So if two folders have posted none in
// common, one of them has posted nothing that they share, and they share no more than it has left
// to post. Two paths with the same hash only cost a needless comparison.
import ./sharing { Contents, Namesakes }
import ./strays { Files }

const multiplier: u64 = 0x9e37_79b9_7f4a_7c15
const pile_count = 8

// Returns, for each name that both surveys' strays may have, how late its files are posted.
pub fn name_ranks(gone: [Namesakes], added: [Namesakes]) -> List<i16> {
  List.filled_by(min(gone.size, added.size), name => {
    pairs = u64(gone[name].count) * added[name].count
    bytes = u64(min(gone[name].largest, added[name].largest))
    i16(2 * pairs.bit_width() - bytes.bit_width())
  })
}

// A folder's sharable bytes, divided into a few piles by their files' names.
data Sketch { piles: [Int; pile_count] = [0; pile_count] }

inline fn Sketch.most_shared(self, other: Sketch) -> Int {
  var total = 0
  for pile in 0..pile_count { total += min(@piles[pile], other.piles[pile]) }
  total
}

// `is_listed` is false, except while `wanted_posters` runs.
data Poster { floor: Int, sketch: Sketch, is_listed: Bool = false }

// The clues that one survey's folders have posted.
pub type Board {
  contents: read Contents,
  ranks: [i16],
  hashes: List<u64>,                     // Of each node's path, as a polynomial in the multiplier.
  powers: List<u64>,                     // Of the multiplier.
  posters: Map<u32, Poster> = Map(),     // By folder.
  by_clue: Map<u64, List<u32>> = Map(),  // Positions in `posters`.
  // The last folder's files in the order of posting. Folders that only hold each other share it.
  ordered: List<u32> = [],
  ordered_files: Files? = none,
  ordered_sketch: Sketch = Sketch {},
}

pub fn Board.new(contents: Contents, ranks: [i16]) -> Board {
  var hashes = List.filled(contents.nodes.size, u64(0)), powers: List<u64> = [1]
  for index, node in contents.nodes {
    hashes[index] = hashes[node.parent] *% multiplier +% (u64(node.name) + 1)
    if node.depth == powers.size { powers.push(powers[node.depth - 1] *% multiplier) }
  }

  Board { contents, ranks, hashes, powers }
}

// All the clues that a folder has posted, and the sharable bytes that it has left.
pub type Posted { clues: List<u64>, pub readonly left: Int, sketch: Sketch }

// Goes on from the `done` clues that the folder has posted until there are `count`, or until what's
// left couldn't make a match.
pub fn Board.post(edit self, folder: u32, done: Int, count: Int) -> Posted {
  @put_in_order(folder)
  top = @contents.nodes[folder]
  var posted = Posted { clues: [], left: @contents.sharable(folder), sketch: @ordered_sketch }
  while posted.clues.size < count and posted.left > sharing.floor(top.size) {
    file = @ordered[posted.clues.size]
    clue = @hashes[file] -% @hashes[folder] *% @powers[@contents.nodes[file].depth - top.depth]
    posted.clues.push(clue)
    posted.left -= @contents.sharable(file)
  }

  poster = Poster { floor: sharing.floor(top.size), sketch: posted.sketch }
  position = u32(@posters.position_or_insert(folder, poster))
  for index in done..posted.clues.size {
    @by_clue.get_or_insert(posted.clues[index], []).push(position)
  }

  posted
}

// Files of equal rank stay in the order of their relative paths, which is the same in every folder.
fn Board.put_in_order(edit self, folder: u32) {
  nodes = @contents.nodes
  if @ordered_files == nodes[folder].files { return }
  var files = List<(i16, u32)>()
  @ordered_sketch = Sketch {}
  for node in folder..nodes[folder].end {
    if nodes[node].kind == :file and @contents.sharable(u32(node)) > 0 {
      files.push((@ranks[nodes[node].name], u32(node)))
      @ordered_sketch.piles[nodes[node].name % pile_count] += @contents.sharable(u32(node))
    }
  }

  files.sort_by_int(((rank, _)) => rank)
  @ordered = files.map(((_, node)) => node)
  @ordered_files = nodes[folder].files
}

// The folders are in order. `passed_over` is the most that one that was left out could share.
pub data Rivals { folders: List<u32> = [], passed_over: Int = 0 }

// Returns the folders that have a clue in common with the other survey's, and may share at least
// `least` bytes with it. It forgets those that aren't free, or need over `most` bytes to match.
pub fn Board.rivals(
  edit self,
  other: Posted,
  least: Int,
  most: Int,
  is_free: fn(u32) -> Bool,
) -> Rivals {
  var rivals = Rivals {}
  for position in @wanted_posters(other.clues, most, is_free) {
    bound = @posters.value_at(position).sketch.most_shared(other.sketch)
    if bound >= least {
      rivals.folders.push(@posters.key_at(position))
    } else {
      rivals.passed_over = max(rivals.passed_over, bound)
    }
  }

  rivals.folders.sort()
  rivals
}

fn Board.wanted_posters(edit self, clues: [u64], most: Int, is_free: fn(u32) -> Bool) -> List<u32> {
  var found = List<u32>()
  for clue in clues {
    edit positions = @by_clue.get(clue) else continue
    positions.retain(position => {
      if @posters.value_at(position).is_listed { return true }
      if @posters.value_at(position).floor >= most or not is_free(@posters.key_at(position)) {
        return false
      }

      @posters.value_at(position).is_listed = true
      found.push(position)
      true
    })
  }

  for position in found { @posters.value_at(position).is_listed = false }
  found
}
