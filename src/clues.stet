// Finds the folders that are worth comparing with one, so that most pairs never are.
//
// A clue is the hash of a sharable file's relative path. Every folder of both surveys posts its
// clues in one order, with rare names and large files first. So if two folders have posted none in
// common, one of them has posted nothing that they share, and they share no more than it has left
// to post. Two paths with the same hash only cost a needless comparison.
import ./match_order { Rival, Seeker }
import ./sharing { Contents, Namesakes }
import ./sketch { Piles, Scale }
import ./strays { Files, Node }

const multiplier: u64 = 0x9e37_79b9_7f4a_7c15

// Each posting goes through all of a folder's files, so a large folder posts its clues in batches.
const most_batches = 256

// Asking whether a folder is still free costs more than reading its sketch.
const reads_per_sweep = 8

// Returns, for each name that both surveys' strays may have, how late its files are posted.
pub fn name_ranks(gone: [Namesakes], added: [Namesakes]) -> List<i16> {
  List.filled_by(min(gone.size, added.size), name => {
    pairs = u64(gone[name].count) * added[name].count
    bytes = u64(min(gone[name].largest, added[name].largest))
    i16(2 * pairs.bit_width() - bytes.bit_width())
  })
}

// The folders that have posted just the same clues, with one scale. Look-alikes end up in a few
// groups, so their sketches are read in a row, and only once however many clues they have in
// common.
type Group {
  scale: Scale,
  earlier: u32?,  // The group that they joined in their round before, and are still in.
  posters: List<Poster> = [],
  sketches: List<Piles> = [],
  reads: Size = 0,
  is_listed: Bool = false,  // It's false, except while `groups_with` runs.
}

// What a group's folders have in common. The clues are those that are new since the earlier group.
data Posting { scale: Scale, earlier: u32?, clues: List<u64> }

data Poster { folder: u32, size: Int, floor: Int }

fn Group.retain(edit self, is_wanted: fn(Poster) -> Bool) {
  for index in reverse 0..@posters.size {
    if is_wanted(@posters[index]) { continue }
    @posters.swap_remove(index)
    for offset in reverse 0..@scale.width { @sketches.swap_remove(index * @scale.width + offset) }
  }
}

data SharableFile { hash: u64, bytes: Int, depth: u32, rank: i16 }

// The clues that one survey's folders have posted.
pub type Board {
  contents: read Contents,
  ranks: [i16],
  hashes: List<u64>,  // Of each node's path, as a polynomial in the multiplier.
  powers: List<u64>,  // Of the multiplier.
  groups: List<Group> = [],
  // These hold positions in `groups`. A folder's is that of the last group that it joined.
  by_clue: Map<u64, List<u32>> = Map(),
  by_posting: Map<Posting, u32> = Map(),
  by_folder: Map<u32, u32> = Map(),
  // The last folder's files in the order of posting. Folders that only hold each other share it.
  ordered: List<SharableFile> = [],
  ordered_files: Files? = none,
}

pub fn Board.new(contents: Contents, ranks: [i16]) -> Board {
  var hashes = List.filled(contents.nodes.size, u64(0)), powers: List<u64> = [1]
  for index, node in contents.nodes {
    hashes[index] = hashes[node.parent] *% multiplier +% (u64(node.name) + 1)
    if node.depth == powers.size { powers.push(powers[node.depth - 1] *% multiplier) }
  }

  Board { contents, ranks, hashes, powers }
}

// A folder's files in the order of posting, all the clues that it has posted, and the sharable
// bytes that it has left.
pub type Posted { files: List<sketch.File>, clues: List<u64>, pub readonly left: Int }

// Goes on from the `done` batches of clues that the folder has posted until there are `count`, or
// until what's left couldn't make a match.
pub fn Board.post(edit self, folder: u32, done: Int, count: Int) -> Posted {
  (size, sharable) = (@contents.nodes[folder].size, @contents.sharable(folder))
  var posted = Posted { files: @files_of(folder), clues: [], left: sharable }
  batch = posted.files.size.ceil_div(most_batches)
  while posted.clues.size < count * batch and posted.left > sharing.floor(size) {
    file = posted.files[posted.clues.size]
    posted.clues.push(file.clue)
    posted.left -= file.bytes
  }

  if posted.clues.size > done * batch {
    scale = Scale.new(posted.files.size, sharable)
    clues = posted.clues[done * batch..]
    position = @group_for(Posting { scale, earlier: @by_folder.get(folder), clues })
    @by_folder[folder] = position
    @groups[position].posters.push(Poster { folder, size, floor: sharing.floor(size) })
    @groups[position].sketches.append(sketch.of(posted.files, scale))
  }

  posted
}

// A group that has been emptied isn't used again, since `by_clue` may have dropped it.
fn Board.group_for(edit self, take posting: Posting) -> u32 {
  if @by_posting.get(posting) is some(known) and not @groups[known].posters.is_empty() {
    return known
  }

  position = u32(@groups.size)
  @groups.push(Group { scale: posting.scale, earlier: posting.earlier })
  for clue in posting.clues { @by_clue.get_or_insert(clue, []).push(position) }
  @by_posting[posting] = position
  position
}

fn Board.files_of(edit self, folder: u32) -> List<sketch.File> {
  @put_in_order(folder)
  (hash, depth) = (@hashes[folder], @contents.nodes[folder].depth)
  @ordered.map(file => sketch.File {
    clue: file.hash -% hash *% @powers[file.depth - depth],
    bytes: file.bytes,
  })
}

// Files of equal rank stay in the order of their relative paths, which is the same in every folder.
fn Board.put_in_order(edit self, folder: u32) {
  nodes = @contents.nodes
  if @ordered_files == nodes[folder].files { return }
  @ordered.clear()
  for node in folder..nodes[folder].end {
    (Node { kind, name, depth, .. }, bytes) = (nodes[node], @contents.sharable(u32(node)))
    if kind == :file and bytes > 0 {
      @ordered.push(SharableFile { hash: @hashes[node], bytes, depth, rank: @ranks[name] })
    }
  }

  @ordered.sort_by_int(file => file.rank)
  @ordered_files = nodes[folder].files
}

// Returns the folders that have a clue in common with those that the seeker posted, and may share
// over `above` bytes with it. Before long, it forgets those that aren't free, or need over `most`
// bytes to match.
pub fn Board.rivals(
  edit self,
  seeker: Seeker,
  posted: Posted,
  above: Int,
  most: Int,
  is_free: fn(u32) -> Bool,
) -> List<Rival> {
  var rivals = List<Rival>(), bounds = List<Int>(), sketches = Map<Scale, List<Piles>>()
  for position in @groups_with(posted.clues) {
    edit group = @groups[position]
    if group.reads % reads_per_sweep == 0 {
      group.retain(poster => poster.floor < most and is_free(poster.folder))
    }

    group.reads += 1
    own = sketches.get_or_insert_by(group.scale, () => sketch.of(posted.files, group.scale))
    bounds.grow_to(group.posters.size, 0)
    sketch.most_shared(own, group.sketches, group.scale, edit bounds[..group.posters.size])
    for index, poster in group.posters {
      most_shared = min(bounds[index], most)
      if most_shared > max(above, poster.floor) {
        rivals.push(seeker.rival(most_shared, poster.size, poster.folder))
      }
    }
  }

  rivals
}

// Returns groups that have each folder that has posted one of the clues, just once.
fn Board.groups_with(edit self, clues: [u64]) -> List<u32> {
  var found = List<u32>()
  for clue in clues {
    edit positions = @by_clue.get(clue) else continue
    positions.retain(position => not @groups[position].posters.is_empty())
    for position in positions {
      if not replace(edit @groups[position].is_listed, true) { found.push(position) }
    }
  }

  earliest = found.filter(position => not @is_listed_earlier(position))
  for position in found { @groups[position].is_listed = false }
  earliest
}

fn Board.is_listed_earlier(self, position: u32) -> Bool {
  earlier = @groups[position].earlier else return false
  @groups[earlier].is_listed or @is_listed_earlier(earlier)
}
