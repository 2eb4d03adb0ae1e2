// The order in which matches are taken. Those that share the most bytes go first. Of those that
// share as much, the smallest go first, and then they go by their old paths and their new ones.

// A gone node and a new one that match.
pub data Match { gone: u32, added: u32 }

// A place in the order. Each match has one, and so has each bound on the matches that aren't known.
pub type Rank { pub readonly shared: Int, sizes: u64, gone: u32, added: u32 }

pub inline fn Rank.precedes(self, other: Rank) -> Bool {
  if @shared != other.shared { return @shared > other.shared }
  (@sizes, @gone, @added) < (other.sizes, other.gone, other.added)
}

// With this range, sizes add up without a guard.
type Bytes = Int where it >= 0

// A stray of either survey, whose matches with the other survey's are to be ranked.
pub data Seeker { is_gone: Bool, size: Bytes, node: u32 }

// A stray that matches the seeker, and what the two really share.
pub data Partner { shared: Int, size: Bytes, node: u32 }

// A folder that may turn out to be a partner, once its files are compared with the seeker's. Their
// match can't precede this rank.
pub data Rival { best_rank: Rank }

// What's known of the partners that a search hasn't found yet.
pub type Bound =
  | shares_at_most(Int)
  // One that shares all of the seeker's sharable bytes has others too.
  | is_not_alike(sharable: Int)
  | ranks_after(Partner)

pub fn Seeker.match_with(self, node: u32) -> Match {
  if @is_gone { Match { gone: @node, added: node } } else { Match { gone: node, added: @node } }
}

pub inline fn Seeker.rank_with(self, partner: Partner) -> Rank {
  @rank(partner.shared, u64(partner.size), partner.node)
}

// This undoes `rank_with`.
pub fn Seeker.partner_at(self, rank: Rank) -> Partner {
  Partner { shared: rank.shared, size: Int(rank.sizes - u64(@size)), node: @other_node(rank) }
}

pub inline fn Seeker.rival(self, most_shared: Int, size: Bytes, node: u32) -> Rival {
  Rival { best_rank: @rank(most_shared, u64(size), node) }
}

pub fn Seeker.node_of(self, rival: Rival) -> u32 { @other_node(rival.best_rank) }

fn Seeker.other_node(self, rank: Rank) -> u32 {
  if @is_gone { rank.added } else { rank.gone }
}

// No match within the bound precedes the result. The later that is, the more matches are taken
// before the search has to go on, and the likelier it is that it never does.
pub fn Seeker.best_rank_within(self, bound: Bound) -> Rank {
  match bound {
    // At best, a partner holds no more than it shares, and has the first path.
    :shares_at_most(shared) => @rank(shared, size: u64(shared), node: 0)
    :is_not_alike(sharable) => @rank(sharable, size: u64(sharable) + 1, node: 0)
    // At best, it ties with that one, and has the very next path.
    :ranks_after(last) => @rank(last.shared, size: u64(last.size), node: last.node + 1)
  }
}

inline fn Seeker.rank(self, shared: Int, size: u64, node: u32) -> Rank {
  require size <= 1 << 63

  Match { gone, added } = @match_with(node)
  Rank { shared, sizes: u64(@size) + size, gone, added }
}
