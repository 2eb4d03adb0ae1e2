// Takes the matches between gone and new items, in the order that match_order.stet gives.
//
// There can be far too many matches to list. So a queue holds offers of those that are known, and
// for each folder a search that stands in for the rest, at the best rank that any of them could
// have. An offer that reaches the front is therefore the best match of all. A large folder's turn
// comes before those of the folders inside it, so if it moved whole, they're never searched for.
//
// The matches of items that are alike are known from the start. So a folder that moved unchanged is
// taken before its search, and is never compared with the folders that are waiting for a partner.
//
// Each round of a folder's search posts more of its clues, and finds more of its matches.
import sorted
import ./clues { Board }
import ./match_order { Bound, Match, Partner, Rank, Rival, Seeker }
import ./pool { Pool }
import ./sharing { Contents, Numbering }
import ./strays { Node }

// How many times as many clues and matches a round has as the one before.
const usual_widening = 16

data Search { is_gone: Bool, folder: u32 }

// What a search's last round found. Most of its partners are taken by others before their turn, so
// they're kept here, the best last, and join the queue one at a time.
data Round { breadth: Int, partners: List<Partner>, unfound: Bound }

// An offer has its match's own rank, and a search has the best that it could still find.
data Task { rank: Rank, work: Work }
type Work = offer(Match) | search(Search)

fn precedes(a: Task, b: Task) -> Bool { a.rank.precedes(b.rank) }

fn offer(seeker: Seeker, partner: Partner) -> Task {
  Task { rank: seeker.rank_with(partner), work: :offer(seeker.match_with(partner.node)) }
}

// One survey's strays.
type Side {
  is_gone: Bool,
  contents: read Contents,
  pool: Pool,
  board: Board,
  rounds: Map<u32, Round> = Map(),
}

fn Side.new(contents: Contents, name_ranks: [i16], is_gone: Bool) -> Side {
  Side {
    is_gone,
    contents,
    pool: Pool.new(contents.nodes, node => contents.likeness(node)),
    board: Board.new(contents, name_ranks),
  }
}

fn Side.size_of(self, node: u32) -> Int { @contents.nodes[node].size }
fn Side.floor(self, node: u32) -> Int { sharing.floor(@size_of(node)) }

fn Side.seeker(self, node: u32) -> Seeker {
  Seeker { is_gone: @is_gone, size: @size_of(node), node }
}

fn Side.partner(self, node: u32, shared: Int) -> Partner {
  Partner { shared, size: @size_of(node), node }
}

// Returns the matches that are moves, in the order taken.
pub fn take_best(
  old_nodes: [Node],
  new_nodes: [Node],
  widening: Int = usual_widening,
) -> List<Match> {
  require widening > 1

  (old_names, new_names) = (sharing.namesakes(old_nodes), sharing.namesakes(new_nodes))
  (old_contents, new_contents) = {
    var numbering = Numbering.new()
    (
      Contents.new(old_nodes, new_names, edit numbering),
      Contents.new(new_nodes, old_names, edit numbering),
    )
  }

  name_ranks = clues.name_ranks(old_names, new_names)
  var gone = Side.new(old_contents, name_ranks, is_gone: true)
  var added = Side.new(new_contents, name_ranks, is_gone: false)
  var queue = Heap.of(first_tasks(gone, added), precedes), taken = List<Match>()
  while queue.pop(precedes) is some(task) {
    shared = task.rank.shared
    match task.work {
      :search(search) => {
        tasks = if search.is_gone {
          run_search(search, edit gone, edit added, shared, widening)
        } else {
          run_search(search, edit added, edit gone, shared, widening)
        }

        for next in tasks { queue.push(next, precedes) }
      }
      :offer(offered) => if first_free(edit gone, edit added, offered, shared) is some(free) {
        if free == offered {
          gone.pool.use_up(free.gone)
          added.pool.use_up(free.added)
          taken.push(free)
        }

        // Their twins share as much, so the offer passes to those.
        queue.push(offer(gone.seeker(free.gone), added.partner(free.added, shared)), precedes)
      }
    }
  }

  taken
}

// Returns the match of the two items' first free twins, unless one is too large for it.
fn first_free(edit gone: Side, edit added: Side, offered: Match, shared: Int) -> Match? {
  free = Match {
    gone: try gone.pool.first_free(offered.gone),
    added: try added.pool.first_free(offered.added),
  }

  if shared > max(gone.floor(free.gone), added.floor(free.added)) { free } else { none }
}

fn first_tasks(gone: Side, added: Side) -> List<Task> {
  alike = gone.pool.first_twins.filter_map((like, own) => {
    offer(gone.seeker(own), added.partner(try added.pool.first_twins.get(like), like.sharable()))
  })

  alike + first_searches(gone) + first_searches(added)
}

fn first_searches(side: Side) -> List<Task> {
  side.pool.first_twins.filter_map((like, folder) => {
    :folder(_, sharable) = like else return none

    // A partner that holds just what the folder can share is alike, so it's offered already.
    Task {
      rank: side.seeker(folder).best_rank_within(:is_not_alike(sharable)),
      work: :search(Search { is_gone: side.is_gone, folder }),
    }
  })
}

// Returns the search's next match, and the search again if there could be others. It was at the
// front of the queue, so no two free items share over `most` bytes.
fn run_search(
  search: Search,
  edit own: Side,
  edit other: Side,
  most: Int,
  widening: Int,
) -> List<Task> {
  last = own.rounds.swap_remove(search.folder)
  folder = own.pool.first_free(search.folder) else return []
  (seeker, done) = (own.seeker(folder), last?.breadth else 0)
  var tasks = List<Task>()
  var round = match take last {
    some(unfinished) if not unfinished.partners.is_empty() => unfinished
    else => run_round(edit own, search.folder, edit other, most, done, max(done * widening, 1))
  }

  if round.partners.pop() is some(partner) { tasks.push(offer(seeker, partner)) }
  while round.partners.last() is some(partner) and other.pool.first_free(partner.node) is none {
    round.partners.pop()
  }

  rank = match round.partners.last() {
    some(next) => seeker.rank_with(next)
    none => seeker.best_rank_within(round.unfound)
  }

  if rank.shared > own.floor(folder) {
    tasks.push(Task { rank, work: :search(search) })
    own.rounds[search.folder] = round
  }

  tasks
}

// `done` is the breadth of the round before.
fn run_round(
  edit own: Side,
  folder: u32,
  edit other: Side,
  most: Int,
  done: Int,
  breadth: Size,
) -> Round {
  (seeker, posted) = (own.seeker(folder), own.board.post(folder, done, breadth))

  // A match with no clue in common yet shares no more than this, or is left to the other's search.
  above = max(posted.left, own.floor(folder))
  rivals = other.board.rivals(
    seeker,
    posted,
    above,
    most,
    rival => other.pool.first_free(rival) is not none,
  )
  partners = best_partners(seeker, rivals, breadth, (rival, least) => {
    node = try other.pool.first_free(rival)
    floor = max(max(above, other.floor(node)), least - 1)
    other.partner(node, try sharing.shared(own.contents, folder, other.contents, node, floor))
  })

  unfound: Bound = if partners.size == breadth {
    :ranks_after(partners[0])
  } else {
    :shares_at_most(above)
  }

  Round { breadth, partners, unfound }
}

// Returns the best `count` partners, the best last. `compare` gives the partner that a rival's node
// turns out to be, if it matches and shares at least so many bytes.
fn best_partners(
  seeker: Seeker,
  rivals: [Rival],
  count: Size,
  compare: fn(u32, Int) -> Partner?,
) -> List<Partner> {
  // With the likeliest compared first, few of the rest have to be.
  likeliest = sorted.smallest(rivals, count, (a, b) => a.best_rank.precedes(b.best_rank))
  last_compared = likeliest.last() else return []
  var best = Shortlist { count }
  for rival in likeliest {
    if compare(seeker.node_of(rival), 0) is some(partner) { best.add(seeker.rank_with(partner)) }
  }

  for rival in rivals {
    if best.admits(rival.best_rank)
        and last_compared.best_rank.precedes(rival.best_rank)
        and compare(seeker.node_of(rival), best.to_beat?.shared else 0) is some(partner) {
      best.add(seeker.rank_with(partner))
    }
  }

  best.worst_first().map(rank => seeker.partner_at(rank))
}

// The best `count` ranks so far. Once it's full, another has to beat the worst of them.
type Shortlist { count: Size, kept: Heap<Rank> = Heap(), to_beat: Rank? = none }

fn is_worse(a: Rank, b: Rank) -> Bool { b.precedes(a) }

inline fn Shortlist.admits(self, rank: Rank) -> Bool { rank.precedes(@to_beat else return true) }

fn Shortlist.add(edit self, rank: Rank) {
  if not @admits(rank) { return }
  if @kept.size == @count {
    @kept.replace_first(rank, is_worse)
  } else {
    @kept.push(rank, is_worse)
  }

  if @kept.size == @count { @to_beat = @kept.peek() }
}

fn Shortlist.worst_first(take self) -> List<Rank> {
  var ranks = @kept.into_list()
  ranks.sort_with(is_worse)
  ranks
}
