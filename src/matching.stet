// Takes the matches between gone and new items, those that share the most bytes first. Of those
// that share as much, the smallest go first, and then they go by their paths.
//
// There can be far too many matches to list. So a queue holds those that are known, and for each
// folder a search that stands in for the rest, at the best that any of them could be. A match that
// reaches the front is therefore the best of all. A large folder's turn comes before those of the
// folders inside it, so if it moved whole, they're never searched for.
//
// The matches of items that are alike are known from the start. So a folder that moved unchanged is
// taken before its search, and is never compared with the folders that are waiting for a partner.
//
// Each round of a folder's search posts more of its clues, and finds more of its matches.
import sorted
import ./clues { Board, Partner }
import ./pool { Pool }
import ./sharing { Contents, Numbering }
import ./strays { Node }

// How many times as many clues and matches a round has as the one before.
const usual_widening = 16

// A gone node, a new one, the bytes that they share, and the sum of their sizes.
pub data Match { shared: Int, sizes: u64, gone: u32, added: u32 }

fn Match.order(self) -> (Int, u64, u32, u32) { (-@shared, @sizes, @gone, @added) }

data Search { is_gone: Bool, folder: u32 }

// What a search's last round found. Most of its partners are taken by others before their turn, so
// they're kept here, the best last, and join the queue one at a time. None that it didn't find
// ranks above `bound`.
data Round { breadth: Int, partners: List<Partner>, bound: Partner }

// With a search, `best` is only a bound on what that could find.
data Task { best: Match, search: Search? = none }

fn precedes(a: Task, b: Task) -> Bool { a.best.order() < b.best.order() }

// One survey's strays.
type Side {
  is_gone: Bool,
  contents: read Contents,
  pool: Pool,
  board: Board,
  rounds: Map<u32, Round> = Map(),
}

fn Side.new(contents: Contents, ranks: [i16], is_gone: Bool) -> Side {
  Side {
    is_gone,
    contents,
    pool: Pool.new(contents.nodes, node => contents.likeness(node)),
    board: Board.new(contents, ranks),
  }
}

fn Side.size_of(self, node: u32) -> Int { @contents.nodes[node].size }
fn Side.floor(self, node: u32) -> Int { sharing.floor(@size_of(node)) }

fn Side.pair(self, own: u32, partner: Partner) -> Match {
  (gone, added) = if @is_gone { (own, partner.node) } else { (partner.node, own) }
  Match { shared: partner.shared, sizes: u64(@size_of(own)) + u64(partner.size), gone, added }
}

// Returns the matches that are moves, in the order taken.
pub fn take_best(
  old_nodes: [Node],
  new_nodes: [Node],
  widening: Int = usual_widening,
) -> List<Match> {
  require widening > 1

  (old_names, new_names) = (sharing.namesakes(old_nodes), sharing.namesakes(new_nodes))
  (old_contents, new_contents) = {
    var numbering = Numbering.new()
    (
      Contents.new(old_nodes, new_names, edit numbering),
      Contents.new(new_nodes, old_names, edit numbering),
    )
  }

  ranks = clues.name_ranks(old_names, new_names)
  var gone = Side.new(old_contents, ranks, is_gone: true)
  var added = Side.new(new_contents, ranks, is_gone: false)
  var queue = Heap.of(first_tasks(gone, added), precedes), taken = List<Match>()
  while queue.pop(precedes) is some(task) {
    if task.search is some(search) {
      tasks = if search.is_gone {
        run_search(search, edit gone, edit added, task.best.shared, widening)
      } else {
        run_search(search, edit added, edit gone, task.best.shared, widening)
      }

      for next in tasks { queue.push(next, precedes) }
    } else if first_free(edit gone, edit added, task.best) is some(free) {
      if free == task.best {
        gone.pool.use_up(free.gone)
        added.pool.use_up(free.added)
        taken.push(free)
      }

      queue.push(Task { best: free }, precedes)  // Their twins share as much.
    }
  }

  taken
}

// Returns the match of the two items' first free twins, unless one is too large for it.
fn first_free(edit gone: Side, edit added: Side, found: Match) -> Match? {
  (own, node) = (try gone.pool.first_free(found.gone), try added.pool.first_free(found.added))
  if found.shared <= max(gone.floor(own), added.floor(node)) { return none }
  gone.pair(own, Partner { shared: found.shared, size: added.size_of(node), node })
}

fn first_tasks(gone: Side, added: Side) -> List<Task> {
  alike = gone.pool.first_twins.filter_map((like, own) => {
    node = try added.pool.first_twins.get(like)
    Task {
      best: gone.pair(own, Partner { shared: like.sharable, size: added.size_of(node), node }),
    }
  })

  alike + first_searches(gone) + first_searches(added)
}

fn first_searches(side: Side) -> List<Task> {
  side.pool.first_twins.filter_map((like, folder) => {
    if like.kind != :folder { return none }

    // A partner that holds just what the folder can share is alike, so it's queued already.
    bound = side.pair(folder, ideal_partner(like.sharable))
    Task {
      best: Match { ..bound, sizes: bound.sizes + 1 },
      search: Search { is_gone: side.is_gone, folder },
    }
  })
}

// Returns the search's next match, and the search again if there could be others. It was at the
// front of the queue, so no two free items share over `most` bytes.
fn run_search(
  search: Search,
  edit own: Side,
  edit other: Side,
  most: Int,
  widening: Int,
) -> List<Task> {
  last = own.rounds.swap_remove(search.folder)
  folder = own.pool.first_free(search.folder) else return []
  done = last?.breadth else 0
  var tasks = List<Task>()
  var round = match take last {
    some(unfinished) if not unfinished.partners.is_empty() => unfinished
    else => run_round(edit own, search.folder, edit other, most, done, max(done * widening, 1))
  }

  if round.partners.pop() is some(partner) { tasks.push(Task { best: own.pair(folder, partner) }) }
  while round.partners.last() is some(partner) and other.pool.first_free(partner.node) is none {
    round.partners.pop()
  }

  next = round.partners.last() else round.bound
  if next.shared > own.floor(folder) {
    tasks.push(Task { best: own.pair(folder, next), search })
    own.rounds[search.folder] = round
  }

  tasks
}

// `done` is the breadth of the round before.
fn run_round(
  edit own: Side,
  folder: u32,
  edit other: Side,
  most: Int,
  done: Int,
  breadth: Size,
) -> Round {
  posted = own.board.post(folder, done, breadth)

  // A match with no clue in common yet shares no more than this, or is left to the other's search.
  above = max(posted.left, own.floor(folder))
  rivals =
    other.board.rivals(posted, above, most, rival => other.pool.first_free(rival) is not none)
  partners = best_partners(rivals, breadth, (rival, least) => {
    node = try other.pool.first_free(rival)
    floor = max(max(above, other.floor(node)), least - 1)
    shared = try sharing.shared(own.contents, folder, other.contents, node, floor)
    Partner { shared, size: other.size_of(node), node }
  })

  bound = if partners.size == breadth {
    Partner { ..partners[0], node: partners[0].node + 1 }
  } else {
    ideal_partner(above)
  }

  Round { breadth, partners, bound }
}

fn ranks_above(a: Partner, b: Partner) -> Bool {
  (b.shared, a.size, a.node) < (a.shared, b.size, b.node)
}

fn ranks_below(a: Partner, b: Partner) -> Bool { ranks_above(b, a) }

// No partner that shares this much ranks above the result.
fn ideal_partner(shared: Int) -> Partner { Partner { shared, size: shared, node: 0 } }

// Returns the best `count` partners, the best last. Each rival is the best that it could be, and
// `compare` gives what it really is, if it matches and shares at least so many bytes.
fn best_partners(
  rivals: [Partner],
  count: Size,
  compare: fn(u32, Int) -> Partner?,
) -> List<Partner> {
  // With the likeliest compared first, few of the rest have to be.
  likeliest = sorted.smallest(rivals, count, ranks_above)
  cutoff = likeliest.last() else return []
  var kept = Heap.of(likeliest.filter_map(rival => compare(rival.node, 0)), ranks_below)
  for rival in rivals {
    if kept.size == count and kept.peek() is some(last) {
      if ranks_above(rival, last)
          and ranks_below(rival, cutoff)
          and compare(rival.node, last.shared) is some(partner)
          and ranks_above(partner, last) {
        kept.replace_first(partner, ranks_below)
      }
    } else if ranks_below(rival, cutoff) and compare(rival.node, 0) is some(partner) {
      kept.push(partner, ranks_below)
    }
  }

  var partners = kept.into_list()
  partners.sort_with(ranks_below)
  partners
}
