// Takes the matches between gone and new items, those that share the most bytes first.
import ./pool { Pool }
import ./sharing { Contents }
import ./strays { Node }

// A gone node, a new one, and the bytes that they share.
pub data Match { shared: Int, gone: u32, added: u32 }

fn Match.precedes(self, other: Match) -> Bool {
  (-@shared, @gone, @added) < (-other.shared, other.gone, other.added)
}

// Returns the matches that are moves, in the order taken.
pub fn take_best(old_nodes: [Node], new_nodes: [Node]) -> List<Match> {
  old_contents = Contents.new(old_nodes, sharing.namesakes(new_nodes))
  new_contents = Contents.new(new_nodes, sharing.namesakes(old_nodes))
  var gone = Pool.new(old_nodes, node => old_contents.likeness(node))
  var added = Pool.new(new_nodes, node => new_contents.likeness(node))
  var queue = Heap<Match>(), taken = List<Match>()
  for file, node in gone.first_twins {
    if file.kind == :file and added.first_twins.get(file) is some(other) {
      queue.push(Match { shared: file.size, gone: node, added: other }, (a, b) => a.precedes(b))
    }
  }

  while queue.pop((a, b) => a.precedes(b)) is some(found) {
    free = first_free(edit gone, edit added, found) else continue
    if free == found {
      gone.use_up(found.gone)
      added.use_up(found.added)
      taken.push(found)
    }

    queue.push(free, (a, b) => a.precedes(b))  // Their twins share as much.
  }

  taken
}

fn first_free(edit gone: Pool, edit added: Pool, found: Match) -> Match? {
  Match { ..found, gone: try gone.first_free(found.gone), added: try added.first_free(found.added) }
}
