// Names the few items that explain the change between two surveys.
//
// Each item has a share of the explanation. The starting folder has all of it, and a folder divides
// its share among its children in proportion to how much each grew or shrank. So changes that
// cancel out, such as rotated logs, can't crowd out real growth.
//
// An item that's d levels down is worth d / (d + 1) of its share, since a deeper answer is more
// useful, less a fee that keeps the report short. The report has the items that are worth the most
// together. A share below the fee can't be worth anything, so most folders are never entered.
import ./largest { Limit }
import ./pairs { Pair }
import ./selection { Candidate }
import ./survey { Survey }

const whole_share = 1_000_000_000
const fee = whole_share / 100

// Each entry has to earn its fee, and separate items' shares add up to at most the whole.
const max_entries = whole_share / fee

// The path is from the starting folder, and begins with /.
pub data Entry { path: List<u8>, pair: Pair, change: Int }

pub type Report {
  pub readonly total: Int,
  pub readonly entries: List<Entry>,
  pub readonly remainder: Int,
}
  claim @entries.sum(entry => entry.change) + @remainder == @total

// An item whose share is above the fee.
data Suspect { name: List<u8>, pair: Pair, share: Int, depth: Int, parent: Size? }

// The largest changes come first, and equal ones in the order of their paths.
pub fn explain(edit before: Survey, edit after: Survey, start: Pair, limit: Limit) -> Report {
  claim if succeeds {
    result.total == (start.after?.size else 0) - (start.before?.size else 0)
  }

  claim if succeeds { result.entries.size <= limit }

  suspects = find_suspects(edit before, edit after, start)
  candidates = suspects.map(suspect => Candidate { parent: suspect.parent, worth: worth(suspect) })
  var entries = selection.choose(candidates, min(limit, max_entries)).map(index => {
    pair = suspects[index].pair
    Entry { path: path_of(suspects, index), pair, change: pair.change() }
  })

  entries.sort_by(entry => -entry.change.abs())
  total = start.change()
  remainder = Int(total - entries.sum(entry => i128(entry.change)))
  Report { total, entries, remainder }
}

fn worth(suspect: Suspect) -> i32 {
  i32(suspect.share * suspect.depth / (suspect.depth + 1) - fee)
}

// Returns them in depth-first order.
fn find_suspects(edit before: Survey, edit after: Survey, start: Pair) -> List<Suspect> {
  top = Suspect { name: [], pair: start, share: whole_share, depth: 0, parent: none }
  var suspects = List<Suspect>()
  var waiting = suspects_in(edit before, edit after, top, none).reversed()
  while waiting.pop() is some(suspect) {
    // A folder that's new or gone is its own explanation.
    if suspect.pair.before?.is_folder == true and suspect.pair.after?.is_folder == true {
      waiting.append(suspects_in(edit before, edit after, suspect, suspects.size).reversed())
    }

    suspects.push(suspect)
  }

  suspects
}

fn suspects_in(
  edit before: Survey,
  edit after: Survey,
  folder: Suspect,
  index: Size?,
) -> List<Suspect> {
  var movement = i128(0), inside = List<Suspect>()
  pairs.each_child(edit before, edit after, folder.pair, (name, pair) => {
    // A share only falls as the movement grows, so a huge folder leaves few children to keep.
    moved = i128(pair.change().abs())
    movement += moved
    if moved * folder.share > movement * fee {
      inside.push(Suspect { name, pair, share: 0, depth: folder.depth + 1, parent: index })
    }
  })

  for edit child in inside {
    child.share = Int(i128(child.pair.change().abs()) * folder.share / movement)
  }

  inside.retain(child => child.share > fee)
  inside
}

fn path_of(suspects: [Suspect], index: Size) -> List<u8> {
  var names = List<[u8]>(), next: Size? = index
  while next is some(at) {
    names.push(suspects[at].name)
    next = suspects[at].parent
  }

  names.reversed().flat_map(name => concat(["/", name]))
}
