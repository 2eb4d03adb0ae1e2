// The text that each command prints. Paths are plain, as paths.stet defines that.
import ./display
import ./growth
import ./intake { Tuning }
import ./largest { Among, Limit }
import ./moves { Move }
import ./pairs { Located, Pair }
import ./paths
import ./region { Region }
import ./relocation
import ./survey { Item, Survey }

pub data NotFound { path: List<u8> }

pub fn largest_items(edit disk: Survey, path: [u8], among: Among, limit: Limit) -> Text {
  start = disk.find(path) else fail NotFound { path }
  if not start.is_folder { return display.aligned([item_row(start, path)]) }
  found = largest.find(edit disk, start, among, limit)
  var rows = found.map(each => row(each.size, each.file_count, concat([path, each.path])))

  // Folders at different depths overlap, so they add up to nothing useful.
  if among != :folders {
    other_bytes = start.size - found.sum(each => each.size)
    other_files = start.file_count() - found.sum(each => each.file_count else 1)
    if other_files > 0 {
      rows.push(display.size_row(other_bytes, with_file_count("everything else", other_files)))
    }

    total = item_row(start, path)
    rows.push(display.Row { ..total, label: "total of {total.label}" })
  }

  display.aligned(rows)
}

fn item_row(item: Item, path: [u8]) -> display.Row { row(item.size, largest.files_in(item), path) }

fn row(size: Int, file_count: Int?, path: [u8]) -> display.Row {
  label = display.item_path(path, file_count is not none)
  display.size_row(
    size,
    if file_count is some(files) { with_file_count(label, files) } else { label },
  )
}

fn with_file_count(label: Str, files: Int) -> Text { "{label}  ({display.count(files, "file")})" }

// The options of `growth`. The scope is PATH: the report is about what's beneath it.
pub data GrowthRequest {
  scope: List<u8>,
  limit: Limit,
  watched: List<u8>? = none,
  has_moves: Bool = false,
} where if watched is some(item) { paths.is_beneath(item, scope) }

// The first survey has the path, but not once the moves are made. A folder that they emptied has no
// new path.
pub data MovedAway { path: List<u8>, new_path: List<u8>? }

// If anything moved, it reports on the survey that would have been taken after the moves, in place
// of `before`, and then lists them.
pub fn growth_report(
  edit before: Survey,
  edit after: Survey,
  request: GrowthRequest,
  tuning: Tuning,
) -> Text {
  scope = locate(edit before, edit after, request.scope)
  made = if request.has_moves { moves.find(edit before, edit after, scope.pair) } else { List() }
  if made.is_empty() { return changes(edit before, edit after, scope, request) }

  folder = scope.pair.before else panic("something in it moved")
  bytes = relocation.survey_after(edit before, scope.path, folder, made, tuning)
  var relocated = Survey.open(Region.of(bytes)), later = copy after
  relocated_scope = locate(edit relocated, edit later, scope.path)
  if request.watched is some(item)
      and pairs.locate(edit relocated, edit later, item) is none
      and before.find(item) is not none {
    fail MovedAway { path: item, new_path: path_after(made, scope.path, item) }
  }

  changes(edit relocated, edit later, relocated_scope, request) + move_lines(made, request)
}

fn locate(edit before: Survey, edit after: Survey, path: [u8]) -> Located {
  pairs.locate(edit before, edit after, path) else fail NotFound { path }
}

// The report, down to its total.
fn changes(
  edit before: Survey,
  edit after: Survey,
  scope: Located,
  request: GrowthRequest,
) -> Text {
  start = starting_folder(edit before, edit after, scope, request.watched)
  watched = request.watched.map(item => locate(edit before, edit after, item))
  report = growth.explain(edit before, edit after, start, request.limit, watched)
  var rows = report.entries.map(
    entry => display.change_row(entry.change, pair_label(entry.pair, entry.path))
  )
  rows.push(display.change_row(report.remainder, "everything else"))
  rows.push(display.change_row(report.total, "total of {pair_label(start.pair, scope.path)}"))
  display.aligned(rows)
}

// Shares are divided from the starting folder, which is usually the scope. For the root, it's the
// deepest folder that holds every file, which has the root's sizes, so it doesn't matter where the
// disk was listed from. But if the watched item holds every file, it's the only entry, and the
// report has to start above it.
fn starting_folder(
  edit before: Survey,
  edit after: Survey,
  scope: Located,
  watched: [u8]?,
) -> Located {
  if not scope.path.is_empty() { return scope }
  common = pairs.common_folder(edit before, edit after)
  if watched is some(item) and not paths.is_beneath(item, common.path) { scope } else { common }
}

// Returns the new path of an item beneath the scope, if it is or lies inside one that moved.
fn path_after(made: [Move], scope: [u8], item: [u8]) -> List<u8>? {
  path = item[scope.size..]
  move = try made.first_where(move => paths.is_at_or_beneath(path, move.before.path))
  concat([scope, move.after.path, path[move.before.path.size..]])
}

fn move_lines(made: [Move], request: GrowthRequest) -> Text {
  var text = ""
  for move in made.first_items(request.limit) {
    old_path = display.item_path(concat([request.scope, move.before.path]), move.is_folder)
    new_path = display.item_path(concat([request.scope, move.after.path]), move.is_folder)
    text.add("moved {old_path} -> {new_path}  (was {display.rounded(move.size)})\n")
  }

  if made.size > request.limit {
    text.add("and {(made.size - request.limit).with_commas()} more moved\n")
  }

  text
}

fn pair_label(pair: Pair, path: [u8]) -> Text {
  (is_folder, note) = match (pair.before, pair.after) {
    (none, some(added)) => (added.is_folder, "new")
    (some(removed), none) => (removed.is_folder, "gone")
    (some(before), some(after)) => (after.is_folder, "was {former_state(before, after)}")
    (none, none) => panic("a report only names what's in one of the surveys")
  }

  "{display.item_path(path, is_folder)}  ({note})"
}

fn former_state(before: Item, after: Item) -> Text {
  size = display.rounded(before.size)
  if before.is_folder == after.is_folder { return size }
  "a {if before.is_folder { "folder" } else { "file" }} of {size}"
}
