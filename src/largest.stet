// Finds the largest items in a folder. No folder is entered unless it could hold one of them.
import ./damage { Damage }
import ./paths
import ./survey { Children, Item, Survey }

pub type Limit = Int where it >= 1, "has to be at least 1"

// What to choose among: the folder's own children, or the files or folders at any depth beneath it.
pub type Among = children | files | folders

// The path is from the folder, and begins with /. A file has no count of files.
pub data Found { size: Int, file_count: Int?, path: List<u8> }

// The last name of a path, and the step before it. Paths share their steps, which are numbered from
// 1 as they're taken.
data Step { name_slot: Int, previous: Size }

const no_step = 0

data Choice { size: Int, file_count: Int?, step: Size }

// Returns the largest first, and those of equal size in the order of their paths.
pub fn find(edit disk: Survey, folder: Item, among: Among, limit: Limit) -> List<Found> {
  var steps = List<Step>()
  var choices = match among {
    :children => largest_children(edit disk, folder, among, limit)
      .map(item => choose(item, no_step, edit steps))
    :files => largest_files(edit disk, folder, limit, edit steps)
    :folders => largest_folders(edit disk, folder, limit, edit steps)
  }

  choices.sort_by_int(choice => -choice.size)  // Ties are in order already.
  names = disk.names_at(steps.map(step => step.name_slot))
  choices.map(choice => {
    path = paths.spell(choice.step, step => {
      if step == no_step { return none }
      (steps[step - 1].previous, names.at(step - 1))
    })

    Found { size: choice.size, file_count: choice.file_count, path }
  })
}

fn choose(item: Item, previous: Size, edit steps: List<Step>) -> Choice {
  steps.push(Step { name_slot: item.name_slot, previous })
  Choice { size: item.size, file_count: files_in(item), step: steps.size }
}

pub fn files_in(item: Item) -> Int? {
  if item.is_folder { item.file_count() } else { none }
}

// `order` rises in the order of paths, and breaks ties.
data Ranked<T> { size: Int, order: Int, value: T }

fn ranks_below<T>(a: Ranked<T>, b: Ranked<T>) -> Bool { (a.size, b.order) < (b.size, a.order) }

// The best of some items that come in the order of their paths. To join, one has to top the floor.
type Best<T> { limit: Limit, kept: Heap<Ranked<T>> = Heap(), floor: Int = -1 }

fn Best.add<T>(edit self, take item: Ranked<T>) {
  @kept.push(item, (a, b) => ranks_below(a, b))
  if @kept.size > @limit { _ = @kept.pop((a, b) => ranks_below(a, b)) }
  if @kept.size == @limit and @kept.peek() is some(last) { @floor = last.size }
}

fn Best.in_path_order<T>(take self) -> List<Ranked<T>> {
  var items = @kept.into_list()
  items.sort_by_int(item => item.order)
  items
}

// Returns them in the order of their paths.
fn largest_children(edit disk: Survey, folder: Item, among: Among, limit: Limit) -> List<Item> {
  var best = Best<Item> { limit }, children = disk.children(folder)
  loop {
    if among == :folders { disk.skip_files(edit children) }
    item = disk.next_child(edit children) else break
    if item.size > best.floor {
      best.add(Ranked { size: item.size, order: item.order(), value: item })
    }
  }

  best.in_path_order().map(ranked => ranked.value)
}

// A folder ranks above all that are inside it, so only those that are chosen have to be entered.
fn largest_folders(
  edit disk: Survey,
  start: Item,
  limit: Limit,
  edit steps: List<Step>,
) -> List<Choice> {
  var choices = List<Choice>(), waiting = Heap<Ranked<(Item, Size)>>(), folder = start
  while choices.size < limit {
    step = choices.last()?.step else no_step
    for item in largest_children(edit disk, folder, :folders, limit - choices.size) {
      ranked = Ranked { size: item.size, order: item.order(), value: (item, step) }
      waiting.push(ranked, (a, b) => ranks_below(b, a))
    }

    next = waiting.pop((a, b) => ranks_below(b, a)) else break
    folder = next.value.0
    choices.push(choose(folder, next.value.1, edit steps))
  }

  choices
}

// The running totals say which files are the largest, and one walk then finds where those are.
fn largest_files(
  edit disk: Survey,
  folder: Item,
  limit: Limit,
  edit steps: List<Step>,
) -> List<Choice> {
  var best = Best<()> { limit }
  disk.each_file_above(folder, (number, size) => {
    best.add(Ranked { size, order: number, value: () })
    best.floor
  })

  var open: List<(Children, Size)> = [(disk.children(folder), no_step)]
  best.in_path_order().map(file => {
    walk_to(edit disk, file.order, edit open, edit steps)
    Choice { size: file.size, file_count: none, step: steps.size }
  })
}

// Goes on to the file with this number, and adds the steps that it takes. Each open folder is kept
// with the step that led to it.
fn walk_to(
  edit disk: Survey,
  file: Int,
  edit open: List<(Children, Size)>,
  edit steps: List<Step>,
) {
  while edit open.last() is some((children, previous)) {
    if file >= children.end_file() {
      open.pop()
      continue
    }

    // This only happens if the survey has been written into since the folder's end was found.
    if children.left == 0 or file < children.first_file() { fail Damage.bad_shape }
    disk.skip_files(edit children, file - children.first_file())
    step = Step { name_slot: children.name_slot, previous }
    entered = disk.enter_next(edit children)
    if file >= children.first_file() { continue }
    steps.push(step)
    inside = entered else return
    open.push((inside, steps.size))
  }

  panic("the file is beneath the first folder")
}
