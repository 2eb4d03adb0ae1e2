// Finds the largest items in a folder. No folder is entered unless it could hold one of them.
import ./survey { Item, Survey }

pub type Limit = Int where it >= 1, "has to be at least 1"

// What to choose among: the folder's own children, or the files or folders at any depth beneath it.
pub type Among = children | files | folders

pub data Found { item: Item, path: List<u8> }  // The path is from the folder, and begins with /.

// An item, and its folder's place in the list of those that were entered. The first folder has
// none.
data Place { item: Item, parent: Int? }

// Returns the largest first, and those of equal size in the order of their paths.
pub fn find(edit disk: Survey, folder: Item, among: Among, limit: Limit) -> List<Found> {
  var best = Heap<Place>(), entered = List<Place>()
  var open: List<(survey.Children, Int?)> = [(disk.children(folder), none)]
  while edit open.last() is some((children, parent)) {
    item = disk.next_child(edit children) else {
      open.pop()
      continue
    }

    // Items come in the order of their paths, so a tie goes to the one that's already there.
    if best.size == limit and best.peek() is some(last) and item.size <= last.item.size { continue }
    place = Place { item, parent }
    if among == :children or item.is_folder == (among == :folders) {
      best.push(place, ranks_below)
      if best.size > limit { best.pop(ranks_below) }
    }

    if item.is_folder and among != :children {
      open.push((disk.children(item), entered.size))
      entered.push(place)
    }
  }

  var places = best.into_list()
  places.sort_with((a, b) => ranks_below(b, a))
  places.map(place => Found { item: place.item, path: path_of(edit disk, entered, place) })
}

fn ranks_below(a: Place, b: Place) -> Bool {
  (a.item.size, b.item.order()) < (b.item.size, a.item.order())
}

fn path_of(edit disk: Survey, entered: [Place], place: Place) -> List<u8> {
  var items: List<Item> = [place.item], parent = place.parent
  while parent is some(index) {
    items.push(entered[index].item)
    parent = entered[index].parent
  }

  var path = List<u8>()
  for item in reverse items { path.append(concat(["/", disk.name(item)])) }
  path
}
