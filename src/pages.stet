// A list that grows a page at a time. Every stage of a pack keeps its data in pages of one size,
// and frees them as it reads them, so the next stage's pages take their place. Fresh memory is
// slow.

pub const page_bytes = 4096

// `last` is the page that's being filled.
pub type Pages<T> { full: List<List<T>>, pub last: List<T> }

pub fn Pages.new<T>() -> Pages<T> { Pages { full: [], last: [] } }

// Starts a new page unless `count` more items fit in the last one. A page holds `capacity` items,
// or more if they were asked for at once.
pub inline fn Pages.make_room<T>(edit self, count: Int, capacity: Size) {
  if @last.is_empty() or @last.size + count > capacity { @turn_page(max(count, capacity)) }
  @last.prefetch(@last.size + capacity / 32)  // Two cache lines on, where later items will go.
}

fn Pages.turn_page<T>(edit self, capacity: Size) {
  if not @last.is_empty() { @full.push(@last.take()) }
  @last.reserve_exact(capacity)
}

// Leaves it empty.
pub fn Pages.take_all<T>(edit self) -> List<List<T>> {
  if not @last.is_empty() { @full.push(@last.take()) }
  @full.take()
}

// Starts loading a page, whose reader would otherwise wait for each part of it in turn.
pub inline fn prefetch<T>(page: [T], item_bytes: Size = 1) {
  for at in 0..page.size by 64 / item_bytes { page.prefetch(at) }
}

test "items that are asked for together stay in one page" {
  var pages = Pages.new<Int>()
  for count in [1, 2, 2, 5, 1] {
    pages.make_room(count, 4)
    pages.last.grow_by(count, count)
  }

  expect "{pages.take_all()}" == "[[1, 2, 2], [2, 2], [5, 5, 5, 5, 5], [1]]"
}
