// Why sorting by a few bytes at a time puts the names in order.
part of name_sort

spec fn agree(a: [u8], b: [u8], depth: Int) -> Bool {
  every at in 0..depth { byte_at(a, at) == byte_at(b, at) }
}

spec fn all_agree(tied: [Sorted], depth: Int, items: [Record], text: [u8]) -> Bool {
  every a in tied {
    every b in tied {
      agree(name_of(items, text, a.index), name_of(items, text, b.index), depth)
    }
  }
}

spec fn are_all_equal(tied: [Sorted], items: [Record], text: [u8]) -> Bool {
  every a in tied {
    every b in tied {
      name_of(items, text, a.index) == name_of(items, text, b.index)
    }
  }
}

spec fn are_keys(keys: [u64], tied: [Sorted], depth: Int, items: [Record], text: [u8]) -> Bool {
  keys.size == tied.size
    and every at, place in tied { is_key(keys[at], name_of(items, text, place.index), depth) }
}

spec fn is_between(key: u64, in_all: u64, in_any: u64) -> Bool {
  in_all & ~key == 0 and key & ~in_any == 0
}

proof fn top_bytes_are_same(key: u64, in_all: u64, in_any: u64) {
  require is_between(key, in_all, in_any)
  claim every k in 0..8 {
    k >= (in_any ^ in_all).leading_zeros() / 8 or byte_of(key, 7 - k) == byte_of(in_any, 7 - k)
  } by bits
}

// Neither has a 0, so the first that `byte_at` gives is where both end.
proof fn ended_names_are_equal(a: [u8], b: [u8], depth: Int) {
  require not a.has(0), not b.has(0), depth > 0, agree(a, b, depth), byte_at(a, depth - 1) == 0
  claim a == b
}

proof fn first_difference_decides(a: [u8], b: [u8], depth: Int) {
  require not a.has(0),
    not b.has(0),
    depth >= 0,
    agree(a, b, depth),
    byte_at(a, depth) < byte_at(b, depth)
  claim a.less(b) and a != b
}

proof fn same_bytes_agree(
  keys: [u64],
  tied: [Sorted],
  depth: Int,
  in_all: u64,
  in_any: u64,
  count: Int,
  items: [Record],
  text: [u8],
) {
  require have_names(items, text),
    depth >= 0,
    all_agree(tied, depth, items, text),
    are_keys(keys, tied, depth, items, text)
  require every key in keys { is_between(key, in_all, in_any) }
  require count == (in_any ^ in_all).leading_zeros() / 8
  claim all_agree(tied, depth + count, items, text)
  claim if count == 8 and in_any & 255 == 0 { are_all_equal(tied, items, text) }

  prove every i, place in tied {
    every at in depth..depth + count {
      byte_at(name_of(items, text, place.index), at) == byte_of(in_any, 7 - (at - depth))
    }
  } by {
    top_bytes_are_same(keys[i], in_all, in_any)
  }

  if count == 8 and in_any & 255 == 0 {
    prove every a in tied {
      every b in tied {
        name_of(items, text, a.index) == name_of(items, text, b.index)
      }
    } by {
      ended_names_are_equal(name_of(items, text, a.index), name_of(items, text, b.index), depth + 8)
    }
  }
}

spec fn tagged(key: u64, index: u32, index_bits: Int) -> u64 {
  ((key >> index_bits.clamp(0, 32)) <<% index_bits.clamp(0, 32)) | u64(index)
}

spec fn index_in(key: u64, index_bits: Int) -> u64 {
  key & ((u64(1) <<% index_bits.clamp(0, 32)) -% 1)
}

spec fn top_of(key: u64, index_bits: Int) -> u64 { key >> index_bits.clamp(0, 32) }

spec fn fits_indexes(index_bits: Int, count: Int) -> Bool {
  index_bits is 8 | 16 | 24 | 32 and count <= 1 << index_bits
}

spec fn can_tag(tied: [Sorted], index_bits: Int) -> Bool {
  index_bits is 8 | 16 | 24 | 32 and every j, place in tied {
    place.index < 1 << index_bits
      and not place.is_repeat
      and every i in 0..j { tied[i].index < place.index }
  }
}

// The keys rise, and those with the same top have rising indexes.
spec fn rise_with(keys: [u64], tied: [Sorted], index_bits: Int) -> Bool {
  keys.size == tied.size and every j in 0..keys.size {
    every i in 0..j {
      top_of(keys[i], index_bits) < top_of(keys[j], index_bits)
        or (top_of(keys[i], index_bits) == top_of(keys[j], index_bits)
          and tied[i].index < tied[j].index)
    }
  }
}

// Each place has one of the old indexes, with the top of the key that that had.
spec fn is_tagged(
  old_tied: [Sorted],
  old_keys: [u64],
  tied: [Sorted],
  keys: [u64],
  index_bits: Int,
) -> Bool {
  rise_with(keys, tied, index_bits) and old_keys.size == old_tied.size and every at, place in tied {
    not place.is_repeat and any from, source in old_tied {
      source.index == place.index
        and top_of(old_keys[from], index_bits) == top_of(keys[at], index_bits)
    }
  }
}

proof fn tag_reads_back(key: u64, index: u32, index_bits: Int) {
  require index_bits is 8 | 16 | 24 | 32, index < 1 << index_bits
  claim index_in(tagged(key, index, index_bits), index_bits) == index
  claim top_of(tagged(key, index, index_bits), index_bits) == top_of(key, index_bits)
}

proof fn order_of_tagged(a: u64, b: u64, index_bits: Int) {
  require index_bits is 8 | 16 | 24 | 32, a < b
  claim top_of(a, index_bits) < top_of(b, index_bits)
    or (top_of(a, index_bits) == top_of(b, index_bits)
      and index_in(a, index_bits) < index_in(b, index_bits))
}

proof fn tags_follow_keys(
  old_tied: [Sorted],
  old_keys: [u64],
  unsorted: [u64],
  tied: [Sorted],
  keys: [u64],
  index_bits: Int,
) {
  require can_tag(old_tied, index_bits),
    old_tied.size == old_keys.size == unsorted.size == tied.size
  require every i in 0..unsorted.size {
    unsorted[i] == tagged(old_keys[i], old_tied[i].index, index_bits)
  }

  require is_permutation(keys, unsorted)
  require every j in 0..keys.size {
    every i in 0..j { keys[i] <= keys[j] }
  }

  require every i, place in tied {
    place.is_repeat == old_tied[i].is_repeat and place.index == index_in(keys[i], index_bits)
  }

  claim is_tagged(old_tied, old_keys, tied, keys, index_bits)

  prove every i, key in unsorted {
    index_in(key, index_bits) == old_tied[i].index
      and top_of(key, index_bits) == top_of(old_keys[i], index_bits)
  } by {
    tag_reads_back(old_keys[i], old_tied[i].index, index_bits)
  }

  prove every j in 0..keys.size {
    every i in 0..j {
      top_of(keys[i], index_bits) < top_of(keys[j], index_bits)
        or (top_of(keys[i], index_bits) == top_of(keys[j], index_bits)
          and tied[i].index < tied[j].index)
    }
  } by {
    order_of_tagged(keys[i], keys[j], index_bits)
  }
}

spec fn starts_afresh(order: [Sorted], at: Int) -> Bool {
  not 0 <= at < order.size or not order[at].is_repeat
}

// Its names agree so far, and it's still in the order of their indexes.
spec fn is_tied(tie: Tie, order: [Sorted], items: [Record], text: [u8]) -> Bool {
  tie.start + 2 <= tie.end <= order.size
    and starts_afresh(order, tie.end)
    and every j in tie.start..tie.end {
      not order[j].is_repeat and order[j].index < items.size and every i in tie.start..j {
        order[i].index < order[j].index
          and agree(
            name_of(items, text, order[i].index),
            name_of(items, text, order[j].index),
            tie.depth,
          )
      }
    }
}

spec fn share_tie(ties: [Tie], i: Int, j: Int) -> Bool {
  any tie in ties { tie.start <= i and j < tie.end }
}

spec fn is_in_place(order: [Sorted], i: Int, j: Int, items: [Record], text: [u8]) -> Bool {
  0 <= i < j < order.size
    and comes_before(items, text, order[i].index, order[j].index)
    and (order[j].is_repeat or not have_same_name(order, i, j, items, text))
}

spec fn have_same_name(order: [Sorted], i: Int, j: Int, items: [Record], text: [u8]) -> Bool {
  0 <= i < j < order.size
    and name_of(items, text, order[i].index) == name_of(items, text, order[j].index)
}

// Any two places in the range are in order, unless they're in one of the ties.
spec fn is_sorted_in(
  start: Int,
  end: Int,
  ties: [Tie],
  order: [Sorted],
  items: [Record],
  text: [u8],
) -> Bool {
  0 <= start <= end <= order.size
    and (every k, tie in ties {
      start <= tie.start
        and tie.end <= end
        and is_tied(tie, order, items, text)
        and every earlier in 0..k { ties[earlier].end <= tie.start }
    })
    and every j in start..end {
      order[j].index < items.size
        and (not order[j].is_repeat or (j > start and have_same_name(order, j - 1, j, items, text)))
        and every i in start..j {
          is_in_place(order, i, j, items, text) or share_tie(ties, i, j)
        }
    }
}

spec fn is_sorted_but_for(ties: [Tie], order: [Sorted], items: [Record], text: [u8]) -> Bool {
  is_sorted_in(0, order.size, ties, order, items, text)
}

spec fn can_break(tie: Tie, order: [Sorted], items: [Record], text: [u8], index_bits: Int) -> Bool {
  have_names(items, text)
    and is_tied(tie, order, items, text)
    and fits_indexes(index_bits, items.size)
}

// Only the tie has changed, and each index in it was there before.
spec fn is_rearranged(before: [Sorted], after: [Sorted], tie: Tie) -> Bool {
  after.size == before.size and tie.end <= after.size and every at in 0..after.size {
    if tie.start <= at < tie.end {
      any from in tie.start..tie.end { before[from].index == after[at].index }
    } else {
      after[at] == before[at]
    }
  }
}

// Only marks have changed, and only in this range.
spec fn has_same_indexes(before: [Sorted], after: [Sorted], start: Int, end: Int) -> Bool {
  after.size == before.size and every at in 0..after.size {
    after[at].index == before[at].index and (start <= at < end or after[at] == before[at])
  }
}

spec fn has_repeats(before: [Sorted], after: [Sorted], start: Int, end: Int) -> Bool {
  has_same_indexes(before, after, start + 1, end) and every at, place in after {
    if start < at < end { place.is_repeat }
  }
}

// The top of the key is that of the name's bytes from this depth on.
spec fn is_top(key: u64, index_bits: Int, name: [u8], depth: Int) -> Bool {
  any whole: u64 {
    is_key(whole, name, depth) and top_of(whole, index_bits) == top_of(key, index_bits)
  }
}

spec fn has_sorted_keys(
  order: [Sorted],
  tie: Tie,
  keys: [u64],
  index_bits: Int,
  depth: Int,
  items: [Record],
  text: [u8],
) -> Bool {
  tie.start <= tie.end <= order.size
    and starts_afresh(order, tie.end)
    and rise_with(keys, order[tie.start..tie.end], index_bits)
    and every j in tie.start..tie.end {
      not order[j].is_repeat
        and order[j].index < items.size
        and is_top(keys[j - tie.start], index_bits, name_of(items, text, order[j].index), depth)
        and every i in tie.start..j {
          agree(name_of(items, text, order[i].index), name_of(items, text, order[j].index), depth)
        }
    }
}

proof fn compare_tops(a: u64, b: u64, index_bits: Int) {
  require index_bits is 8 | 16 | 24 | 32
  claim if top_of(a, index_bits) == top_of(b, index_bits) {
    every k in index_bits / 8..8 { byte_of(a, k) == byte_of(b, k) }
  }

  claim if top_of(a, index_bits) < top_of(b, index_bits) { a < b }
  claim top_of(a, index_bits) & 255 == byte_of(a, index_bits / 8)
}

proof fn first_different_byte(a: u64, b: u64) {
  require a < b

  spec same = (a ^ b).leading_zeros() / 8
  claim 0 <= same < 8 and byte_of(a, 7 - same) < byte_of(b, 7 - same)
  claim every k in 0..same { byte_of(a, 7 - k) == byte_of(b, 7 - k) }
}

spec fn compare_as(a: [u8], b: [u8], a_top: u64, b_top: u64, depth: Int) -> Bool {
  (a_top >= b_top or (a.less(b) and a != b))
    and (a_top != b_top or (agree(a, b, depth) and (a_top & 255 != 0 or a == b)))
}

proof fn keys_compare_names(a: [u8], b: [u8], a_key: u64, b_key: u64, index_bits: Int, depth: Int) {
  require not a.has(0), not b.has(0), depth >= 0, agree(a, b, depth), index_bits is 8 | 16 | 24 | 32
  require is_key(a_key, a, depth), is_key(b_key, b, depth)
  claim compare_as(
    a,
    b,
    top_of(a_key, index_bits),
    top_of(b_key, index_bits),
    depth + 8 - index_bits / 8,
  )

  compare_tops(a_key, b_key, index_bits)
  if top_of(a_key, index_bits) < top_of(b_key, index_bits) {
    first_different_byte(a_key, b_key)
    first_difference_decides(a, b, depth + (a_key ^ b_key).leading_zeros() / 8)
  } else if top_of(a_key, index_bits) == top_of(b_key, index_bits)
      and top_of(a_key, index_bits) & 255 == 0 {
    ended_names_are_equal(a, b, depth + 8 - index_bits / 8)
  }
}

proof fn tops_compare_names(a: [u8], b: [u8], a_key: u64, b_key: u64, index_bits: Int, depth: Int) {
  require not a.has(0), not b.has(0), depth >= 0, agree(a, b, depth), index_bits is 8 | 16 | 24 | 32
  require is_top(a_key, index_bits, a, depth), is_top(b_key, index_bits, b, depth)
  claim compare_as(
    a,
    b,
    top_of(a_key, index_bits),
    top_of(b_key, index_bits),
    depth + 8 - index_bits / 8,
  )

  prove every a_whole: u64 {
    every b_whole: u64 {
      if is_key(a_whole, a, depth) and is_key(b_whole, b, depth) {
        compare_as(
          a,
          b,
          top_of(a_whole, index_bits),
          top_of(b_whole, index_bits),
          depth + 8 - index_bits / 8,
        )
      }
    }
  } by {
    keys_compare_names(a, b, a_whole, b_whole, index_bits, depth)
  }
}

// The run's names come after those from `start`, and are all equal or else tied.
spec fn is_next_run(
  order: [Sorted],
  start: Int,
  run: Tie,
  has_ended: Bool,
  items: [Record],
  text: [u8],
) -> Bool {
  0 <= start <= run.start < run.end <= order.size
    and starts_afresh(order, run.end)
    and every j in run.start..run.end {
      name = name_of(items, text, order[j].index)
      not order[j].is_repeat and order[j].index < items.size and every i in start..j {
        earlier = name_of(items, text, order[i].index)
        if i < run.start {
          earlier.less(name) and earlier != name
        } else {
          order[i].index < order[j].index
            and agree(earlier, name, run.depth)
            and (not has_ended or earlier == name)
        }
      }
    }
}

proof fn run_is_next(
  order: [Sorted],
  tie: Tie,
  keys: [u64],
  index_bits: Int,
  depth: Int,
  run: Tie,
  items: [Record],
  text: [u8],
) {
  spec (first, last) = (run.start - tie.start, run.end - tie.start - 1)

  require have_names(items, text), index_bits is 8 | 16 | 24 | 32, depth >= 0
  require has_sorted_keys(order, tie, keys, index_bits, depth, items, text)
  require 0 <= first <= last < keys.size, run.depth == depth + 8 - index_bits / 8
  require every i in first..last { keys[i] >> index_bits == keys[last] >> index_bits }
  require first == 0 or keys[first - 1] >> index_bits != keys[first] >> index_bits

  claim is_next_run(order, tie.start, run, (keys[last] >> index_bits) & 255 == 0, items, text)

  prove every j in run.start..run.end {
    every i in tie.start..j {
      (a_top, b_top) =
        (top_of(keys[i - tie.start], index_bits), top_of(keys[j - tie.start], index_bits))
      compare_as(
        name_of(items, text, order[i].index),
        name_of(items, text, order[j].index),
        a_top,
        b_top,
        run.depth,
      )
        and b_top == keys[last] >> index_bits
        and if i < run.start {
          a_top < b_top
        } else {
          a_top == b_top and order[i].index < order[j].index
        }
    }
  } by {
    tops_compare_names(
      name_of(items, text, order[i].index),
      name_of(items, text, order[j].index),
      keys[i - tie.start],
      keys[j - tie.start],
      index_bits,
      depth,
    )
  }
}

proof fn run_keeps_order(
  by_keys: [Sorted],
  before: [Sorted],
  after: [Sorted],
  start: Int,
  run: Tie,
  has_ended: Bool,
  old_ties: [Tie],
  ties: [Tie],
  items: [Record],
  text: [u8],
) {
  require is_next_run(by_keys, start, run, has_ended, items, text),
    has_same_indexes(by_keys, before, start, run.start)
  require is_sorted_in(start, run.start, old_ties, before, items, text)
  require if run.end == run.start + 1 {
    after == before and ties == old_ties
  } else if has_ended {
    has_repeats(before, after, run.start, run.end) and ties == old_ties
  } else {
    after == before and ties == old_ties + [run]
  }

  claim is_sorted_in(start, run.end, ties, after, items, text)
}

proof fn round_keeps_order(
  before: [Sorted],
  after: [Sorted],
  others: [Tie],
  tie: Tie,
  added: [Tie],
  items: [Record],
  text: [u8],
) {
  require is_sorted_but_for(others + [tie], before, items, text), is_rearranged(before, after, tie)
  require is_sorted_in(tie.start, tie.end, added, after, items, text)
  claim is_sorted_but_for(others + added, after, items, text)

  prove (others + [tie])[others.size] == tie and is_tied(tie, before, items, text)
  prove every k, other in others {
    (others + [tie])[k] == other and other.end <= tie.start and is_tied(other, after, items, text)
  }

  prove every j in 0..after.size {
    every i in 0..j {
      is_in_place(after, i, j, items, text) or share_tie(others + added, i, j)
    }
  }
}
