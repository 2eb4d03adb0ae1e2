// There are few of each, so that ties are common.
type Few = u8 where it < 3

fn partner_of(shared: Few, extra: Few, node: Few) -> Partner {
  Partner { shared, size: shared + extra, node }
}

test "matches go by shared bytes, then by sizes, then by old paths and then by new ones" {
  ordered = [(9, 50, 9, 9), (8, 10, 9, 9), (8, 11, 1, 9), (8, 11, 2, 1), (8, 11, 2, 2)]
  ranks = ordered.map(((shared, size, gone, added)) => {
    rank = Seeker { is_gone: true, size, node: u32(gone) }.rank_with(Partner {
      shared,
      size: 10,
      node: u32(added),
    })

    // It's the same from either side.
    expect rank == Seeker { is_gone: false, size: 10, node: u32(added) }.rank_with(Partner {
      shared,
      size,
      node: u32(gone),
    })

    rank
  })

  for i, rank in ranks {
    for j, other in ranks { expect rank.precedes(other) == (i < j) }
  }
}

test "a partner precedes a bound's rank just if it's outside the bound" (
  is_gone: Bool,
  one: (Few, Few, Few),
  other: (Few, Few, Few),
) {
  seeker = Seeker { is_gone, size: 2, node: 1 }
  (partner, last) = (partner_of(one.0, one.1, one.2), partner_of(other.0, other.1, other.2))
  rank = seeker.rank_with(partner)
  expect seeker.partner_at(rank) == partner
  expect rank.precedes(seeker.best_rank_within(:shares_at_most(1))) == (partner.shared > 1)
  expect rank.precedes(seeker.best_rank_within(:is_not_alike(2)))
    == (partner.shared == 2 and partner.size == 2)
  expect rank.precedes(seeker.best_rank_within(:ranks_after(last)))
    == not seeker.rank_with(last).precedes(rank)
}
