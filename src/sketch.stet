// Bounds what two folders share, far more quickly than comparing their files.
//
// A folder's sketch divides its sharable bytes into piles, by its files' clues. Two folders share
// no more than the smaller of each pair of piles. With more piles than files, that's nearly exact.

// A sharable file's clue and bytes.
pub data File { clue: u64, bytes: Int }

const lanes = 8
const most_piles = 1024

// A sketch is a few of these.
pub data Piles { units: [u32; lanes] = [0; lanes] }

// Only sketches with one scale can be compared. Each has `width` Piles, in units of 2^shift bytes.
pub data Scale { width: Width, shift: Shift }

type Width = Int where 1 <= it <= most_piles / lanes
type Shift = Int where 0 <= it <= 32

// Folders that look alike have few scales between them, and those under 2 GiB aren't rounded.
pub fn Scale.new(file_count: Size, bytes: Int) -> Scale {
  piles = 1 << u64(file_count).bit_width()
  Scale {
    width: piles.clamp(lanes, most_piles) / lanes,
    shift: u64(bytes >> 31).bit_width().round_up(4),
  }
}

// At a smaller folder's scale, a pile may be cut down, but never to less than that folder's pile.
pub fn of(files: [File], scale: Scale) -> List<Piles> {
  var bytes = List.filled(scale.width * lanes, 0)
  for file in files { bytes[Int(file.clue & u64(bytes.size - 1))] += file.bytes }
  List.filled_by(scale.width, index => {
    var piles = Piles {}
    for lane in 0..lanes {
      piles.units[lane] = u32(min(bytes[index * lanes + lane].ceil_div(1 << scale.shift), 1 << 31))
    }

    piles
  })
}

// Compares a sketch with each of several, which are at their own folders' scale. Those have about
// 2^31 units at most, so the sums never wrap. Guards on them make --moves up to 30% slower.
pub simd fn most_shared(own: [Piles], others: [Piles], scale: Scale, edit bounds: [Int]) {
  require own.size == scale.width, others.size == bounds.size * scale.width

  for at, edit bound in bounds {
    other = others[at * own.size..][..own.size]
    var sums = [u32(0); lanes], total = u32(0)
    for index, piles in other {
      for lane in 0..lanes {
        sums[lane] = sums[lane] +% min(own[index].units[lane], piles.units[lane])
      }
    }

    for lane in 0..lanes { total = total +% sums[lane] }
    bound = Int(min(u64(total) << scale.shift, u64(Int.max_value())))
  }
}
