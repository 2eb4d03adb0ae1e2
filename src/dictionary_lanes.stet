// Decodes many names at once. Each step of a decoder waits for a load from its table, so the names
// are shared among several lanes, which take turns.
part of dictionary

const lane_count = 8

// The buckets that some names are in, copied together and padded.
data Buckets {
  bytes: List<u8>,
  // For each name. It's none if the name is further on in the last one's bucket.
  spans: List<Span?>,
  longest_name: Size,  // No name in them can be longer.
}

data Span { start_bit: Size, end_bit: Size }

// A lane's progress through its share of the ids.
data Lane {
  wanted: Size,  // The index of the id that it's heading for.
  end: Size,
  name_start: Size,  // Where its current name is, in the scratch space.
  id: Int = 0,       // That name's id.
  end_bit: Size = 0,
  names: NameList = NameList.new(),
}

// What changes at every step.
data Head { position: Size = 0, name_end: Size = 0, state: huffman.State = huffman.state_for(0) }

fn Dictionary.gather(self, ids: [Int], share: Size) -> Buckets {
  var mark = Bookmark { offsets: @offsets, bits: Window.new(@bits) }
  var bytes = List<u8>(), spans = List<Span?>(), longest_name = 0
  for lane_ids in ids.chunks(share) {
    for index, id in lane_ids {
      if index > 0 and id - id % bucket_size <= lane_ids[index - 1] < id {
        spans.push(none)
        continue
      }

      (start, end) = mark.bucket_bits(id / bucket_size)
      start_bit = 8 * bytes.size + start % 8
      spans.push(Span { start_bit, end_bit: start_bit + end - start })
      bytes.extend(mark.bits.view(start / 8, end.ceil_div(8)))
      longest_name = max(longest_name, end - start)
    }
  }

  Buckets { bytes, spans, longest_name }
}

simd fn Dictionary.read_in_lanes(self, runs: huffman.RunDecoder, ids: [Int]) -> NameList {
  require ids.size > 0

  share = ids.size.ceil_div(lane_count)
  buckets = @gather(ids, share)
  (bits, room) = (buckets.bytes[..], buckets.longest_name + huffman.run_room)
  var scratch = List.filled(lane_count * room, u8(0)), heads = [Head {}; lane_count]
  var lanes = List.filled_by(ids.size.ceil_div(share), lane => {
    Lane { wanted: lane * share, end: min((lane + 1) * share, ids.size), name_start: lane * room }
  })

  for index, edit lane in lanes {
    heads[index] = @begin_name(edit lane, Head {}, ids, buckets, scratch)
  }

  var active = (u32(1) << lanes.size) - 1
  while active != 0 {
    var ended = take_turns(runs, bits, active, edit heads, edit scratch)
    while ended != 0 {
      index = ended.trailing_zeros()
      ended &= ended - 1
      edit lane = lanes[index]
      head = heads[index]

      // Bits that aren't a code stop a lane too, but add no 0.
      if head.position > lane.end_bit or scratch[lane.name_start..head.name_end].last() != 0 {
        fail Damage.bad_names
      }

      if lane.id < ids[lane.wanted] {
        heads[index] = @begin_next_name(edit lane, head, bits, scratch)
        continue
      }

      lane.names.push(scratch[lane.name_start..head.name_end - 1])
      lane.wanted += 1
      if lane.wanted < lane.end {
        heads[index] = @begin_name(edit lane, head, ids, buckets, scratch)
      } else {
        active ^= u32(1) << index
      }
    }
  }

  NameList.join(List.filled_by(lanes.size, lane => replace(edit lanes[lane].names, NameList.new())))
}

// Gives each active lane a turn, and returns a bit for each that has stopped.
inline fn take_turns(
  runs: huffman.RunDecoder,
  bits: [u8],
  active: u32,
  edit heads: [Head; lane_count],
  edit scratch: [u8],
) -> u32 {
  var stopped = u32(0)
  for index in 0..lane_count {
    if (active >> index) & 1 == 0 { continue }
    Head { position, name_end, state } = heads[index]
    if position >> 3 > bits.size - 8 or name_end > scratch.size - huffman.run_room {
      fail Damage.bad_names
    }

    next_bits = bits.load_le64(position >> 3) >> (position & 7)
    run = runs.read(next_bits, state, edit scratch[name_end..name_end + huffman.run_room])
    heads[index] = Head {
      position: position + run.bit_count,
      name_end: name_end + run.size,
      state: run.state,
    }

    stopped |= u32(run.state == huffman.stopped) << index
  }

  stopped
}

// Heads for the name that a lane now wants.
inline fn Dictionary.begin_name(
  self,
  edit lane: Lane,
  head: Head,
  ids: [Int],
  buckets: Buckets,
  scratch: [u8],
) -> Head {
  span =
    buckets.spans[lane.wanted] else return @begin_next_name(edit lane, head, buckets.bytes, scratch)
  lane.id = ids[lane.wanted] / bucket_size * bucket_size
  lane.end_bit = span.end_bit
  Head { position: span.start_bit, name_end: lane.name_start }
}

// Keeps the bytes that the next name in a bucket shares with the one that has just ended.
inline fn Dictionary.begin_next_name(
  self,
  edit lane: Lane,
  head: Head,
  bits: [u8],
  scratch: [u8],
) -> Head {
  var position: Int = head.position
  shared = @decoder.next_byte(bits, edit position, shared_context)
  name_end = lane.name_start + shared
  if name_end >= head.name_end { fail Damage.bad_names }
  lane.id += 1
  Head {
    position,
    name_end,
    state: huffman.state_for(if shared == 0 { 0 } else { scratch[name_end - 1] }),
  }
}
