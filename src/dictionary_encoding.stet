// Writes the dictionary on every core, each of which takes a run of the names.
part of dictionary

const row_size = 32  // How many bytes of a name are handled at once.
const long_suffix = 255

// Names in rising order, which have no 0 bytes. Each is kept as the count of bytes that it shares,
// the count of the others (or `long_suffix` and a u64), their context, those bytes and a 0.
pub type NameRun { bytes: List<u8>, pub readonly count: Size, last: List<u8> }

// Each run fills a page.
pub simd fn runs_of(names: [[u8]]) -> List<NameRun> {
  var runs = List<NameRun>(), done = 0
  while done < names.size {
    run = first_run(names[done..])
    done += run.count
    runs.push(run)
  }

  runs
}

inline fn first_run(names: [[u8]]) -> NameRun {
  var bytes = List<u8>(), previous: [u8] = [], count = 0
  bytes.reserve_exact(page_bytes)
  for name in names {
    if count > 0 and bytes.size + name.size + 12 + row_size > page_bytes { break }
    shared = min(name.common_prefix(previous).size, max_shared)
    bytes.extend([u8(shared), u8(min(name.size - shared, long_suffix))])
    if name.size - shared >= long_suffix { bytes.put_le_i64(name.size - shared) }
    if shared == 0 { bytes.push(0) }
    bytes.extend(name[max(shared - 1, 0)..])
    bytes.push(0)
    (previous, count) = (name, count + 1)
  }

  bytes.grow_by(row_size, 0)
  NameRun { bytes, count, last: previous.first_items(max_shared) }
}

// Returns how many bytes a name shares and how many it doesn't, and moves on to their context.
inline fn NameRun.read_counts(self, edit at: Int) -> (Int, Int) {
  (shared, suffix_size) = (Int(@bytes[at]), Int(@bytes[at + 1]))
  at += 2
  if suffix_size < long_suffix { return (shared, suffix_size) }
  at += 8
  (shared, Int(@bytes.load_le64(at - 8)))
}

// Returns one name of some runs. It's slow, and only meant for a message.
pub fn name_in(runs: [NameRun], index: Size) -> List<u8> {
  var name = List<u8>(), left = index
  for run in runs {
    var at = 0
    for _ in 0..run.count {
      (shared, suffix_size) = run.read_counts(edit at)
      name.truncate(shared)
      name.extend(run.bytes[at + 1..][..suffix_size])
      if left == 0 { return name }
      (at, left) = (at + suffix_size + 2, left - 1)
    }
  }

  panic("the runs have that many names")
}

// Each run's names have to come after those of the run before.
pub fn encode(take runs: List<NameRun>, most_jobs: Size = 16) -> Bits {
  var jobs = List<Job>(), count = 0, previous = List<u8>(), done = 0
  job_size = runs.sum(run => run.bytes.size) / most_jobs
  for run in take runs {
    if done >= jobs.size * job_size { jobs.push(Job { first_id: count, previous }) }
    (count, done, previous) = (count + run.count, done + run.bytes.size, run.last)
    jobs[jobs.size - 1].runs.push(run)
  }

  var counts = huffman.Counts.new(), lengths = low_bits.Writer.new()
  for more in parallel.map(jobs, job => job.count_symbols()) { counts.add_all(more) }
  encoder = huffman.Encoder.new(counts, edit lengths)
  jobs.parallel_each((_, edit job) => job.write(encoder))

  var all_bits = Bits.written_by(lengths), steps = List<Int>(), bucket_start = 0
  for job in take jobs {
    for start in job.bucket_starts {
      steps.push(all_bits.size + start - bucket_start)
      bucket_start = all_bits.size + start
    }

    all_bits.append(take job.bits)
  }

  var out = Bits.new()
  out.append_varint(count)
  out.append_part(totals.encode(steps))
  out.append(all_bits)
  out
}

type Job {
  first_id: Int,
  previous: List<u8>,  // The name before its first.
  runs: List<NameRun> = [],
  bits: Bits = Bits.new(),
  bucket_starts: List<Int> = [],
}

simd fn Job.count_symbols(self) -> huffman.Counts {
  var counts = huffman.Counts.new(), id = @first_id, previous = @previous[..]
  for run in @runs {
    run.spell(id, previous, (symbols, _) => counts.add(symbols))
    (id, previous) = (id + run.count, run.last[..])
  }

  counts
}

// Frees each run once it's written.
simd fn Job.write(edit self, encoder: huffman.Encoder) {
  var id = @first_id, buffer = List<u8>(), writer = Writer.new(), starts = List<Int>()
  for run in take @runs.take() {
    // A name that starts a bucket spells out what it shares, and no code is longer than two bytes.
    most_symbols = run.bytes.size + max_shared * run.count.ceil_div(bucket_size)
    buffer.grow_to(writer.size() / 8 + 2 * most_symbols, 0)
    run.spell(id, @previous, (symbols, starts_bucket) => {
      if starts_bucket { starts.push(@bits.size + writer.size()) }
      writer = encoder.put(writer, edit buffer, symbols)
    })

    if writer.size() / 8 > 32 * page_bytes {
      @bits.append(replace(edit writer, Writer.new()).finish(buffer))
    }

    (id, @previous) = (id + run.count, run.last)
  }

  @bits.append(writer.finish(buffer))
  @bucket_starts = starts
}

// Passes on the symbols that stand for each bucket's names, and whether the bucket starts with
// them.
inline fn NameRun.spell(self, first_id: Int, previous: [u8], put: fn([u32], Bool)) {
  var symbols = List<u32>(), size = 0, at = 0, prefix = [u8(0); max_shared + row_size]
  pages.prefetch(@bytes)
  symbols.grow_to(2048, 0)
  for id in first_id..first_id + @count {
    var (shared, suffix_size) = @read_counts(edit at)
    if id == first_id {  // It was kept whole.
      shared = previous.common_prefix(@bytes[at + 1..][..suffix_size]).size
      prefix[..shared].copy_from(previous[..shared])
      (at, suffix_size) = (at + shared, suffix_size - shared)
    }

    room = size + max_shared + suffix_size + row_size
    if symbols.size < room { symbols.grow_to(room, 0) }
    if id % bucket_size > 0 {
      symbols[size] = huffman.symbol(shared_context, u8(shared))
      size += 1
    } else {
      for index, byte in prefix[..shared] {
        symbols[index] = huffman.symbol(prefix[..index].last() else 0, byte)
      }

      size = shared
    }

    for done in 0..suffix_size + 1 by row_size {
      text = @bytes[at + done..][..row_size + 1]
      edit row = symbols[size + done..][..row_size]
      for k in 0..row_size { row[k] = huffman.symbol(text[k], text[k + 1]) }
      if shared + done < max_shared { prefix[shared + done..][..row_size].copy_from(text[1..]) }
    }

    (at, size) = (at + suffix_size + 2, size + suffix_size + 1)
    if (id + 1) % bucket_size == 0 or id + 1 == first_id + @count {
      put(symbols[..size], id - id % bucket_size >= first_id)
      size = 0
    }
  }
}
