// Takes in a listing on every core, a batch of chunks at a time. One core numbers the new
// folders, in the listing's order.
import cores
import ./chunk { Chunk }
import ./folders { Folders }
import ./listing { BadLine, Ending, FirstFile }
import ./name_list { NameList }
import ./region { Region }

// A survey stores sums of as many name ids as there are items, and those have to fit in an Int.
const max_items = (1 << 31) - 1

const largest_batch = 64  // In chunks.

pub type TooManyItems {}

// How the work is divided. It never affects the survey, and tests make it small.
pub data Tuning { chunk_size: Size = 1 << 18, sample_step: Size = 1024, seed: u64 }

// A chunk's records, and the numbers that were given to its `new_paths`.
pub data Numbered {
  records: List<List<u8>>,
  known_folders: Size,
  new_numbers: List<u32>,
  first_new: u32,  // This is the first chunk to mention any folder from here up.
}

pub inline fn Numbered.folder(self, parent: u32) -> u32 {
  if parent < @known_folders { parent } else { @new_numbers[parent - @known_folders] }
}

pub data Intake {
  ending: Ending,
  tuning: Tuning,
  folders: Folders,
  chunks: List<Numbered> = [],
  samples: List<NameList> = [],
  line_count: Int = 0,
  file_count: Int = 0,
  has_returns: Bool? = none,  // Whether the files' lines end with a CR, once there's been one.
  // Whether a folder's files have lately come together, as find prints them. A scan would then find
  // few of its folders in the table, so it does without, and the table is filled at the same time.
  is_grouped: Bool = false,
}

pub fn Intake.new(ending: Ending, tuning: Tuning) -> Intake {
  Intake { ending, tuning, folders: Folders.new(tuning.seed) }
}

// The first batches are small, since the folders that they find spare the later ones work.
pub fn Intake.batch_size(self) -> Size { @chunks.size.clamp(4, largest_batch) * @tuning.chunk_size }

// A scan only compares the line endings within its own chunk.
data Scanned { lines: Lines, first_file: FirstFile? = none }
type Lines = good(Chunk) | bad(BadLine)

// The text has to stop at the end of a line, unless it's the last.
pub fn Intake.add(edit self, text: Region) {
  var done = 0
  while done < text.size {
    (end, step) = (min(done + @batch_size(), text.size), @tuning.chunk_size)
    starts = List.filled_by((end - done).ceil_div(step), index => done + index * step)
    if @is_grouped {
      blank = Intake.new(@ending, @tuning)
      self = cores.fold(
        starts,
        :in_order,
        replace(edit self, copy blank),
        start => blank.scan(text, start, min(start + step, end)),
        (edit all, take scanned) => all.add_chunk(scanned),
      )
    } else {
      for scanned in take cores.map(starts, start => @scan(text, start, min(start + step, end))) {
        @add_chunk(scanned)
      }
    }

    done = end
  }
}

// Scans the lines that start from `start` up to `end`.
fn Intake.scan(self, text: Region, start: Size, end: Size) -> Scanned {
  (offset, ending) = (max(start - 1, 0), @ending.byte)
  var bytes = text.bytes_at(offset, end - offset + @tuning.chunk_size / 256)
  var last = end - offset - 1
  first = if start == 0 { 0 } else { bytes.find_or_end(ending) + 1 }
  if first > last { return Scanned { lines: :good(Chunk { known_folders: 0 }) } }
  loop {
    last += bytes[last..].find_or_end(ending)
    if last < bytes.size or offset + last == text.size { break }
    if listing.has_stray_nul(bytes[first..], @ending) { break }
    bytes.append(text.bytes_at(offset + last, last))
  }

  lines = bytes[first..min(last + 1, bytes.size)]
  Scanned {
    lines: match chunk.scan(lines, @ending, @folders, @tuning.sample_step) {
      some(found) => :good(found)
      none =>
        :bad(listing.first_mistake(lines, @ending) else panic("a scan only stops at a mistake"))
    },
    first_file: listing.first_file(lines, @ending),
  }
}

fn Intake.add_chunk(edit self, take scanned: Scanned) {
  if scanned.first_file is some(first) {
    if @has_returns is some(expected) and first.has_return != expected {
      fail BadLine { number: @line_count + first.number, mistake: :mixed_endings }
    }

    @has_returns = first.has_return
  }

  found = match take scanned.lines {
    :good(good) => good
    :bad(line) => fail BadLine { ..line, number: @line_count + line.number }
  }

  @is_grouped = 3 * found.run_count <= found.file_count
  first_new = u32(@folders.count())
  new_numbers = @folders.add_all(found.new_paths, found.new_hashes)
  @line_count += found.line_count
  @file_count += found.file_count
  if @file_count + @folders.count() - 1 > max_items { fail TooManyItems {} }
  @samples.push(take found.samples)
  @chunks.push(Numbered {
    known_folders: found.known_folders,
    records: take found.records,
    new_numbers,
    first_new,
  })
}
