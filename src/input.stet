// Reads surveys and listings from files and pipes, which another program may be writing.
import cli
import io
import ./intake { Intake, Tuning }
import ./listing
import ./outcome
import ./region { Region }
import ./survey

// A survey's or a listing's bytes, which are never a mix of two versions of its file. One that's
// small, or can't be read at an offset, is read whole, and again if it changes meanwhile.
pub type Stored = in_place(io.File) | whole(List<u8>)

fn Stored.of(take file: io.File) -> Stored {
  if has_offsets(file) { :in_place(file) } else { :whole(file.read_all()) }
}

// A pipe or a device may be endless, so if it isn't a survey, just enough is kept to refuse it.
pub fn open_survey(name: cli.File) -> Stored {
  file = io.open(name.path())
  if file.stat().kind is :file { return Stored.of(file) }
  var stream = file.into_reader()
  _ = stream.fill(survey.magic.size)
  :whole(
    if stream.buffered().starts_with(survey.magic) {
      stream.read_all()
    } else {
      copy stream.buffered()
    }
  )
}

// A file in /proc or /sys says that it's empty or one page long, whatever it holds.
fn has_offsets(file: io.File) -> Bool {
  stat = file.stat()
  stat.kind is :file and stat.size > 1 << 16
}

// Fails if the file is written to meanwhile, since `use` may have read a mix of old and new bytes.
// That comes before any failure of its own, which could be blaming a sound file.
fn read_in_place<T: Owned, E: Owned>(file: io.File, use: fn(Region) -> T fails E | io.Error) -> T {
  outcome.pass_on(file.fail_if_changed(() => outcome.of(() => use(Region.of_file(file)))))
}

pub fn Stored.with_bytes<T: Owned, E: Owned>(self, use: fn(Region) -> T fails E | io.Error) -> T {
  match self {
    :in_place(file) => read_in_place(file, use)
    :whole(bytes) => use(Region.of(bytes))
  }
}

// With no file, it reads standard input as a stream.
pub fn read_listing(take opened: io.File?, ending: listing.Ending, tuning: Tuning) -> Intake {
  var listed = Intake.new(ending, tuning)
  match take opened {
    none => add_stream(edit listed, io.stdin())
    some(file) => if file.stat().kind is :file {
      Stored.of(file).with_bytes(text => listed.add(text))
    } else {
      add_stream(edit listed, file.into_reader())
    }
  }

  listed
}

fn add_stream(edit listed: Intake, take stream: io.Reader) {
  var text = List<u8>()
  for piece in take stream {
    text.extend(piece)
    if listing.has_stray_nul(piece, listed.ending) { break }  // It's refused below.
    if text.size >= listed.batch_size() and piece.find_last(listed.ending.byte) is some(last) {
      end = text.size - piece.size + last + 1
      listed.add(Region.of(text[..end]))
      text.remove_range(0, end)
    }
  }

  listed.add(Region.of(text))
}
