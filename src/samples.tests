// Generated disks, and a plain model of them: a list of paths with sizes.
import ./intake { Intake }
import ./listing
import ./packing
import ./region { Region }
import ./survey { Survey }
import ./tree

// There are few names, so that paths often share folders. "a.b" sorts between "a" and "a/b".
pub table Name | text: Str {
  a            | "a"
  dotted       | "a.b"
  b            | "b"
  accented     | "é c"
}

pub data SampleFile { folders: List<Name>, name: Name, size: u32 }

pub data File { path: Text, size: Int }

// Leaves out any file that would clash with an earlier one.
pub fn files_of(samples: [SampleFile]) -> List<File> {
  var files = List<File>()
  for sample in samples {
    folders = sample.folders.first_items(sample.folders.size % 5)
    path = folders.map(name => "/{name.text}").join("") + "/{sample.name.text}"
    if files.any(file => is_at_or_in(file.path, path) or is_at_or_in(path, file.path)) { continue }
    files.push(File { path, size: sample.size })
  }

  files
}

// The root's path is "".
pub fn is_at_or_in(path: Str, folder: Str) -> Bool { "{path}/".starts_with("{folder}/") }

pub fn size_at(files: [File], path: Str) -> Int {
  files.filter(file => is_at_or_in(file.path, path)).sum(file => file.size)
}

// The path of every file and folder but the root, in depth-first order.
pub fn all_paths(files: [File]) -> List<Text> {
  var paths = Set<Text>()
  for file in files {
    for end, byte in "{file.path}/".bytes {
      if end > 0 and byte == '/' { paths.add(file.path[..end]) }
    }
  }

  paths.keys().sorted_by(path => path.replace("/", "\0"))
}

pub fn listing_of(files: [File]) -> Text {
  files.map(file => "{file.size}\t{file.path}\n").join("")
}

// `scale` makes each stage divide its work as it would that of a large listing.
pub fn pack(text: [u8], ending: listing.Ending = :newline, scale: Size = 1000) -> List<u8> {
  var listed = Intake.new(ending, intake.Tuning {
    chunk_size: scale,
    sample_step: scale.ceil_div(100),
    seed: u64(scale),
  })

  listed.add(Region.of(text))
  (built, names) = tree.build(listed, scale)
  packing.encode(built, names)
}

pub fn pack_files(files: [File]) -> List<u8> { pack(listing_of(files)) }

pub fn open(bytes: [u8]) -> Survey { Survey.open(Region.of(bytes)) }

// Opens an earlier survey and a later one. They borrow their bytes, so they can't be returned.
pub fn with_surveys<T: Owned, E>(
  old_bytes: [u8],
  new_bytes: [u8],
  use: fn(edit Survey, edit Survey) -> T fails E,
) -> T {
  var before = open(old_bytes), after = open(new_bytes)
  use(edit before, edit after)
}

pub fn with_listings<T: Owned, E>(
  old_listing: [u8],
  new_listing: [u8],
  use: fn(edit Survey, edit Survey) -> T fails E,
) -> T {
  with_surveys(pack(old_listing), pack(new_listing), use)
}

pub fn with_disks<T: Owned, E>(
  old_files: [File],
  new_files: [File],
  use: fn(edit Survey, edit Survey) -> T fails E,
) -> T {
  with_surveys(pack_files(old_files), pack_files(new_files), use)
}

// Enough files to fill several blocks of totals and buckets of names.
pub fn many_files(count: Int) -> List<File> {
  List.filled_by(count, i => {
    File { path: "/d{i % 3}/e{i % 7}/f{i % 211}-{i / 500}", size: (i * i * 7919) % (1 << (i % 40)) }
  })
}
