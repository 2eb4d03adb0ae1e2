import ./samples { File, SampleFile }

fn dumped(bytes: [u8], ending: Ending = :newline, piece_size: Size = 100) -> List<u8> {
  var disk = samples.open(bytes)
  write(edit disk, ending, List<u8>(), piece_size, (edit out, lines) => out.extend(lines))
}

fn expect_round_trip(files: [File]) {
  in_order = files.sorted_by(file => file.path.replace("/", "\0"))
  expect dumped(samples.pack(samples.listing_of(files))) == samples.listing_of(in_order).bytes
}

test "every file comes back with its name and size" (disk: List<SampleFile>) {
  expect_round_trip(samples.files_of(disk))
}

test "a listing of several pieces" { expect_round_trip(samples.many_files(6000)) }

test "a name may hold any bytes but a slash and NUL" (bytes: List<u8>) {
  line = concat(["7\t/x", bytes.filter(byte => byte != '/' and byte != 0), [0]])
  expect dumped(samples.pack(line, :nul), :nul) == line
}

test "a name that would be misread as a line is refused" {
  expect dumped(samples.pack(each("1 a\nb\0", "1 a\r\0", "1 a\n/b\0"), :nul)) fails HasLineBreak {
    ..,
  }
}
