fn parse(text: [u8], ending: Ending = :newline) -> List<Text> {
  var lines = List<Text>()
  each_line(text, ending, line => lines.push(describe(line)))
  lines
}

fn describe(line: Line) -> Text {
  "{line.size}|{line.folder.utf8_lossy()}|{line.name.utf8_lossy()}"
}

test "a line has a size, a folder and a name" {
  end = each("\n", "\r\n")
  expect parse("12\t/a/b c{end}\n0  x\t{end}007 ./..a/b..{end}")
    == ["12|/a/|b c", "0|| x\t", "7|./..a/|b.."]
}

test "with NUL endings, a name keeps its line breaks" {
  expect parse("1\ta\nb\r\02\tc\0", :nul) == ["1||a\nb\r", "2||c"]
}

test "a line may have the largest size, 2^63 - 1" {
  expect parse("9223372036854775807 a\n") == ["9223372036854775807||a"]
}

test "a bad size is refused, with its line's number" {
  line = each("5", "a 5", "-5 a", "+5 a", "5.0 a", "4K a", " 5 a", "9223372036854775808 a")
  expect parse("1 ok\n\n{line}\n") fails BadLine { number: 3, mistake: :bad_size }
}

test "a path that isn't plainly a file's is refused" {
  expect parse(each("5 \n", "5 /\n", "5 a/\n", "5 .\n", "5 a/.\n")) fails BadLine {
    mistake: :no_file_name,
    ..,
  }

  expect parse(each("5 ..\n", "5 ../a\n", "5 a/../b\n", "5 a/..\n")) fails BadLine {
    mistake: :has_dot_dot,
    ..,
  }

  expect parse("1 a\02 b\0") fails BadLine { mistake: :has_nul, .. }
}

test "with NUL endings, a listing that stops inside a line is refused" {
  expect parse("1 a\02 b", :nul) fails BadLine { number: 2, mistake: :no_last_nul }
}

test "a line's own mistake is named before its ending" {
  expect parse("1 a\r\n2 b/\n") fails BadLine { number: 2, mistake: :no_file_name }
  expect parse("1 a\r\n2 b") fails BadLine { number: 2, mistake: :no_last_newline }
}
