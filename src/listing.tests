fn files_in(block: [u8], line_end: u8 = '\n') -> Text {
  var found = List<Text>()
  _ = each_file(
    block,
    line_end,
    (key, size) => found.push("{keys.decode(key).utf8_lossy()}={size}"),
  )
  found.join(",")
}

test "lines give paths and sizes" {
  expect files_in("") == ""
  expect files_in("5\ta/b\n\n007 c d") == "a/b=5,c d=7"
  expect files_in("1\t\ta \r\n") == "\ta \r=1"
  expect files_in("1 a\nb\u{0}2 c\u{0}", 0) == "a\nb=1,c=2"
}

test "a path is tidied in the same way, whatever else is in its block" {
  var path = ""
  for _ in 0..each(1..6) { path.add(each("/", ".", "a")) }
  tidied = keys.tidy(path).utf8_lossy()
  expect files_in("1 {path}\n") == "{tidied}=1"
  expect files_in("1 {path}\n2 b//c") == "{tidied}=1,b/c=2"
}

test "a bad line is refused, with its number" {
  expect files_in("1 a\n\nb\n") fails BadLine { number: 3, problem: :no_size }
  expect files_in(each("-1 a", "1.5 a", " 1 a", "1")) fails BadLine { problem: :no_size, .. }
  expect files_in("1\t") fails BadLine { problem: :no_path, .. }
  expect files_in("1 a\n1 a\u{0}b") fails BadLine { number: 2, problem: :nul_in_path }
}

test "sizes can add up to the largest Int, and no more" {
  expect files_in("9223372036854775806 a\n1 b") succeeds
  expect files_in("9223372036854775807 a\n1 b") fails TotalTooLarge {}
  expect files_in("9223372036854775808 a") fails BadLine { problem: :huge_size, .. }
}

test "the summary counts empty lines, but not as files" {
  expect each_file("5 a\n\n0 b\n2 c", '\n', (_, _) => {})
    == Summary { lines: 4, total: Tally { bytes: 7, files: 3 } }
}
