test "a folder's contents sort before names that go on with punctuation" {
  paths = ["a", "a/z", "a\t", "a b", "a!", "a-b/c", "a.txt", "a0", "a_b"]
  expect paths.map(path => encode(path)).is_sorted()
}

fn tidy_text(path: Str) -> Text { tidy(path).utf8_lossy() }

test tidy_text {
  "a"           => "a"
  "./a/b"       => "a/b"
  ".//a/././/b" => "a/b"
  "//a"         => "/a"
  "/./a/"       => "/a/"
  "../a/.b/."   => "../a/.b/."
  "./"          => ""
}

test "the quick test finds every path that needs tidying after its start" {
  var path = "a"
  for _ in 0..each(0..6) { path.add(each("/", ".", "b")) }
  expect has_redundant_folder(path) == (tidy_text(path) != path)
}
