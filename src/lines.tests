import ./samples { File, Sample, files_of, listing_of }

test "lines are written as they were added, wherever the pieces end" (
  samples: List<Sample>,
  piece_bytes: u8,
  null: Bool,
) {
  line_end = if null { "\u{0}" } else { "\n" }
  files = files_of(samples) + [File { path: "largest", size: Int.max_value() }]
  var lines = Lines.new(line_end[0], piece_bytes), text = List<u8>()
  for file in files { lines.add(file.size, keys.encode(file.path)) }
  lines.write_to(piece => text.extend(piece))
  expect text == listing_of(files).replace("\n", line_end).bytes
}

test "the folders of a deep path are never all spelled out at once" {
  key = keys.encode("a/".repeat(500))
  var lines = Lines.new('\n', 100), written = 0
  for depth in reverse 1..=500 { lines.add(1, key[..2 * depth]) }
  expect lines.spelled.size + lines.shortened.size < 5 * key.size

  lines.write_to(piece => {
    expect piece.size < 100 + key.size
    written += piece.size
  })

  expect written == 500 * 501 + 3 * 500
}
