fn check_pile(sizes: [Int]) {
  var pile = Pile.new(), expected = List<u8>()
  for size in sizes {
    piece = List.filled_by(size, at => u8((expected.size + at) % 251))
    pile.extend(piece)
    expected.extend(piece)
  }

  expect pile.size == expected.size and pile.gather_after("old") == concat(["old", expected])
}

test "a pile gives back what was put on it" (sizes: List<u8>) {
  check_pile(sizes.map(size => Int(size)))
}

test "pieces that just fill a page, or span several" {
  check_pile([each(255, 256, 257), 0, 1, 20_000, 7])
}
