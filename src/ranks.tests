test "a larger size never has a lower rank" {
  sizes = List
    .filled_by(63, bits => (1 << bits) - 1)
    .flat_map(low => List.filled_by(17, step => low + (low + 1) / 16 * step))
  expect (sizes + List.filled_by(300, size => size)).sorted().map(size => rank_of(size)).is_sorted()
  expect rank_of((15 << 30) - 1) == 254 and rank_of(Int.max_value()) == 255
}

test "the word holds the highest ranks in order" (all: List<u8>) {
  var ranks: Ranks = 0
  for rank in all { ranks = insert(ranks, rank) }

  highest = all.sorted().reversed()
  for top in 1..=8 {
    expect rank_of(cutoff(ranks, top)) == (highest.get(top - 1) else 0)
  }

  expect cutoff(ranks, 9) == 0
}

test "any two ranks are put in order" {
  for a in 0..256 {
    for b in 0..256 { expect insert(u64(a), u8(b)) == max(a, b) + 256 * min(a, b) }
  }
}

test "a cutoff is the least size of its rank" {
  for rank in 1..256 {
    least = cutoff(u64(rank), 1)
    expect rank_of(least) == rank and rank_of(least - 1) == rank - 1
  }
}
