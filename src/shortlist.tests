import random
import ./changes { Change }

fn check_against_one_sort(sizes: [Int], policy: Policy) {
  var list = Shortlist<Tally>.new(policy)
  for number, bytes in sizes { list.add("{number}", Tally { bytes, files: 2 }, none) }

  list.trim()

  ranked =
    List.filled_by(sizes.size, number => number).sorted_by(number => (-sizes[number], "{number}"))
  placed = min(policy.top, sizes.count(bytes => bytes >= policy.min_size))
  shown = ranked.first_items(max(placed, sizes.count(bytes => bytes > policy.threshold)))
  folded = ranked[shown.size..]
  expect list.entries.map(entry => list.name_of(entry).utf8_lossy())
    == shown.map(number => "{number}")
  expect list.remainder.entries == folded.size
  expect list.remainder.tally
    == Tally { bytes: folded.sum(number => sizes[number]), files: 2 * folded.size }
}

test "the heaviest entries are kept" (sizes: List<u8>, threshold: u8, top: u8, least: u8) {
  policy = Policy { threshold, top, min_size: each(0, least) }
  check_against_one_sort(sizes.map(size => Int(size)), policy)
}

test "folding along the way keeps the same entries as folding at the end" {
  var rng = random.new(5)
  shuffled = List.filled_by(1500, _ => rng.below(100))
  sizes = each(shuffled, shuffled.sorted(), shuffled.sorted().reversed())
  check_against_one_sort(sizes, Policy { threshold: each(0, 90, 100), top: each(0, 3, 400) })
}

// Small changes sort between the gains and the losses, and some have the turnover to be kept there.
test "places pass over small changes to reach losses, however often the list is trimmed" {
  var rng = random.new(5)
  shuffled = List.filled_by(900, _ => Change { grown: rng.below(60), freed: rng.below(100) })
  rising = shuffled.sorted_by(change => change.bytes())
  all = each(shuffled, rising, rising.reversed())
  policy = Policy { threshold: 140, top: each(3, 40), min_size: each(50, 90) }
  var list = Shortlist<Change>.new(policy)
  for number, change in all { list.add("{number}", change, none) }

  list.trim()

  ranked = List.filled_by(all.size, at => at).sorted_by(at => (-all[at].bytes(), "{at}"))
  large = ranked.filter(at => all[at].bytes().abs() >= policy.min_size)
  shown = ranked.filter(at => large.first_items(policy.top).has(at) or all[at].weight() > 140)
  expect list.entries.map(entry => list.name_of(entry).utf8_lossy()) == shown.map(at => "{at}")
  expect list.remainder.entries == all.size - shown.size
}

test "small entries aren't held, even while places are free" {
  var list = Shortlist<Tally>.new(Policy { threshold: 9999, top: 5000, min_size: 1000 })
  for bytes in 0..=1000 { list.add("name", Tally { bytes, files: 1 }, none) }
  expect list.entries.size == 1 and list.remainder.entries == 1000
}

test "a huge folder of small files keeps a short list" {
  var list = Shortlist<Tally>.new(Policy { threshold: 9999, top: 5 })
  for bytes in 0..5000 {
    list.add("name", Tally { bytes, files: 1 }, none)
    expect list.entries.size < 300 and list.names.size == 4 * list.entries.size
  }
}

test "so does one whose files all tie, in any order" {
  var list = Shortlist<Tally>.new(Policy { threshold: 9999, top: 2 })
  stride = each(1, 1999, 777)
  for number in 0..2000 {
    list.add((number * stride % 2000).zero_pad(4), Tally { bytes: 7, files: 1 }, none)
    expect list.entries.size < 300
  }

  list.trim()
  expect list.entries.map(entry => list.name_of(entry).utf8_lossy()) == ["0000", "0001"]
}

// The list has one entry, and a threshold of 10.
fn can_fold_beside(
  kept: Amount,
  top: Size,
  bytes: Amount,
  files: Amount,
  min_size: Amount = 0,
) -> Bool {
  var list = Shortlist<Tally>.new(Policy { threshold: 10, top, min_size })
  list.add("kept", Tally { bytes: kept, files: 1 }, none)
  list.trim()
  can_fold(list, Tally { bytes, files })
}

test can_fold_beside {
  50, 1, 0, 0  => true
  50, 1, 1, 0  => false
  50, 1, 20, 2 => true
  50, 1, 21, 2 => false
  4, 1, 8, 2   => true
  4, 1, 9, 2   => false
  4, 0, 20, 2  => true
  50, 2, 0, 0  => true
  50, 2, 0, 1  => false
}

test "while a place is free, only small files can go unnamed" {
  expect can_fold_beside(50, 2, 8, 2, min_size: 5)
  expect not can_fold_beside(50, 2, 9, 2, min_size: 5)
  expect can_fold_beside(50, 1, 20, 2, min_size: 5)
  expect can_fold_beside(50, 1, 20, 2, min_size: 99)
  expect not can_fold_beside(50, 1, 21, 2, min_size: 99)
}
