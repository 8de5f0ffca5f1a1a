// Takes the walk through a tree that holds two listings. All of a file's entries are together in
// one bucket, so each step of the walk is a whole file, as it was and as it is.
import ./changes { Comparison }
import ./loading { Pair }
import ./sides { Side }
import ./sorting { Run }
import ./tally { Tally }
import ./totals { Stretch }
import ./walk { Visit, Walk }

// The tally is of just those entries in `from..to` that end with the side's letter.
spec fn is_sum_of(tally: Tally, side: Side, run: Run, from: Int, to: Int) -> Bool {
  tally.bytes == range_list(from, to).sum(index => tally_on(side, run, index).bytes)
    and tally.files == range_list(from, to).sum(index => tally_on(side, run, index).files)
}

spec fn tally_on(side: Side, run: Run, index: Int) -> Tally {
  if run.key_at(index).last() == side.letter { run.tally_at(index) } else { Tally {} }
}

// Sums the entries of the file that starts at the index `from`, and returns where the next starts.
inline fn compare_file(run: Run, from: Size) -> (Comparison, Size) {
  require from < run.size() and run.entry(from).key.size >= sides.label_bytes

  // It takes every entry from here on that has this path, and no other.
  spec path_and_nul = run.key_at(from)[..run.key_at(from).size - 1]
  claim from < result.1 <= run.size()
  claim every index in from..result.1 { path_and_nul.is_prefix_of(run.key_at(index)) }
  claim result.1 == run.size() or not path_and_nul.is_prefix_of(run.key_at(result.1))
  claim is_sum_of(result.0.earlier, :earlier, run, from, result.1)
  claim is_sum_of(result.0.later, :later, run, from, result.1)

  path_size = run.entry(from).key.size - sides.label_bytes
  var earlier = Tally {}, later = Tally {}, index = from
  loop {
    invariant from <= index < run.size()
    invariant every same in from..=index { path_and_nul.is_prefix_of(run.key_at(same)) }
    invariant is_sum_of(earlier, :earlier, run, from, index)
    invariant is_sum_of(later, :later, run, from, index)

    entry = run.entry(index)
    match sides.side_of(entry.key) {
      :earlier => earlier.add(entry.tally)
      :later => later.add(entry.tally)
    }

    // Only the same path can share the NUL too.
    index += 1
    if index == run.size() or run.entry(index).shared <= path_size { break }
  }

  (Comparison.of_file(earlier, later), index)
}

simd fn compare_bucket<R>(
  prefix: [u8],
  run: Run,
  take visited: R,
  visit: fn(edit R, Visit<Comparison>),
) -> Stretch<Comparison, R> {
  var inner = Walk<Comparison>.new(prefix), index: Size = 0
  while index < run.size() {
    first = run.entry(index)
    (file, next) = compare_file(run, index)
    tail = first.key[first.shared..first.key.size - sides.label_bytes]
    inner.step(prefix.size + first.shared, tail, file, folder => visit(edit visited, folder))
    visit(edit visited, inner.file(file))
    index = next
  }

  _ = inner.finish(folder => visit(edit visited, folder))
  Stretch { finished: inner, visited }
}

// Visits every file and folder that differs, in order of key but with each folder after its
// contents, and returns the comparison of everything. The rest is as for `totals.fold_folders`.
pub fn fold<S: Owned, R: Copy + Owned, E: Copy>(
  pair: Pair,
  take initial: S,
  empty: R,
  visit: concurrent fn(edit R, Visit<Comparison>),
  add: concurrent fn(edit S, take R) fails E,
) -> (S, Comparison) {
  claim if succeeds {
    result.1.earlier == pair.earlier and result.1.later == pair.later
  }

  (state, total) = totals.fold_stretches(
    pair.tree,
    initial,
    empty,
    (prefix, run) => compare_bucket(prefix, run, empty, (edit visited, entry) => {
      if entry.tally.differs() { visit(edit visited, entry) }
    }),
    (edit visited, folder) => if folder.tally.differs() { visit(edit visited, folder) },
    add,
  )

  // It's only tested that the tree keeps every file.
  if total.earlier != pair.earlier or total.later != pair.later {
    panic("the walk's totals differ from the listings'")
  }

  (state, total)
}
