// Takes the walk through the whole tree. A folder whose key is longer than a bucket's prefix lies
// wholly in that bucket, so the core that sorts a bucket also walks that stretch, while it's in the
// cache. The stretches are then joined in order, by a walk of the folders above them.
import ./sorting { Run }
import ./tally { Sum, Tally }
import ./tree { Tree }
import ./walk { Visit, Walk }

pub data Stretch<T: Sum, R> { finished: Walk<T>, visited: R }

// The walk has counted just the run's first entries, each with the bucket's prefix put back.
spec fn was_given(inner: Walk<Tally>, prefix: [u8], run: Run, count: Int) -> Bool {
  inner.given.size == count and every index, item in inner.given {
    item.key == prefix + run.key_at(index) and item.tally == run.tally_at(index)
  }
}

simd fn walk_bucket<R>(
  prefix: [u8],
  run: Run,
  take visited: R,
  visit: fn(edit R, Visit<Tally>),
) -> Stretch<Tally, R> {
  claim was_given(result.finished, prefix, run, run.size())

  var inner = Walk<Tally>.new(prefix)
  spec var index = 0
  run.for_each((key, shared, files) => {
    invariant was_given(inner, prefix, run, index)
    invariant inner.key == prefix + if index == 0 { [] } else { run.key_at(index - 1) }

    spec index += 1
    inner.step(prefix.size + shared, key[shared..], files, folder => visit(edit visited, folder))
  })

  _ = inner.finish(folder => visit(edit visited, folder))
  Stretch { finished: inner, visited }
}

// Visits every folder, each after its subfolders, and returns the total of everything. Each stretch
// is visited into its own copy of `empty`, and those are passed to `add` in order.
pub fn fold_folders<S: Owned, R: Copy + Owned, E: Copy>(
  folders: Tree,
  take initial: S,
  empty: R,
  visit: concurrent fn(edit R, Visit<Tally>),
  add: concurrent fn(edit S, take R) fails E,
) -> (S, Tally) {
  fold_stretches(
    folders,
    initial,
    empty,
    (prefix, run) => walk_bucket(
      prefix,
      run,
      empty,
      (edit visited, folder) => visit(edit visited, folder),
    ),
    visit,
    add,
  )
}

// Joins the buckets' stretches. `visit` is given the folders that end between them.
pub fn fold_stretches<T: Sum, S: Owned, R: Copy + Owned, E: Copy>(
  folders: Tree,
  take initial: S,
  empty: R,
  walk_stretch: concurrent fn([u8], Run) -> Stretch<T, R>,
  visit: concurrent fn(edit R, Visit<T>),
  add: concurrent fn(edit S, take R) fails E,
) -> (S, T) {
  var (state, outer) = folders.fold_sorted(
    (initial, Walk<T>.new([])),
    walk_stretch,
    (edit so_far, take stretch) => {
      var ended = copy empty
      so_far.1.join(stretch.finished, folder => visit(edit ended, folder))
      add(edit so_far.0, ended)
      add(edit so_far.0, stretch.visited)
    },
  )

  var last = copy empty
  total = outer.finish(folder => visit(edit last, folder))
  add(edit state, last)
  (state, total)
}
