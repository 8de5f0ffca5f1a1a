import sim
import tasks
import ./samples { File, Sample, files_of, in_path_order, many_files }
import ./tally { Tally }

data Seen { path: Text, parent: Text, depth: Int, tally: Tally }

fn seen_as(folder: Visit<Tally>) -> Seen {
  path = keys.decode(folder.key).utf8_lossy()
  Seen { parent: path[..folder.name_start], path, depth: folder.depth, tally: folder.tally }
}

fn check_walk(files: [File]) {
  var walk = Walk<Tally>.new([]), seen = List<Seen>(), previous = List<u8>()
  for file in in_path_order(files) {
    key = keys.encode(file.path)
    shared = key.common_prefix(previous).size
    tally = Tally { bytes: file.size, files: 1 }
    walk.step(shared, key[shared..], tally, folder => seen.push(seen_as(folder)))
    previous = key
  }

  total = walk.finish(folder => seen.push(seen_as(folder)))
  expect total == Tally { bytes: files.sum(file => file.size), files: files.size }

  for parent in files.map(file => file.folder()) + seen.map(item => item.parent) {
    expect seen.count(other => other.path == parent) == min(parent.size, 1)
  }

  for at, item in seen {
    expect item.depth == item.parent.count("/")

    // The total is that of all the files below, and also that of the files plus the subfolders.
    below = files.filter(file => file.path.starts_with(item.path))
    expect item.tally == Tally { bytes: below.sum(file => file.size), files: below.size }
    own_files = below.filter(file => file.folder() == item.path)
    children = seen.filter(other => other.parent == item.path)
    expect item.tally.bytes
      == own_files.sum(file => file.size) + children.sum(child => child.tally.bytes)

    // Its descendants all come just before it.
    family = seen.count(other => other.path.starts_with(item.path))
    expect seen[at + 1 - family..at].all(other => other.path.starts_with(item.path))
  }
}

test "each folder comes once, straight after its descendants, with their total" (
  samples: List<Sample>,
) {
  check_walk(files_of(samples))
}

test "a longer walk gives each folder once, with its total" { check_walk(many_files(4, 200)) }

// Each stretch is a prefix and the rest of one path, with one byte in it.
fn join_all(stretches: [(Str, Str)]) -> List<Text> {
  var outer = Walk<Tally>.new([]), seen = List<Seen>()
  for (prefix, rest) in stretches {
    var inner = Walk<Tally>.new(keys.encode(prefix)), inside = List<Seen>()
    inner.step(prefix.size, keys.encode(rest), Tally { bytes: 1, files: 1 }, _ => {})
    _ = inner.finish(folder => inside.push(seen_as(folder)))
    outer.join(inner, folder => seen.push(seen_as(folder)))
    seen.append(inside)
  }

  _ = outer.finish(folder => seen.push(seen_as(folder)))
  seen.map(item => "{item.path}={item.tally.bytes}")
}

test "a folder may span stretches, whose prefixes needn't be in order" {
  expect join_all([("a/", "b/"), ("a/m/", "x/"), ("a/", "z/"), ("a", "-/")])
    == ["a/b/=1", "a/m/x/=1", "a/m/=1", "a/z/=1", "a/=3", "a-/=1"]
}

test "stretches that would visit a folder twice stop the run" {
  sim.allow_panics(3)
  expect tasks.isolated(() => join_all([
    ("a/", ""),
    ("b/", ""),
    ("a/", ""),
  ])) fails tasks.StopReport { .. }
  expect tasks.isolated(() => join_all([("", "a/b/"), ("a/", "c/")])) fails tasks.StopReport { .. }
  expect tasks.isolated(() => join_all([("a/", "b/"), ("", "a/c/")])) fails tasks.StopReport { .. }
}
