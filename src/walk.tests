import ./samples { File, Sample, files_of, in_path_order, many_files }

data Seen { kind: Kind, path: Text, parent: Text, depth: Int, tally: Tally }

fn seen_as(item: Item) -> Seen {
  path = keys.decode(item.key).utf8_lossy()
  Seen {
    kind: item.kind,
    parent: path[..item.name_start],
    path,
    depth: item.depth,
    tally: item.tally,
  }
}

fn check_walk(files: [File]) {
  var walk = Walk.new(), seen = List<Seen>(), previous = List<u8>()
  for file in in_path_order(files) {
    key = keys.encode(file.path)
    shared = key.common_prefix(previous).size
    walk.step(shared, key[shared..], file.size, item => seen.push(seen_as(item)))
    previous = key
  }

  total = walk.finish(item => seen.push(seen_as(item)))
  expect total == Tally { bytes: files.sum(file => file.size), files: files.size }

  for at, item in seen {
    expect item.depth == item.parent.count("/")
    parents = seen.count(other => other.kind is :folder and other.path == item.parent)
    expect parents == min(item.depth, 1)
    if item.kind is :file { continue }

    // The total is that of all the files below, and also that of the files plus the subfolders.
    below = files.filter(file => file.path.starts_with(item.path))
    expect item.tally == Tally { bytes: below.sum(file => file.size), files: below.size }
    children = seen.filter(other => other.parent == item.path)
    expect item.tally.bytes == children.sum(child => child.tally.bytes)

    // Its descendants all come just before it.
    family = seen.count(other => other.path.starts_with(item.path))
    expect seen[at + 1 - family..at].all(other => other.path.starts_with(item.path))
  }
}

test "each folder comes once, straight after its descendants, with their total" (
  samples: List<Sample>,
) {
  check_walk(files_of(samples))
}

test "a longer walk" { check_walk(many_files(4, 200)) }
