import sim
import system { FakeDisk }
import tasks
import ./filling { Limits }
import ./keys
import ./pairs { Fate, Listings, Plain, listings_of, long_listings }
import ./samples { File, Sample }
import ./spill { Spill, SpillFile }

with Fs, Disk, FileInfo, FileControl = FakeDisk.new(), SpillFile = Spill.new(".")

fn as_plain(entry: Visit<Comparison>) -> Plain {
  (earlier, later) = (entry.tally.earlier, entry.tally.later)
  Plain {
    path: keys.decode(entry.key).utf8_lossy(),
    is_folder: entry.is_folder(),
    bytes: (earlier.bytes, later.bytes),
    files: (earlier.files, later.files),
    grown: entry.tally.grown,
    freed: entry.tally.freed,
    differs: true,
  }
}

fn visited_in(pair: Pair) -> List<Plain> {
  fold(
    pair,
    List<Plain>(),
    List<Plain>(),
    (edit stretch, entry) => stretch.push(as_plain(entry)),
    (edit all, take stretch) => all.append(stretch),
  ).0
}

fn check(listings: Listings, limits: Limits) {
  expect visited_in(listings.load(limits)) == listings.plain_differences()
}

test "the limits never change what differs" (
  drawn: List<(Sample, Fate)>,
  block: u8,
  bucket: u8,
  memory: u8,
) {
  check(listings_of(drawn), Limits {
    memory_bytes: Int(memory) * 20,
    block_bytes: Int(block) + 1,
    bucket_bytes: bucket,
  })
}

test "long listings differ just as the model says" {
  check(long_listings(1, 300), Limits {
    memory_bytes: each(0, 2000, 1 << 30),
    block_bytes: 300,
    bucket_bytes: each(1, 400),
  })
}

test "copies of a path are summed as they outgrow their entries, beside paths that go on from it" {
  paths = ["a/b", "a/b", "a/b", "a/b/", "a/b/e", "a/be", "a/b\u{1}", "a/", "a"]
  files = List.filled_by(200, at => File { path: paths[at % paths.size], size: at << 33 })
  check(
    Listings { earlier: files[..150], later: files[40..] },
    Limits { memory_bytes: each(0, 1 << 30), block_bytes: 100, bucket_bytes: each(1, 60, 1000) },
  )
}

test "cores that fill, split and spill at the same time part no file from its earlier self" {
  limits = Limits { memory_bytes: 2000, block_bytes: 60, bucket_bytes: 50 }
  simulate(only: [], () => check(long_listings(9, 12), limits))
}

test "a comparison doesn't end well if the tree has lost a file of either listing" {
  sim.allow_panics(1)
  files: List<File> = [File { path: "a/x", size: 0 }, File { path: "b/y", size: 5 }]
  listings = each(Listings { earlier: files }, Listings { later: files })
  expect tasks.isolated(() => {
    with SpillFile = Spill.new(".") {
      var pair = listings.load(Limits { memory_bytes: 1 << 20, bucket_bytes: 1 })
      pair.tree.leaves.remove_range(0, 1)
      visited_in(pair)
    }
  }) fails tasks.StopReport { .. }
}
