import ./spans { margin }
import ./tally { Tally }

fn new_lane() -> Lane { Lane.new(Layout.tallied(), Hasher.new(3)) }

fn Lane.send(edit self, bucket: u32, path: Str) -> Receipt {
  text = concat([path, [u8(0); margin]])
  var stats = [Stats { tally: Tally { bytes: 1, files: 1 } }], scratch = [Probe {}; 2]
  probes = [Probe { leaf: bucket / lane_count, hash: @hasher.hash(text, 0, path.size) }]
  routes = [Route { end: path.size, bucket }]
  @deliver(0, text, routes, edit stats, probes, edit scratch, SplitAt { in_memory: 25, in_all: 50 })
}

test "only one caller is told to split a bucket, and nothing is lost meanwhile" {
  var lane = new_lane()
  expect ["a/", "b/", "a/", "c/", "d/"].map(path => lane.send(32, path).overfull.size)
    == [0, 0, 0, 1, 0]
  expect lane.take_contents(32).size() == 4 * 10
  expect lane.send(32, "e/").refused.is_empty() and lane.take_largest(0) is none
  expect lane.retire(32).size() == 10
  expect lane.send(32, "e/").refused == [0]
}

test "a bucket that couldn't be split is left to grow for a while" {
  var lane = new_lane()
  _ = lane.send(0, "a/")
  lane.reopen(0, Chain.new(), 35)
  expect ["b/", "c/", "d/"].map(path => lane.send(0, path).overfull.size) == [0, 0, 1]
}

test "the largest bucket is spilled first" {
  var lane = new_lane()
  taken = lane.send(0, "a").memory_taken + lane.send(32, "b".repeat(999)).memory_taken
  lane.reopen(32, Chain.new(), 0)
  some((32, large)) = lane.take_largest(0) else panic("the large one comes first")
  some((0, small)) = lane.take_largest(0) else panic("the small one is left")
  expect lane.take_largest(0) is none and large.bucket.footprint + small.bucket.footprint == taken
}

test "folders whose hashes have the same tag stay apart" {
  var lane = new_lane(), packed = List<u8>(), found = List<(Text, Int)>()
  folders = List
    .filled_by(40_000, number => "{number}/")
    .filter(path => lane.hasher.hash(concat([path, [u8(0); margin]]), 0, path.size) % 2048 == 7)
  expect folders.size > 13
  for path in folders + folders + folders { _ = lane.send(0, path) }
  lane.take_contents(0).bucket.gather_into(edit packed)
  packed.grow_by(margin, 0)
  lane.layout.for_each(packed, entry => {
    files = lane.layout.stats_at(packed, entry.at).tally.files
    found.push((packed[entry.start..entry.end].utf8_lossy(), files))
  })

  expect found == folders.map(path => (path, 3))
}
