// Fills the burst trie from all cores at once, with no rounds to wait for. The core that takes a
// bucket over its limit splits it, and the one that takes memory over its limit spills.
import ./entries { Layout, Stats }
import ./keys
import ./lanes { Contents, Lanes, Probe, SplitAt, lane_count }
import ./notes
import ./sides
import ./spans { Hasher, margin }
import ./spill { Chain, SpillFile }
import ./tally { Amount }
import ./tree { Leaf, Tree }
import ./trie { Route, Trie }

// These change the speed but never the answer. Tests make them tiny.
pub data Limits {
  memory_bytes: Amount,
  block_bytes: Size = 512 << 10,
  bucket_bytes: Size = 1 << 20,
}

pub data Setup { layout: Layout, hasher: Hasher, limits: Limits }

pub locked port Nodes = Trie { route, admit, split, prefix_of, take_whole }

// How much memory is in use, and the lane that's to give some up next.
pub data Meter { resident: Int = 0, next_lane: Size = 0 }

// Returns the new amount.
fn Meter.add(edit self, bytes: Int) -> Int {
  @resident += bytes
  @resident
}

fn Meter.take_turn(edit self) -> Size { replace(edit @next_lane, (@next_lane + 1) % lane_count) }

pub locked port Memory = Meter { add, take_turn }

// Takes the buckets out of the lanes, once every batch has settled.
pub fn finish(layout: Layout) -> Tree {
  var by_lane = List.filled_by(lane_count, lane => Lanes.take_all(lane)), leaves = List<Leaf>()
  nodes = Nodes.take_whole()
  for bucket in nodes.buckets_in_order() {
    edit contents = by_lane[bucket % lane_count].get(bucket / lane_count) else continue
    if contents.size() == 0 { continue }
    leaves.push(Leaf { bucket, contents: replace(edit contents, Contents {}) })
  }

  Tree { layout, nodes, leaves }
}

// Paths on their way into the tree. Its lists only grow, and are reused from block to block.
pub type Batch {
  pub readonly setup: Setup,
  count: Size = 0,
  routes: List<Route> = [],
  stats: List<Stats> = [],
  pending: List<u32> = [],
  probes: List<Probe> = [],
  spare_probes: List<Probe> = [],
  overfull: List<u32> = [],  // the buckets that this core has to split
  resident: Int = 0,         // the memory that was in use at the last look
}

pub fn Batch.new(setup: Setup) -> Batch { Batch { setup, resident: Memory.add(0) } }

pub fn Batch.paths(self) -> ([Route], [Stats]) { (@routes[..@count], @stats[..@count]) }

// Replaces the batch's paths. `write` is given room for `most` of them, and returns their count.
pub inline fn Batch.fill(edit self, most: Size, write: fn(edit [Route], edit [Stats]) -> Size) {
  @routes.grow_to(most, Route {})
  @stats.grow_to(most, Stats {})
  @count = write(edit @routes[..most], edit @stats[..most])
}

fn Batch.set(edit self, paths: [(Route, Stats)]) {
  @fill(paths.size, (edit routes, edit stats) => {
    for index, path in paths { (routes[index], stats[index]) = path }
    paths.size
  })
}

// Adds the paths to their buckets. Each one's `stats` is left with size classes from its folder.
pub fn Batch.deliver(edit self, text: [u8]) {
  var refused = @try_deliver(text)
  while not refused.is_empty() {
    var again = Batch { setup: @setup, resident: @resident }
    again.set(refused)
    refused = again.try_deliver(text)
    @overfull.extend(again.overfull)
    @resident = again.resident
  }
}

// Returns the paths that were refused, because another core split their buckets once they'd been
// routed.
fn Batch.try_deliver(edit self, text: [u8]) -> List<(Route, Stats)> {
  @pending.grow_to(@count, 0)
  @probes.grow_to(@count, Probe {})
  @spare_probes.grow_to(2 * @count, Probe {})
  loop {
    strays = Nodes.route(text, edit @routes[..@count], edit @pending[..@count])
    if strays.is_empty() { break }
    Nodes.admit(text, strays)
  }

  bounds = sort_by_lane(@setup.hasher, text, edit @routes[..@count], edit @probes)
  split_at = @split_at()
  var memory_taken = 0, refused = List<u32>()
  for lane in 0..lane_count {
    if bounds[lane] == bounds[lane + 1] { continue }
    probes = @probes[bounds[lane]..bounds[lane + 1]]
    receipt = Lanes.deliver(lane, text, @routes, edit @stats, probes, edit @spare_probes, split_at)
    memory_taken += receipt.memory_taken
    @overfull.extend(receipt.overfull)
    refused.extend(receipt.refused)
  }

  @resident = Memory.add(memory_taken)
  refused.map(index => (@routes[index], @stats[index]))
}

// Hashes each route and makes a probe for it, and returns where each lane's probes start.
simd fn sort_by_lane(
  hasher: Hasher,
  text: [u8],
  edit routes: [Route],
  edit probes: [Probe],
) -> [Size; lane_count + 1] {
  var bounds: [Size; lane_count + 1] = [0; lane_count + 1]
  for route in routes { bounds[route.bucket % lane_count + 1] += 1 }
  for lane in 0..lane_count { bounds[lane + 1] += bounds[lane] }

  var next = copy bounds
  for index, edit route in routes {
    edit at = next[route.bucket % lane_count]
    route.hash = hasher.hash(text, route.rest, route.end - route.rest)
    probes[at] = Probe { index: u32(index), leaf: route.bucket / lane_count, hash: route.hash }
    at += 1
  }

  bounds
}

// A young tree splits any bucket that has this share of it, while that's still cheap. If the
// listing is shuffled, its buckets then grow evenly, and few have to be split once they're large.
const early_share = 512

fn Batch.split_at(self) -> SplitAt {
  most = @setup.limits.bucket_bytes

  // A spilled bucket has to be read back to be split, so it's given longer.
  SplitAt { in_memory: (@resident / early_share).clamp(most / 32, most), in_all: 3 * most }
}

// Splits the buckets that deliveries have filled, and spills what doesn't fit in memory.
pub fn Batch.settle(edit self) {
  while @overfull.pop() is some(bucket) { @split(bucket) }

  // Notes go first, since a spilled bucket soon has new entries for the same folders.
  @resident = Memory.add(0)
  while @resident > @setup.limits.memory_bytes {
    freed = notes.spill_one() else spill_bucket() else break
    @resident = Memory.add(-freed)
  }
}

// Moves the largest bucket of the next lane that has one to the disk, and returns the memory it
// took.
fn spill_bucket() -> Size? {
  first = Memory.take_turn()
  for turn in first..first + lane_count {
    (bucket, contents) = Lanes.take_largest(turn % lane_count) else continue
    var packed = List<u8>()
    contents.bucket.gather_into(edit packed)
    Lanes.reopen(bucket, SpillFile.append(contents.spilled, packed), 0)
    return contents.bucket.footprint
  }

  none
}

const most_samples = 128

// Chooses new buckets by a sample of the old one's entries, and then delivers those all over again.
fn Batch.split(edit self, bucket: u32) {
  // Whatever is taken out of the bucket is delivered again, with that bucket's prefix.
  claim if succeeds { Batch.redeliver.calls.size == 1 + Lanes.retire.calls.size }
  claim if succeeds {
    after Batch.unpack returned taken { Batch.redeliver(packed: taken) called }
  }

  claim before Batch.redeliver(_, restored, _) {
    any Nodes.prefix_of(asked) returned found { asked == bucket and found == restored }
  }

  contents = Lanes.take_contents(bucket)
  limit = if contents.spilled.size > 0 { @split_at().in_all } else { @split_at().in_memory }
  packed = @unpack(contents)
  samples = sample_keys(@setup.layout, packed)
  prefix = Nodes.prefix_of(bucket)
  if samples[0] == samples[samples.size - 1] {
    Lanes.reopen(bucket, Chain.new(), 2 * (packed.size - margin))
  } else {
    pieces = (2 * packed.size / max(limit, 1)).clamp(2, 16)
    Nodes.split(bucket, samples, samples.size / pieces)
    @redeliver(prefix, @unpack(Lanes.retire(bucket)))
  }

  @redeliver(prefix, packed)
}

fn Batch.unpack(self, take contents: Contents) -> List<u8> {
  _ = Memory.add(-contents.bucket.footprint)
  tree.gather(contents)
}

fn sample_keys(layout: Layout, packed: [u8]) -> List<List<u8>> {
  var paths = List<[u8]>()
  layout.for_each(packed, entry => paths.push(packed[entry.start..entry.end]))
  count = min(paths.size, most_samples)
  samples = List.filled_by(count, at => paths[at * paths.size / count])

  // A split that never sees a label can't part one file's entries in two listings.
  samples
    .map(path => keys.encode(if layout.is_bare() { path } else { sides.without_label(path) }))
    .sorted()
}

// Puts the prefix back on each entry's path, and delivers them a block at a time.
fn Batch.redeliver(edit self, prefix: [u8], packed: [u8]) {
  var at: Size = 0, text = List<u8>(), paths = List<(Route, Stats)>()
  while at < packed.size - margin {
    // No path is left undelivered at the end.
    invariant at < packed.size - margin or paths.is_empty()

    at = restore_entry(@setup.layout, prefix, packed, at, edit text, edit paths)
    if text.size >= @setup.limits.block_bytes / 2 or at >= packed.size - margin {
      text.grow_by(margin, 0)
      @set(paths)
      @deliver(text)
      text.clear()
      paths.clear()
    }
  }
}

// Adds the entry at `at` to `paths`, and its whole path to `text`. Returns where the next one is.
inline fn restore_entry(
  layout: Layout,
  prefix: [u8],
  packed: [u8],
  at: Size,
  edit text: List<u8>,
  edit paths: List<(Route, Stats)>,
) -> Size {
  claim text == old text + prefix + layout.path_at(packed, at)
  claim paths
    == old paths + [(Route { start: old text.size, end: text.size }, layout.stats_at(packed, at))]
  claim result == layout.read_at(packed, at).end

  entry = layout.read_at(packed, at)
  start = text.size
  text.extend(prefix)
  text.extend(packed[entry.start..entry.end])
  paths.push((Route { start, end: text.size }, layout.stats_at(packed, at)))
  entry.end
}
