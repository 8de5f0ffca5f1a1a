// The buckets are dealt out to lanes, each with its own lock, so that all cores can fill them at
// once. A core sorts a block's paths by lane, and then locks each lane once.
import ./bucket { Bucket }
import ./entries { Layout, Stats }
import ./spans { Hasher }
import ./spill { Chain }
import ./trie { Route }

pub const lane_count = 32

// A bucket's older entries may be on disk.
pub data Contents { bucket: Bucket = Bucket.new(), spilled: Chain = Chain.new() }

pub inline fn Contents.size(self) -> Size { @spilled.size + @bucket.size }

// A busy bucket still takes entries, but one core is spilling or splitting it, so no other may.
type State = open | busy | retired

// A bucket that couldn't be split isn't tried again until it's larger than its `patience`.
type Leaf { contents: Contents = Contents {}, state: State = :open, patience: Size = 0 }

pub type Lane { layout: Layout, hasher: Hasher, leaves: List<Leaf> = [] }

pub fn Lane.new(layout: Layout, hasher: Hasher) -> Lane { Lane { layout, hasher } }

// Each operation's first argument is a lane's number or a bucket's, and picks the lane.
pub locked port Lanes = Lane { deliver, take_largest, take_contents, reopen, retire, take_all }

// One path for a lane. `index` is its place among the block's routes and stats.
pub data Probe { index: u32 = 0, leaf: u32 = 0, hash: u32 = 0, slot: u32 = 0 }

// A bucket is split when it has more than `in_memory` bytes of entries in memory, or `in_all` in
// all.
pub data SplitAt { in_memory: Size, in_all: Size }

// The caller has to split the overfull buckets, and to route the refused paths again.
pub data Receipt { memory_taken: Size = 0, overfull: List<u32> = [], refused: List<u32> = [] }

// Adds each path to its bucket. `scratch` is at least twice as long as `probes`.
simd fn Lane.deliver(
  edit self,
  _lane: Int,
  text: [u8],
  routes: [Route],
  edit stats: [Stats],
  probes: [Probe],
  edit scratch: [Probe],
  split_at: SplitAt,
) -> Receipt {
  var last_leaf: u32 = 0
  for probe in probes { last_leaf = max(last_leaf, probe.leaf) }
  while @leaves.size <= last_leaf { @leaves.push(Leaf {}) }

  if @layout.is_bare() { return @add_each(text, routes, edit stats, probes, split_at) }
  half = probes.size
  count = @merge_known(text, routes, edit stats, probes, edit scratch[half..], edit scratch[..half])
  @add_each(text, routes, edit stats, scratch[..count], split_at)
}

// Calls `fetch` for each probe some time before `use`. A prefetch holds up the processor while its
// address is translated, so they're made in bursts, in which those waits overlap.
inline fn each_fetched(
  probes: [Probe],
  edit leaves: [Leaf],
  fetch: fn(Bucket, Probe),
  use: fn(edit Leaf, Probe),
) {
  for start in -burst..probes.size by burst {
    next = min(start + burst, probes.size)
    for probe in probes[next..].first_items(burst) {
      fetch(leaves[probe.leaf].contents.bucket, probe)
    }

    for probe in probes[max(start, 0)..next] { use(edit leaves[probe.leaf], probe) }
  }
}

const burst = 32

// The quick way for a folder that has an entry already, as most have. Puts the other probes in
// `misses`, and returns their count.
inline fn Lane.merge_known(
  edit self,
  text: [u8],
  routes: [Route],
  edit stats: [Stats],
  probes: [Probe],
  edit hits: [Probe],
  edit misses: [Probe],
) -> Size {
  proved require not @layout.is_bare()

  layout = @layout
  var hit_count: Size = 0, miss_count: Size = 0
  each_fetched(
    probes,
    edit @leaves,
    (bucket, probe) => bucket.prefetch_group(probe.hash),
    (edit leaf, probe) => {
      (is_hit, slot) = leaf.contents.bucket.guess(probe.hash)
      hits[hit_count] = Probe { ..probe, slot }
      misses[miss_count] = probe
      hit_count += Int(is_hit)
      miss_count += Int(not is_hit)
    },
  )

  each_fetched(
    hits[..hit_count],
    edit @leaves,
    (bucket, probe) => {
      route = routes[probe.index]
      bucket.prefetch_entry(probe.slot, layout.header_bytes + max(route.end - route.rest, 64))
      text.prefetch(route.rest)
      text.prefetch(route.rest + 63)
    },
    (edit leaf, probe) => {
      route = routes[probe.index]
      edit bucket = leaf.contents.bucket
      (from, length) = (route.rest, route.end - route.rest)
      if bucket.merge(layout, probe.slot, text, from, length, edit stats[probe.index]) != :merged {
        misses[miss_count] = probe
        miss_count += 1
      }
    },
  )

  miss_count
}

inline fn Lane.add_each(
  edit self,
  text: [u8],
  routes: [Route],
  edit stats: [Stats],
  probes: [Probe],
  split_at: SplitAt,
) -> Receipt {
  var receipt = Receipt {}
  each_fetched(
    probes,
    edit @leaves,
    (bucket, _) => bucket.prefetch_end(),
    (edit leaf, probe) => {
      if leaf.state is :retired { return receipt.refused.push(probe.index) }

      route = routes[probe.index]
      edit bucket = leaf.contents.bucket
      (length, footprint) = (route.end - route.rest, bucket.footprint)
      if @layout.is_bare() {
        _ = bucket.append(@layout, text, route.rest, length, Stats {})
      } else {
        bucket.add(@layout, @hasher, probe.hash, text, route.rest, length, edit stats[probe.index])
      }

      receipt.memory_taken += bucket.footprint - footprint
      if leaf.is_overfull(split_at) and leaf.state is :open {
        leaf.state = :busy
        receipt.overfull.push(route.bucket)
      }
    },
  )

  receipt
}

inline fn Leaf.is_overfull(self, split_at: SplitAt) -> Bool {
  (@contents.bucket.size > split_at.in_memory or @contents.size() > split_at.in_all)
    and @contents.size() > @patience
}

// Empties the open bucket that takes the most memory, and makes it busy.
fn Lane.take_largest(edit self, lane: Int) -> (u32, Contents)? {
  at = try @leaves.find_max_by(leaf => leaf.spillable_bytes())
  if @leaves[at].spillable_bytes() == 0 { return none }
  @leaves[at].state = :busy
  bucket = at * lane_count + lane
  (u32(bucket), @take_contents(bucket))
}

fn Leaf.spillable_bytes(self) -> Size {
  if @state is :open { @contents.bucket.footprint } else { 0 }
}

// Empties a bucket that the caller has made busy.
fn Lane.take_contents(edit self, bucket: Int) -> Contents {
  replace(edit @leaves[bucket / lane_count].contents, Contents {})
}

fn Lane.reopen(edit self, bucket: Int, spilled: Chain, patience: Size) {
  edit leaf = @leaves[bucket / lane_count]
  leaf.state = :open
  leaf.contents.spilled = spilled
  leaf.patience = max(leaf.patience, patience)
}

// Closes a bucket that the trie no longer leads to, and returns what has arrived since it was
// emptied.
fn Lane.retire(edit self, bucket: Int) -> Contents {
  @leaves[bucket / lane_count].state = :retired
  @take_contents(bucket)
}

fn Lane.take_all(edit self, _lane: Int) -> List<Contents> {
  var all = List<Contents>()
  for leaf in @leaves.take() { all.push(leaf.contents) }
  all
}
