// The burst trie. Its leaves are buckets of unsorted records, and a bucket that outgrows the cache
// is replaced by a node and smaller buckets. A record holds only what's left of its key after the
// nodes above it, so a shared beginning is stored once.
import cores
import parallel
import ./keys
import ./pile { Pile }
import ./records
import ./sorting { Prefix, Run }
import ./spill { Chain, Spill }
import ./tally { Amount }

type Link = empty | node(u32) | bucket(u32)

// The place of one Link.
data Slot { node: u32, byte: u8 }

// Every key below a node goes on with its stem, and then the next byte picks a link.
type Node {
  stem: List<u8>,
  links: [Link; 256] = [Link.empty; 256],
  // Copies of one key can't be split, so full buckets of the key that ends here are set aside.
  repeats: List<u32> = [],
}

// A bucket's older records may be on disk, and the rest are in its pile.
type Bucket { slot: Slot, spilled: Chain = Chain.new(), pile: Pile }

inline fn Bucket.size(self) -> Int { @spilled.size + @pile.size }

// Returns whether this is the record that takes the bucket over the limit.
inline fn Bucket.add(edit self, record: [u8], limit: Size) -> Bool {
  size_before = @size()
  @pile.extend(record)
  size_before <= limit < @size()
}

pub type Tree {
  bucket_limit: Size,
  memory_limit: Amount,
  resident: Size = 0,  // the size of all the piles
  spill: Spill,
  nodes: List<Node>,
  buckets: List<Bucket> = [],
  overfull: List<u32> = [],  // each bucket that's over the limit, once
}

// The root's stem is empty, so every key gets past it.
const root: u32 = 0

pub fn Tree.new(bucket_limit: Size, memory_limit: Amount, take spill_folder: Path) -> Tree {
  Tree { bucket_limit, memory_limit, spill: Spill.new(spill_folder), nodes: [Node { stem: [] }] }
}

inline fn Tree.link(self, slot: Slot) -> edit Link { @nodes[slot.node].links[slot.byte] }

fn Tree.records_in(self, id: u32) -> List<u8> {
  @buckets[id].pile.gather_after(@spill.read(@buckets[id].spilled))
}

// Returns the byte that picks a link, and what's left of the key after it.
inline fn branch(key: [u8]) -> (u8, [u8]) {
  if key.is_empty() { (keys.end, key) } else { (key[0], key[1..]) }
}

// Follows a key to a bucket, an empty link, or a node whose stem it doesn't match. Returns that
// link's slot, and what's left of the key.
inline fn Tree.descend(self, key: [u8]) -> (Slot, [u8]) {
  from key

  var node = root, remaining = key
  loop {
    (byte, rest) = branch(remaining)
    slot = Slot { node, byte }
    :node(child) = @link(slot) else return (slot, rest)
    remaining = rest.strip_prefix(@nodes[child].stem) else return (slot, rest)
    node = child
  }
}

fn Tree.insert(edit self, key: [u8], size: Amount) {
  loop {
    (slot, rest) = @descend(key)
    match @link(slot) {
      :empty => @hang_bucket(u32(@buckets.size), slot, Pile.new())
      :node(child) => @fork(slot, child, rest)
      :bucket(id) => {
        var record = List<u8>()
        records.put(edit record, rest, size)
        if @buckets[id].add(record, @bucket_limit) { @overfull.push(id) }
        @resident += record.size
        return
      }
    }
  }
}

fn Tree.hang_node(edit self, slot: Slot, take stem: List<u8>) -> u32 {
  id = u32(@nodes.size)
  @nodes.push(Node { stem })
  @link(slot) = :node(id)
  id
}

// The id is either the next new one, or that of a bucket which has been split.
fn Tree.hang_bucket(edit self, id: u32, slot: Slot, take contents: Pile) {
  if contents.size > @bucket_limit { @overfull.push(id) }
  @resident += contents.size
  bucket = Bucket { slot, pile: contents }
  if id == @buckets.size { @buckets.push(bucket) } else { @buckets[id] = bucket }
  @link(slot) = :bucket(id)
}

// Puts a new node above `lower`, at the point where `key` leaves its stem.
fn Tree.fork(edit self, slot: Slot, lower: u32, key: [u8]) {
  stem = @nodes[lower].stem.take()
  shared = stem.common_prefix(key).size
  upper = @hang_node(slot, copy stem[..shared])
  @link(Slot { node: upper, byte: stem[shared] }) = :node(lower)
  @nodes[lower].stem = copy stem[shared + 1..]
}

// A bucket's records, without the stem that they all share, in a part for each next byte.
type Split { stem: List<u8>, parts: List<Pile> }

fn split(packed: [u8]) -> Split {
  first = records.read_at(packed, 0)
  var stem = packed[first.start..first.end]
  records.for_each(packed, record => stem = stem.common_prefix(packed[record.start..record.end]))

  var parts = List.filled(256, Pile.new()), shortened = List<u8>()
  records.for_each(packed, record => {
    (byte, rest) = branch(packed[record.start + stem.size..record.end])
    shortened.clear()
    records.put(edit shortened, rest, record.size)
    parts[byte].extend(shortened)
  })

  Split { stem, parts }
}

// Replaces a bucket with a node that holds its parts.
fn Tree.graft(edit self, id: u32, take pieces: Split) {
  Split { stem, parts } = take pieces
  node = @hang_node(@buckets[id].slot, stem)
  @resident -= @buckets[id].pile.size
  var next_id = id
  for byte, contents in take parts {
    if contents.size == 0 { continue }
    @hang_bucket(next_id, Slot { node, byte: u8(byte) }, contents)
    next_id = u32(@buckets.size)
  }
}

// A bucket is in memory twice while it's split, so only this many are split at a time.
const splits_at_once = 16

// Splits buckets until none is over the limit, and spills what doesn't fit in memory.
fn Tree.settle(edit self) {
  while not @overfull.is_empty() {
    var bursting = List<u32>()
    while bursting.size < splits_at_once and @overfull.pop() is some(id) {
      slot = @buckets[id].slot
      if slot.byte == keys.end {
        @nodes[slot.node].repeats.push(id)
        @link(slot) = :empty
      } else {
        bursting.push(id)
      }
    }

    splits = cores.map(bursting, id => split(@records_in(id)))
    for index, pieces in take splits { @graft(bursting[index], pieces) }
    @spill_if_needed()
  }

  @spill_if_needed()
}

// Moves the largest piles to disk. It frees a quarter of the limit, so that it's seldom needed.
fn Tree.spill_if_needed(edit self) {
  if @resident <= @memory_limit { return }

  var largest_first = List.filled_by(@buckets.size, id => id)
  largest_first.sort_by_int(id => -@buckets[id].pile.size)
  for id in largest_first {
    if @resident <= @memory_limit - @memory_limit / 4 { break }
    contents = replace(edit @buckets[id].pile, Pile.new())
    @buckets[id].spilled = @spill.append(@buckets[id].spilled, contents.gather_after([]))
    @resident -= contents.size
  }

  @spill.flush()
}

// Files go into the tree in two stages, so that all cores can work without locks. First each core
// reads the tree, and routes its own files into a Batch. Then each core takes a range of buckets,
// and fills them from that range's lane in every Batch.
const lane_count = 16

type Lane { buckets: List<u32> = [], packed: List<u8> = [] }

// The strays are the files that have no bucket yet, with their whole keys.
pub type Batch { lanes: List<Lane>, strays: List<u8> = [] }

pub fn Batch.new() -> Batch { Batch { lanes: List.filled(lane_count, Lane {}) } }

inline fn Tree.buckets_per_lane(self) -> Size { @buckets.size / lane_count + 1 }

pub inline fn Tree.route(self, edit batch: Batch, key: [u8], size: Amount) {
  (slot, rest) = @descend(key)
  :bucket(id) = @link(slot) else return records.put(edit batch.strays, key, size)
  edit lane = batch.lanes[id / @buckets_per_lane()]
  lane.buckets.push(id)
  records.put(edit lane.packed, rest, size)
}

// The batches must have been routed since the last delivery, which may have moved their buckets.
pub fn Tree.deliver(edit self, batches: [Batch]) {
  width = @buckets_per_lane()
  limit = @bucket_limit
  bounds = List.filled_by(lane_count + 1, lane => min(lane * width, @buckets.size))
  overfull = parallel.map_parts(edit @buckets, bounds, (lane, edit buckets) => {
    var filled = List<u32>()
    for batch in batches {
      batch.lanes[lane].unload(edit buckets, bounds[lane], limit, edit filled)
    }

    filled
  })

  @overfull.append(overfull.flatten())
  for batch in batches {
    @resident += batch.lanes.sum(lane => lane.packed.size)
    records.for_each(
      batch.strays,
      stray => @insert(batch.strays[stray.start..stray.end], stray.size),
    )
  }

  @settle()
}

// Appends each record to its bucket, and notes the buckets that this takes over the limit.
fn Lane.unload(self, edit buckets: [Bucket], first_id: Int, limit: Size, edit overfull: List<u32>) {
  var at: Size = 0
  for index, id in @buckets {
    // Neighbors go to unrelated buckets, so each bucket and then its page is fetched ahead of time.
    if @buckets.get(index + 16) is some(later) { buckets.prefetch(later - first_id) }
    if @buckets.get(index + 8) is some(soon) { buckets[soon - first_id].pile.prefetch() }

    end = records.read_at(@packed, at).end
    if buckets[id - first_id].add(@packed[at..end], limit) { overfull.push(id) }
    at = end
  }
}

type Leaf { bucket: u32, prefix: Prefix }

// A link that's still to be visited. The keys below it have `byte` at offset `depth`.
data Pending { link: Link, depth: Size, byte: u8 }

// The buckets, in order of key.
fn Tree.leaves(self) -> List<Leaf> {
  var leaves = List<Leaf>(), prefix = Prefix { shared: 0, tail: [] }
  var stack: List<Pending> = [Pending { link: :node(root), depth: 0, byte: keys.end }]
  while stack.pop() is some(next) {
    // The first link after a leaf is where the two leaves' keys part.
    prefix.shared = min(prefix.shared, next.depth)
    if next.byte != keys.end { prefix.tail.push(next.byte) }
    match next.link {
      :empty => panic("empty links aren't pushed")
      :bucket(bucket) => {
        depth = prefix.shared + prefix.tail.size
        leaves.push(Leaf {
          bucket,
          prefix: replace(edit prefix, Prefix { shared: depth, tail: [] }),
        })
      }
      :node(id) => {
        node = @nodes[id]
        prefix.tail.extend(node.stem)
        depth = prefix.shared + prefix.tail.size
        for byte, link in reverse node.links {
          if link is not :empty { stack.push(Pending { link, depth, byte: u8(byte) }) }
        }

        for bucket in reverse node.repeats {
          stack.push(Pending { link: :bucket(bucket), depth, byte: keys.end })
        }
      }
    }
  }

  leaves
}

fn Tree.sorted_run(self, leaf: Leaf) -> Run { sorting.sort(leaf.prefix, @records_in(leaf.bucket)) }

// Sorts the buckets on all cores, and passes them to `add` in order, one at a time.
pub fn Tree.fold_sorted<S: Owned, E: Copy>(
  self,
  take initial: S,
  add: concurrent fn(edit S, Run) fails E,
) -> S {
  cores.fold(
    @leaves(),
    :in_order,
    initial,
    leaf => @sorted_run(leaf),
    (edit state, take run) => add(edit state, run),
  )
}
