// The nodes of the burst trie, which lead each path to a bucket. All the paths below a node begin
// with its prefix, which is stored only here, and the next byte picks a link. A range of bytes can
// share a bucket, so that names which are nearly random don't scatter over many tiny ones.
import ./keys
import ./spans { margin }

// A node's number, or `bucket_flag` plus a bucket's.
type Link = u32
const bucket_flag: u32 = 1 << 31

// The first `depth` bytes from `at` in the trie's `stems`.
data Prefix { at: Size, depth: Size }

// A bucket takes a node's paths whose next byte, as keys number it, is in `low..high`.
data Home { node: u32, prefix: Prefix, low: u16, high: u16 }

pub type Trie {
  prefixes: List<Prefix> = [],  // by node
  links: List<Link> = [],       // 256 for each node, and none is empty
  homes: List<Home> = [],       // by bucket
  stems: List<u8>,
}
  claim @stems.size >= margin
  claim every prefix in @prefixes { prefix.at + prefix.depth <= @stems.size - margin }
  claim every home in @homes { home.prefix.at + home.prefix.depth <= @stems.size - margin }

spec fn Trie.prefix_at(self, bucket: Int) -> [u8] {
  home = @homes.get(bucket) else return []
  @stems[home.prefix.at..home.prefix.at + home.prefix.depth]
}

// Buckets and stems have only been added since `earlier`.
spec fn Trie.extends(self, earlier: Trie) -> Bool {
  earlier.homes.is_prefix_of(@homes)
    and earlier.stems.size <= @stems.size
    and every at in 0..earlier.stems.size - margin { @stems[at] == earlier.stems[at] }
}

// So the entries that a bucket already has go on standing for the same paths.
pub proof fn prefixes_never_change(earlier: Trie, later: Trie, bucket: Size) {
  require later.extends(earlier), bucket < earlier.homes.size
  claim later.prefix_at(bucket) == earlier.prefix_at(bucket)
}

const root: u32 = 0

pub fn Trie.new() -> Trie {
  var trie = Trie { stems: List.filled(margin, 0) }
  trie.hang_bucket(trie.add_node(Prefix { at: 0, depth: 0 }), 0, 256)
  trie
}

pub fn Trie.take_whole(edit self) -> Trie { replace(edit self, Trie.new()) }

fn Trie.add_node(edit self, prefix: Prefix) -> u32 {
  proved require prefix.at + prefix.depth <= @stems.size - margin

  @prefixes.push(prefix)
  @links.grow_by(256, bucket_flag)
  u32(@prefixes.size - 1)
}

inline fn Trie.link(self, node: u32, byte: u8) -> edit Link { @links[Int(node) * 256 + byte] }

fn Trie.hang_bucket(edit self, node: u32, low: u16, high: u16) {
  if low == high { return }
  for code in low..high {
    @link(node, keys.decode_byte(u8(code))) = bucket_flag + u32(@homes.size)
  }

  @homes.push(Home { node, prefix: @prefixes[node], low, high })
}

fn Trie.spell(self, prefix: Prefix) -> [u8] { @stems[prefix.at..prefix.at + prefix.depth] }

// What a bucket's paths begin with, and its entries leave out.
pub fn Trie.prefix_of(self, bucket: u32) -> List<u8> {
  claim result == @prefix_at(bucket)

  copy @spell(@homes[bucket].prefix)
}

// The path `text[start..end]` on its way to a bucket, which is to hold `text[rest..end]`. `hash` is
// of that part.
pub data Route { start: Size = 0, end: Size = 0, rest: Size = 0, bucket: u32 = 0, hash: u32 = 0 }

// The route's path is its bucket's prefix, and then its rest.
spec fn Trie.has_placed(self, text: [u8], route: Route) -> Bool {
  route.bucket < @homes.size
    and route.start <= route.rest <= min(route.end, text.size)
    and text[route.start..route.rest] == @prefix_at(route.bucket)
}

// Nearly every path goes down this many levels of a large trie.
const top_levels = 3

// Sets each route's bucket and rest, and returns the strays, which leave a node's prefix partway
// and so have no bucket yet. `pending` is scratch space, as long as `routes`.
pub simd fn Trie.route(self, text: [u8], edit routes: [Route], edit pending: [u32]) -> List<Route> {
  claim if result.is_empty() {
    every route in routes { @has_placed(text, route) }
  }

  claim every at, route in routes {
    route.start == (old routes)[at].start and route.end == (old routes)[at].end
  }

  // Below the top, all the paths go down a level together, so that no branch has to be guessed.
  // They look only at the bytes that pick links, and the rest of the prefix is compared at the end.
  var count: Size = 0
  for index, edit route in routes {
    var link = root
    for _ in 0..top_levels {
      if link < bucket_flag { link = @follow(link, text, route) }
    }

    route.bucket = link
    pending[count] = u32(index)
    count += Int(route.bucket < bucket_flag)
  }

  while count > 0 {
    for at in 0..replace(edit count, 0) {
      index = pending[at]
      edit route = routes[index]
      route.bucket = @follow(route.bucket, text, route)
      pending[count] = index
      count += Int(route.bucket < bucket_flag)
    }
  }

  var strays = List<Route>()
  for edit route in routes {
    route.bucket -= bucket_flag
    prefix = @homes[route.bucket].prefix
    route.rest = route.start + prefix.depth
    if route.rest > route.end
        or spans.common_length(text, route.start, @stems, prefix.at, prefix.depth) < prefix.depth {
      strays.push(route)
    }
  }

  strays
}

inline fn Trie.follow(self, node: u32, text: [u8], route: Route) -> Link {
  at = min(route.start + @prefixes[node].depth, route.end)
  byte = text[at]
  @link(node, if at < route.end { byte } else { 0 })
}

// The depth of each node on a path's way. Nodes are never removed, so these include the length of
// every prefix that has ever been left out of it. `text` has the path, and then at least one more
// byte.
pub fn Trie.depths_along(self, text: [u8], end: Size) -> List<Size> {
  var depths = List<Size>(), link = root
  while link < bucket_flag {
    depths.push(@prefixes[link].depth)
    link = @follow(link, text, Route { end })
  }

  depths
}

// Makes a place for each stray, with a new node where it leaves an old one's prefix.
pub fn Trie.admit(edit self, text: [u8], strays: [Route]) {
  claim @extends(old self)

  for stray in strays {
    path = text[stray.start..stray.end]
    var node = root
    loop {
      child = @follow(node, text, stray)
      if child >= bucket_flag { break }
      depth = @prefixes[node].depth
      shared = depth + path[depth..].common_prefix(@spell(@prefixes[child])[depth..]).size
      node = if shared < @prefixes[child].depth { @fork(node, child, shared) } else { child }
    }
  }
}

// Puts a node between two others. No path has to move.
fn Trie.fork(edit self, upper: u32, lower: u32, depth: Size) -> u32 {
  proved require lower < @prefixes.size and depth < @prefixes[lower].depth
  claim @extends(old self)

  at = @prefixes[lower].at
  middle = @add_node(Prefix { at, depth })
  @link(upper, @stems[at + @prefixes[upper].depth]) = middle

  byte = @stems[at + depth]
  code = u16(keys.encode_byte(byte))
  @hang_bucket(middle, 0, code)
  @link(middle, byte) = lower
  @hang_bucket(middle, code + 1, 256)
  middle
}

// Replaces a bucket with empty ones that would each take at most `most` of the samples, unless
// those are all the same. The samples are keys of the bucket's entries, in order.
pub fn Trie.split(edit self, bucket: u32, samples: [List<u8>], most: Size) {
  claim @extends(old self)

  home = @homes[bucket]
  var parts: List<Part> = [Part { node: home.node, low: home.low, high: home.high, samples }]
  while parts.pop() is some(part) { parts.append(@divide(part, most)) }
}

// A node's links in `low..high`, which are to share out the samples. The node's prefix covers the
// first `offset` bytes of each.
data Part { node: u32, low: u16 = 0, high: u16 = 256, samples: [List<u8>], offset: Size = 0 }

// Returns the parts of the nodes that it added, which have no buckets yet.
fn Trie.divide(edit self, part: Part, most: Size) -> List<Part> {
  claim @extends(old self)

  Part { node, low, high, samples, offset } = part
  var from = low, taken = 0, children = List<Part>()
  for group in samples.chunks_by(sample => sample.get(offset) else keys.end) {
    (first, last) = (group[0][..], group[group.size - 1][..])
    code = first.get(offset) else keys.end
    if group.size > most and first != last {
      shared = first.common_prefix(last)
      child = @add_child(node, keys.decode(shared[offset..]))
      @hang_bucket(node, from, code)
      children.push(Part { node: child, samples: group, offset: shared.size })
      (from, taken) = (u16(code) + 1, 0)
    } else if taken > 0 and taken + group.size > most {
      @hang_bucket(node, from, code)
      (from, taken) = (code, group.size)
    } else {
      taken += group.size
    }
  }

  @hang_bucket(node, from, high)
  children
}

fn Trie.add_child(edit self, parent: u32, stem: [u8]) -> u32 {
  claim @extends(old self)

  Prefix { at, depth } = @prefixes[parent]
  end = @stems.size - margin

  // If the parent's prefix is the last one, the child's can just go on from it.
  added = if at + depth == end { copy stem } else { concat([@stems[at..at + depth], stem]) }
  prefix = Prefix { at: end + added.size - depth - stem.size, depth: depth + stem.size }
  @stems.replace_range(end, end, added)
  child = @add_node(prefix)
  @link(parent, stem[0]) = child
  child
}

pub fn Trie.buckets_in_order(self) -> List<u32> {
  var buckets = List<u32>(), stack: List<Link> = [root]
  while stack.pop() is some(link) {
    if link >= bucket_flag {
      buckets.push(link - bucket_flag)
      continue
    }

    for code in reverse 0..256 {
      child = @link(link, keys.decode_byte(u8(code)))
      if stack.last() != child { stack.push(child) }
    }
  }

  buckets
}
