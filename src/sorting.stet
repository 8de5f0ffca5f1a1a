// Sorts one bucket, which is small enough to stay in the cache.
//
// Each entry gets a 64-bit word, with the next few bytes of its key at the top and its position at
// the bottom, and the words go through a vector sort. Entries that tie are sorted again, from the
// first byte that they don't all share. The words also show where neighbors first differ, which is
// just what the walk needs.
import sorted/numbers
import ./entries { Layout }
import ./keys
import ./spans
import ./tally { Tally }

// Its key is `start..end` in the run's `keys`.
data Item { start: Size, end: Size, tally: Tally }

// A bucket's entries in order of key. `words` and `shared` go by rank.
pub type Run {
  keys: List<u8>,
  items: List<Item>,
  position_mask: u64,
  words: List<u64>,
  shared: List<Size>,
}

// Passes on each key, how many bytes it has in common with the one before it, and its tally.
pub inline fn Run.for_each(self, visit: fn([u8], Size, Tally)) {
  for rank, word in @words {
    item = @items[Int(word & @position_mask)]
    visit(@keys[item.start..item.end], @shared[rank], item.tally)
  }
}

// The keys at `from..to` in the order agree on their first `depth` bytes, and aren't sorted yet.
data Tie { from: Size, to: Size, depth: Size }

// `packed` ends with a margin.
pub simd fn sort(layout: Layout, take packed: List<u8>) -> Run {
  var items = List<Item>()
  layout.for_each(packed, entry => {
    items.push(Item {
      start: entry.start,
      end: entry.end,
      tally: layout.stats_at(packed, entry.at).tally,
    })
  })

  // This spoils the headers, which have been read.
  for edit byte in packed { byte = keys.encode_byte(byte) }

  count = items.size
  position_bytes = max(1, u64(count).bit_width().ceil_div(8))
  var run = Run {
    keys: packed,
    items,
    position_mask: (u64(1) << (8 * position_bytes)) - 1,
    words: List.filled_by(count, position => u64(position)),
    shared: List.filled(count, 0),
  }

  var ties = List<Tie>()
  if count > 1 { ties.push(Tie { from: 0, to: count, depth: 0 }) }
  while ties.pop() is some(tie) { run.refine(tie, edit ties) }
  run
}

// The first 8 bytes of `text[from..to]`, most significant first, and padded with `keys.end`.
inline fn leading_bytes(text: [u8], from: Size, to: Size) -> u64 {
  half_shift = 4 * min(to - from, 8)  // A single shift can't be by 64.
  text.load_be64(from) & ~((u64.max_value() >> half_shift) >> half_shift)
}

// Sorts the tie on one word, and leaves any ties that remain for later.
inline fn Run.refine(edit self, tie: Tie, edit ties: List<Tie>) {
  (text, items, mask) = (@keys[..], @items[..], @position_mask)
  edit words = @words[tie.from..tie.to]
  edit shared = @shared[tie.from..tie.to]

  first = items[Int(words[0] & mask)]
  var depth = first.end - first.start, longest = depth
  for word in words[1..] {
    item = items[Int(word & mask)]
    longest = max(longest, item.end - item.start)
    unknown = min(depth, item.end - item.start) - tie.depth
    depth = tie.depth
      + spans.common_length(text, first.start + tie.depth, text, item.start + tie.depth, unknown)
  }

  if depth == longest { return shared[1..].fill(depth) }

  for edit word in words {
    item = items[Int(word & mask)]
    word = (leading_bytes(text, item.start + depth, item.end) & ~mask) | (word & mask)
  }

  numbers.sort_u64s(edit words)

  var start: Size = 0
  for rank in 1..words.size {
    difference = words[rank] ^ words[rank - 1]
    if difference <= mask { continue }
    shared[rank] = depth + difference.leading_zeros() / 8
    if rank - start > 1 {
      ties.push(Tie { from: tie.from + start, to: tie.from + rank, depth })
    }

    start = rank
  }

  if words.size - start > 1 { ties.push(Tie { from: tie.from + start, to: tie.to, depth }) }
}
