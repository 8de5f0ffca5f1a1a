// Sorts one bucket, which is small enough to stay in the cache.
//
// Each entry gets a 64-bit word, with the next few bytes of its key at the top and its position at
// the bottom, and the words go through a vector sort. Entries that tie are sorted again, from the
// first byte that they don't all share. The words also show where neighbors first differ, which is
// just what the walk needs.
import sorted/numbers
import ./entries { Layout }
import ./keys
import ./spans
import ./tally { Tally }

// Its key is `start..end` in the ordering's `keys`.
data Item { start: Size, end: Size, tally: Tally }

// A bucket's entries, as far as they've been sorted. An entry's position is in `items`, and
// never changes. Its index is its place in the order, which `words` and `shared` go by.
type Ordering {
  keys: List<u8>,
  items: List<Item>,
  position_mask: u64,
  words: List<u64>,
  shared: List<Size>,
}

spec fn positions_in(words: [u64], mask: u64) -> [Int] { words.map(word => Int(word & mask)) }

spec fn Ordering.has_each_item_once(self) -> Bool {
  is_permutation(positions_in(@words, @position_mask), range_list(0, @items.size))
}

spec fn Ordering.item_at(self, index: Int) -> Item {
  @items.get(Int((@words.get(index) else 0) & @position_mask))
    else Item { start: 0, end: 0, tally: Tally {} }
}

spec fn Ordering.key_at(self, index: Int) -> [u8] {
  Item { start, end, .. } = @item_at(index)
  if start <= end <= @keys.size { @keys[start..end] } else { [] }
}

spec fn Ordering.is_in_order_up_to(self, count: Int) -> Bool {
  count <= @shared.size and every index in 0..count {
    keys.follows(if index == 0 { [] } else { @key_at(index - 1) }, @key_at(index), @shared[index])
  }
}

// A bucket's entries in order of key.
pub type Run { ordering: Ordering }
  claim @ordering.has_each_item_once()
  claim @ordering.is_in_order_up_to(@ordering.words.size)

pub inline fn Run.size(self) -> Size { @ordering.words.size }

pub spec fn Run.key_at(self, index: Int) -> [u8] { @ordering.key_at(index) }

pub spec fn Run.tally_at(self, index: Int) -> Tally { @ordering.item_at(index).tally }

// `shared` is how many bytes the key has in common with the one before it.
pub data Sorted { key: [u8], shared: Size, tally: Tally }

pub inline fn Run.entry(self, index: Size) -> Sorted {
  item = @ordering.items[Int(@ordering.words[index] & @ordering.position_mask)]
  Sorted {
    key: @ordering.keys[item.start..item.end],
    shared: @ordering.shared[index],
    tally: item.tally,
  }
}

// Passes on each key, how many bytes it has in common with the one before it, and its tally.
pub inline fn Run.for_each(self, visit: fn([u8], Size, Tally)) {
  for index, word in @ordering.words {
    item = @ordering.items[Int(word & @ordering.position_mask)]
    visit(@ordering.keys[item.start..item.end], @ordering.shared[index], item.tally)
  }
}

// The keys at `from..to` in the order agree on their first `depth` bytes, and aren't sorted yet.
data Tie { from: Size, to: Size, depth: Size }

// `packed` ends with a margin.
inline fn read_items(layout: Layout, packed: [u8]) -> List<Item> {
  // Each item is the entry that starts where the one before it ends, and they reach the margin.
  claim are_first_entries(result, layout, packed)
  claim (result.last()?.end else 0) >= packed.size - spans.margin

  var items = List<Item>(), at: Size = 0
  while at < packed.size - spans.margin {
    invariant are_first_entries(items, layout, packed) and at == (items.last()?.end else 0)

    entry = layout.read_at(packed, at)
    items.push(Item {
      start: entry.start,
      end: entry.end,
      tally: layout.stats_at(packed, at).tally,
    })

    at = entry.end
  }

  items
}

spec fn are_first_entries(items: [Item], layout: Layout, packed: [u8]) -> Bool {
  every position, item in items {
    at = if position == 0 { 0 } else { items[position - 1].end }
    item.start == layout.read_at(packed, at).start
      and item.end == layout.read_at(packed, at).end
      and item.tally == layout.stats_at(packed, at).tally
  }
}

// `packed` ends with a margin.
pub simd fn sort(layout: Layout, take packed: List<u8>) -> Run {
  claim result.ordering.items == read_items(layout, old packed)
  claim result.ordering.keys == keys.encode(old packed)

  items = read_items(layout, packed)

  // This spoils the headers, which have been read.
  for edit byte in packed { byte = keys.encode_byte(byte) }

  count = items.size
  position_bytes = max(1, u64(count).bit_width().ceil_div(8))
  var ordering = Ordering {
    keys: packed,
    items,
    position_mask: (u64(1) << (8 * position_bytes)) - 1,
    words: List.filled_by(count, position => u64(position)),
    shared: List.filled(count, 0),
  }

  prove count <= ordering.position_mask
  prove every position in 0..count {
    ordering.words[position] & ordering.position_mask == position
  }

  prove positions_in(ordering.words, ordering.position_mask) == range_list(0, count)

  var ties = List<Tie>()
  if count > 1 { ties.push(Tie { from: 0, to: count, depth: 0 }) }
  while ties.pop() is some(tie) {
    invariant ordering.has_each_item_once()

    ordering.refine(tie, edit ties)
  }

  ordering.check_order()
  Run { ordering }
}

// The order that `refine` leaves isn't proved, so it's checked while the keys are still in the
// cache.
inline fn Ordering.check_order(self) {
  claim @is_in_order_up_to(@words.size)

  text = @keys[..]
  var last_start: Size = 0, last_length: Size = 0
  for index, word in @words {
    invariant @is_in_order_up_to(index)
    invariant text[last_start..last_start + last_length]
      == if index == 0 { [] } else { @key_at(index - 1) }

    item = @items[Int(word & @position_mask)]
    (length, shared) = (text[item.start..item.end].size, @shared[index])
    rises = (shared < length) & (text[last_start + shared] < text[item.start + shared])
    is_in_order = shared <= min(last_length, length)
      and ((shared == last_length) | rises)
      and spans.are_equal(text, last_start, text, item.start, shared)
    if not is_in_order { panic("a sorted bucket is out of order") }
    (last_start, last_length) = (item.start, length)
  }
}

// The first 8 bytes of `text[from..to]`, most significant first, and padded with `keys.end`.
inline fn leading_bytes(text: [u8], from: Size, to: Size) -> u64 {
  half_shift = 4 * min(to - from, 8)  // A single shift can't be by 64.
  text.load_be64(from) & ~((u64.max_value() >> half_shift) >> half_shift)
}

// Sorts the tie on one word, and leaves any ties that remain for later.
inline fn Ordering.refine(edit self, tie: Tie, edit ties: List<Tie>) {
  claim is_permutation(
    positions_in(@words, @position_mask),
    positions_in(old @words, @position_mask),
  )

  (text, items, mask) = (@keys[..], @items[..], @position_mask)
  edit words = @words[tie.from..tie.to]
  edit shared = @shared[tie.from..tie.to]

  first = items[Int(words[0] & mask)]
  var depth = first.end - first.start, longest = depth
  for word in words[1..] {
    item = items[Int(word & mask)]
    longest = max(longest, item.end - item.start)
    unknown = min(depth, item.end - item.start) - tie.depth
    depth = tie.depth
      + spans.common_length(text, first.start + tie.depth, text, item.start + tie.depth, unknown)
  }

  if depth == longest { return shared[1..].fill(depth) }

  sort_by_word_at(depth, text, items, mask, edit words)

  var start: Size = 0
  for index in 1..words.size {
    difference = words[index] ^ words[index - 1]
    if difference <= mask { continue }
    shared[index] = depth + difference.leading_zeros() / 8
    if index - start > 1 {
      ties.push(Tie { from: tie.from + start, to: tie.from + index, depth })
    }

    start = index
  }

  if words.size - start > 1 { ties.push(Tie { from: tie.from + start, to: tie.to, depth }) }
}

inline fn sort_by_word_at(depth: Size, text: [u8], items: [Item], mask: u64, edit words: [u64]) {
  claim is_permutation(positions_in(words, mask), positions_in(old words, mask))

  for edit word in words {
    invariant every at in 0..words.size { words[at] & mask == (old words)[at] & mask }

    item = items[Int(word & mask)]
    word = (leading_bytes(text, item.start + depth, item.end) & ~mask) | (word & mask)
  }

  numbers.sort_u64s(edit words)
}
