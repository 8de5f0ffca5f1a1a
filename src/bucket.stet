// The part of a bucket that's in memory. Its entries are unsorted, in pages that never move. The
// files of one folder share an entry, which a small hash table finds.
//
// The table is only a saving. A folder may end up with several entries, as when one has been
// spilled, and the walk adds them up.
import masks
import ./entries { Layout, Merge, Stats }
import ./spans { Hasher, margin }

// Pages start small, since many buckets stay that way. Each ends with a margin.
const smallest_page = 512
const offset_bits = 15
const largest_page = 1 << offset_bits

// A slot is 0, or has a tag from an entry's hash, then its page's number, and then its offset
// there.
const page_bits = 6
const most_indexed_pages = 1 << page_bits
const tag_shift = page_bits + offset_bits

// An entry's slot is in the first group with room, from the one that its hash picks.
const group_size = 16
const most_per_group = 13

pub type Bucket {
  pages: List<List<u8>> = [],
  slots: List<u32>,
  used: Size = 0,  // of the last page
  count: Size = 0,
  pub readonly size: Size = 0,       // of the entries
  pub readonly footprint: Size = 0,  // the memory that they've taken
}

pub fn Bucket.new() -> Bucket { Bucket { slots: List.filled(group_size, 0) } }

inline fn tag_of(hash: u32) -> u32 { max(hash & (u32.max_value() >> tag_shift), 1) }

inline fn Bucket.first_group(self, hash: u32) -> Size {
  Int((u64(hash) * u64(u32(@slots.size / group_size))) >> 32) * group_size
}

inline fn Bucket.next_group(self, group: Size) -> Size {
  if group + group_size < @slots.size { group + group_size } else { 0 }
}

// A bit for each slot of the group that has the tag. An empty slot's tag is 0.
inline fn Bucket.tagged(self, group: Size, tag: u32) -> u16 {
  row = @slots[group..group + group_size]
  masks.bitmask_x16(k => (row[k] >> tag_shift) == tag)
}

inline fn slot_for(tag: u32, page: Size, offset: Size) -> u32 {
  (tag << tag_shift) | u32((page << offset_bits) + offset)
}

inline fn page_of(slot: u32) -> u32 { (slot >> offset_bits) & ((1 << page_bits) - 1) }

inline fn offset_of(slot: u32) -> Size { slot & (largest_page - 1) }

pub inline fn Bucket.prefetch_group(self, hash: u32) { @slots.prefetch(@first_group(hash)) }

// Returns whether the entry seems to be here, and if so its likeliest slot. It has no branches.
pub inline fn Bucket.guess(self, hash: u32) -> (Bool, u32) {
  group = @first_group(hash)
  matches = @tagged(group, tag_of(hash))
  (matches != 0, @slots[group + matches.trailing_zeros() % group_size])
}

pub inline fn Bucket.prefetch_entry(self, slot: u32, entry_bytes: Size) {
  page = @pages[page_of(slot)]
  page.prefetch(offset_of(slot))
  page.prefetch(offset_of(slot) + 64)
  page.prefetch(offset_of(slot) + entry_bytes - 1)
}

pub inline fn Bucket.prefetch_end(self) {
  page = @pages.last() else return
  page.prefetch(@used)
  page.prefetch(@used + 64)
  page.prefetch(@used + 100)
}

// Merges `stats` into the slot's entry, if that's for `text[from..from + length]`.
pub inline fn Bucket.merge(
  edit self,
  layout: Layout,
  slot: u32,
  text: [u8],
  from: Size,
  length: Size,
  edit stats: Stats,
) -> Merge {
  proved require not layout.is_bare()

  layout.merge(edit @pages[page_of(slot)], offset_of(slot), text, from, length, edit stats)
}

// Merges `stats` into the entry for `text[from..from + length]`, or makes one.
pub inline fn Bucket.add(
  edit self,
  layout: Layout,
  hasher: Hasher,
  hash: u32,
  text: [u8],
  from: Size,
  length: Size,
  edit stats: Stats,
) {
  proved require not layout.is_bare()

  // The files go into exactly one entry.
  claim (Layout.merge returned :merged) != (Layout.put called)
  claim before Layout.merge(_, _, _, _, _, _, _) { not Layout.merge returned :merged }
  claim Layout.put.calls.size <= 1
  claim stats.tally == old stats.tally

  // That entry is given this path and these files. If it takes over another's files, see `widen`.
  claim before Layout.merge(_, _, _, source, start, size, added) {
    source == text and start == from and size == length and added.tally == old stats.tally
  }

  claim before Layout.put(_, _, _, source, start, size, _) {
    source == text and start == from and size == length
  }

  claim before Layout.put(stats: written) {
    Layout.merge returned :too_narrow or written.tally == old stats.tally
  }

  claim before Bucket.widen(stats: added) { added.tally == old stats.tally }

  var group = @first_group(hash)
  loop {
    var matches = @tagged(group, tag_of(hash))
    while matches != 0 {
      at = group + matches.trailing_zeros()
      match @merge(layout, @slots[at], text, from, length, edit stats) {
        :merged => return
        :too_narrow => return @widen(layout, at, text, from, length, stats)
        :other_path => {}
      }

      matches &= matches - 1
    }

    if @slots[group + group_size - 1] == 0 { break }
    group = @next_group(group)
  }

  offset = @append(layout, text, from, length, stats)
  if @pages.size > most_indexed_pages { return }
  if @count * group_size > @slots.size * most_per_group { return @grow_table(layout, hasher) }
  @index(hash, @pages.size - 1, offset)
}

// Moves the files of the entry in `slots[at]` to a new one, along with those of `stats`.
fn Bucket.widen(
  edit self,
  layout: Layout,
  at: Size,
  text: [u8],
  from: Size,
  length: Size,
  stats: Stats,
) {
  claim Layout.take_tally.calls.size == 1 and Layout.put.calls.size == 1
  claim before Layout.put(_, _, _, source, start, size, _) {
    source == text and start == from and size == length
  }

  claim before Layout.put(stats: written) {
    last Layout.take_tally returned taken and written.tally == taken.plus(stats.tally)
  }

  slot = @slots[at]
  earlier = layout.take_tally(edit @pages[page_of(slot)], offset_of(slot))
  offset = @append(layout, text, from, length, Stats { ..stats, tally: earlier.plus(stats.tally) })
  if @pages.size <= most_indexed_pages {
    @slots[at] = slot_for(slot >> tag_shift, @pages.size - 1, offset)
  }
}

// Makes an entry that the table doesn't know of, and returns its offset in the last page.
pub inline fn Bucket.append(
  edit self,
  layout: Layout,
  text: [u8],
  from: Size,
  length: Size,
  stats: Stats,
) -> Size {
  bytes = layout.entry_bytes(length, stats.tally)
  if @used + bytes + margin > (@pages.last()?.size else 0) { @turn_page(bytes + margin) }
  layout.put(edit @pages[@pages.size - 1], @used, text, from, length, stats)
  @size += bytes
  @count += 1
  replace(edit @used, @used + bytes)
}

// An entry that's too large for a page gets one that it just fills.
fn Bucket.turn_page(edit self, least_bytes: Size) {
  if edit @pages.last() is some(page) { page.truncate(@used + margin) }
  page_bytes =
    max((1 << u64(@size / 2).bit_width()).clamp(smallest_page, largest_page), least_bytes)
  @pages.push(List.filled(page_bytes, 0))
  @used = 0
  @footprint += page_bytes
}

inline fn Bucket.index(edit self, hash: u32, page: Size, offset: Size) {
  var group = @first_group(hash)
  while @tagged(group, 0) == 0 { group = @next_group(group) }
  @slots[group + @tagged(group, 0).trailing_zeros()] = slot_for(tag_of(hash), page, offset)
}

// Growing hashes every entry again, so a table takes longer strides until it has this many slots.
const large_table = 1 << 14

simd fn Bucket.grow_table(edit self, layout: Layout, hasher: Hasher) {
  count = @slots.size * if @slots.size < large_table { 4 } else { 2 }
  @footprint += 4 * (count - @slots.size)
  @slots = List.filled(count, 0)
  pages = @pages.take()
  for number, page in pages {
    filled = if number + 1 < pages.size { page[..] } else { page[..@used + margin] }
    layout.for_each(filled, entry => {
      @index(hasher.hash(page, entry.start, entry.end - entry.start), number, entry.at)
    })
  }

  @pages = pages
}

// Appends the entries, with no margin.
pub fn Bucket.gather_into(self, edit packed: List<u8>) {
  packed.reserve_exact(@size + margin)
  for number, page in @pages {
    packed.extend(page[..if number + 1 < @pages.size { page.size - margin } else { @used }])
  }
}
