// A bucket's entries, packed end to end with no pointers. An entry is a header, and then the part
// of a path that the trie doesn't hold.
//
// The header is as much of this as the run needs: the path's length in 1 byte, a count of files in
// 2, their size in 5, and up to 8 of their size classes. If a number doesn't fit, the length is
// `wide`, and all three follow the header in 8 bytes each.
part proofs/entries

import ./size_classes { Classes }
import ./spans { margin }
import ./tally { Tally }

type HeaderBytes = Int where 1 <= it <= 16

pub type Layout { pub readonly header_bytes: HeaderBytes, classes_mask: u64 = 0 }
  claim @header_bytes == 1 or @header_bytes >= 8
  claim @classes_mask == (1 << (8 * max(@header_bytes - 8, 0))) - 1

// Only paths, which are never merged.
pub fn Layout.bare() -> Layout { Layout { header_bytes: 1 } }

pub inline fn Layout.is_bare(self) -> Bool { @header_bytes == 1 }

// Tallies, and the size classes of the `top` largest files.
pub fn Layout.tallied(top: Size = 0) -> Layout {
  if top == 0 or top > size_classes.most { return Layout { header_bytes: 8 } }
  Layout { header_bytes: 8 + top, classes_mask: u64.max_value() >> (64 - 8 * top) }
}

const wide = 255
const wide_bytes = 24

// What's known of some of the files that are directly in one folder.
pub data Stats { tally: Tally = Tally {}, classes: Classes = 0 }

// The header is at `at`, the path is `start..end`, and the next entry is at `end`.
pub data Entry { at: Size, start: Size, end: Size }

inline fn is_narrow(length: Size, tally: Tally) -> Bool {
  length < wide and tally.files < 1 << 16 and tally.bytes < 1 << 40
}

inline fn pack(length: Size, tally: Tally) -> u64 {
  require is_narrow(length, tally)

  u64(length) | (u64(tally.files) << 8) | (u64(tally.bytes) << 24)
}

inline fn unpack(word: u64) -> Tally {
  Tally { bytes: Int(word >> 24), files: u16.wrap(word >> 8) }
}

pub inline fn Layout.entry_bytes(self, length: Size, tally: Tally) -> Size {
  @header_bytes + length + if is_narrow(length, tally) { 0 } else { wide_bytes }
}

pub inline fn Layout.read_at(self, packed: [u8], at: Size) -> Entry {
  after = at + @header_bytes
  if packed[at] != wide { return Entry { at, start: after, end: after + packed[at] } }
  Entry { at, start: after + wide_bytes, end: after + wide_bytes + Int(packed.load_le64(after)) }
}

// `packed` ends with a margin.
pub inline fn Layout.for_each(self, packed: [u8], visit: fn(Entry)) {
  var at: Size = 0
  while at < packed.size - margin {
    entry = @read_at(packed, at)
    visit(entry)
    at = entry.end
  }
}

pub inline fn Layout.stats_at(self, packed: [u8], at: Size) -> Stats {
  if @is_bare() { return Stats {} }
  after = at + @header_bytes
  tally = if packed[at] != wide {
    unpack(packed.load_le64(at))
  } else {
    Tally { files: Int(packed.load_le64(after + 8)), bytes: Int(packed.load_le64(after + 16)) }
  }

  Stats { tally, classes: packed.load_le64(at + 8) & @classes_mask }
}

pub spec fn Layout.path_at(self, packed: [u8], at: Size) -> [u8] {
  entry = @read_at(packed, at)
  packed[entry.start..entry.end]
}

// Writes an entry for `text[from..from + length]`, and may overwrite the margin after it.
pub inline fn Layout.put(
  self,
  edit packed: [u8],
  at: Size,
  text: [u8],
  from: Size,
  length: Size,
  stats: Stats,
) {
  // The entry reads back as it was written, and those before it are left alone.
  claim @path_at(packed, at) == text[from..from + length]
  claim @read_at(packed, at).end == at + @entry_bytes(length, stats.tally)
  claim @is_bare() or @stats_at(packed, at).tally == stats.tally
  claim @stats_at(packed, at).classes == stats.classes & @classes_mask
  claim packed[..at] == (old packed)[..at]

  packed.store_le64(at + 8, stats.classes)
  spec with_classes = packed
  if is_narrow(length, stats.tally) {
    packed.store_le64(at, pack(length, stats.tally))
  } else {
    @put_wide(edit packed, at, length, stats.tally)
  }

  spans.copy_over(edit packed, at + @entry_bytes(length, stats.tally) - length, text, from, length)
  proof classes_are_in_header(self, packed, with_classes, at)
}

fn Layout.put_wide(self, edit packed: [u8], at: Size, length: Size, tally: Tally) {
  claim packed[at] == wide and packed.load_le64(at + @header_bytes) == length
  claim packed.load_le64(at + @header_bytes + 8) == tally.files
  claim packed.load_le64(at + @header_bytes + 16) == tally.bytes
  claim every i in 0..packed.size {
    i == at or 0 <= i - at - @header_bytes < wide_bytes or packed[i] == (old packed)[i]
  }

  packed[at] = wide
  packed.store_le64(at + @header_bytes, u64(length))
  packed.store_le64(at + @header_bytes + 8, u64(tally.files))
  packed.store_le64(at + @header_bytes + 16, u64(tally.bytes))
}

pub spec fn same_outside(now: [u8], before: [u8], from: Int, to: Int) -> Bool {
  now.size == before.size and every i in 0..now.size { from <= i < to or now[i] == before[i] }
}

// `too_narrow` means that the entry is the right one, but the sum doesn't fit in it.
pub type Merge = merged | other_path | too_narrow

// If the entry is for `text[from..from + length]`, counts more files in it, and leaves its size
// classes in `stats`. Only the highest of the new size classes is kept, which at worst lets in more
// candidates.
pub inline fn Layout.merge(
  self,
  edit packed: [u8],
  at: Size,
  text: [u8],
  from: Size,
  length: Size,
  edit stats: Stats,
) -> Merge {
  proved require not @is_bare()

  // Files are only added to their own folder's entry, and then all of them are.
  claim result is :other_path or @path_at(old packed, at) == text[from..from + length]
  claim if result is :merged {
    @stats_at(packed, at).tally == @stats_at(old packed, at).tally.plus(stats.tally)
  } else {
    packed == old packed and stats == old stats
  }

  // No path changes, and nor does any other entry.
  claim stats.tally == old stats.tally
  claim @read_at(packed, at) == @read_at(old packed, at)
  claim same_outside(packed, old packed, at, @read_at(old packed, at).start)

  word = packed[at..at + 16].load_le64(0)
  if u8.wrap(word) == wide {
    entry = @read_at(packed, at)
    if packed[entry.start..entry.end] != text[from..from + length] { return :other_path }
    @put_wide(edit packed, at, length, @stats_at(packed, at).tally.plus(stats.tally))
  } else {
    if u8.wrap(word) != length
        or not spans.are_equal(packed, at + @header_bytes, text, from, length) {
      return :other_path
    }

    sum = unpack(word).plus(stats.tally)
    if not is_narrow(length, sum) { return :too_narrow }
    packed.store_le64(at, pack(length, sum))
  }

  spec counted = packed
  if @classes_mask != 0 {
    stats.classes = @add_class(edit packed, at, u8.wrap(stats.classes))
  }

  proof classes_are_apart(self, packed, counted, at)
  :merged
}

// Returns the entry's new size classes. The word that holds them may reach into the path.
inline fn Layout.add_class(self, edit packed: [u8], at: Size, class: u8) -> Classes {
  claim result == packed.load_le64(at + 8) & @classes_mask
  claim same_outside(packed, old packed, at + 8, at + @header_bytes)

  stored = packed.load_le64(at + 8)
  highest = size_classes.insert(stored & @classes_mask, class) & @classes_mask
  packed.store_le64(at + 8, (stored & ~@classes_mask) | highest)
  proof masked_store(self, packed, old packed, at + 8, highest)
  highest
}

// Leaves a narrow entry with no files, and returns those that it had.
pub fn Layout.take_tally(self, edit packed: [u8], at: Size) -> Tally {
  require at + 16 <= packed.size and packed[at] != wide
  claim @is_bare() or result == @stats_at(old packed, at).tally
  claim @stats_at(packed, at).tally == Tally {}
  claim same_outside(packed, old packed, at + 1, at + 8)

  word = packed.load_le64(at)
  packed.store_le64(at, u8.wrap(word))
  unpack(word)
}
