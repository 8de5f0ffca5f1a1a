// A bucket's entries, packed end to end with no pointers. An entry is a header, and then the part
// of a path that the trie doesn't hold.
//
// The header is as much of this as the run needs: the path's length in 1 byte, a count of files in
// 7, their size in 8, and their ranks in 8. A path of `long` bytes or more has its length in 8
// more.
import ./ranks { Ranks }
import ./spans { margin }
import ./tally { Tally }

pub table Layout | header_bytes: Size {
  bare           | 1
  tallied        | 16
  ranked         | 24
}

const long = 255

// What's known of some of the files that are directly in one folder.
pub data Stats { tally: Tally = Tally {}, ranks: Ranks = 0 }

// The header is at `at`, the path is `start..end`, and the next entry is at `end`.
pub data Entry { at: Size, start: Size, end: Size }

pub inline fn Layout.entry_bytes(self, length: Size) -> Size {
  @header_bytes + length + if length < long { 0 } else { 8 }
}

pub inline fn Layout.read_at(self, packed: [u8], at: Size) -> Entry {
  start = at + @header_bytes
  if packed[at] < long { return Entry { at, start, end: start + packed[at] } }
  Entry { at, start: start + 8, end: start + 8 + Int(packed.load_le64(start)) }
}

// `packed` ends with a margin.
pub inline fn Layout.for_each(self, packed: [u8], visit: fn(Entry)) {
  var at: Size = 0
  while at < packed.size - margin {
    entry = @read_at(packed, at)
    visit(entry)
    at = entry.end
  }
}

pub inline fn Layout.stats_at(self, packed: [u8], at: Size) -> Stats {
  if self is :bare { return Stats {} }
  header = packed[at..at + 24]
  Stats {
    tally: Tally { bytes: Int(header.load_le64(8)), files: Int(header.load_le64(0) >> 8) },
    ranks: if self is :ranked { header.load_le64(16) } else { 0 },
  }
}

// Writes an entry for `text[from..from + length]`, and may overwrite the margin after it.
pub inline fn Layout.put(
  self,
  edit packed: [u8],
  at: Size,
  text: [u8],
  from: Size,
  length: Size,
  stats: Stats,
) {
  edit header = packed[at..at + 32]
  header.store_le64(0, (u64(stats.tally.files) << 8) | u64(min(length, long)))
  header.store_le64(8, u64(stats.tally.bytes))
  header.store_le64(16, stats.ranks)
  if length >= long { header.store_le64(@header_bytes, u64(length)) }
  spans.copy_over(edit packed, at + @entry_bytes(length) - length, text, from, length)
}

// If the entry is for `text[from..from + length]`, counts more files in it, and leaves its ranks in
// `stats`. Only the highest of the new ranks is kept, which at worst lets in more candidates.
pub inline fn Layout.try_merge(
  self,
  edit packed: [u8],
  at: Size,
  text: [u8],
  from: Size,
  length: Size,
  edit stats: Stats,
) -> Bool {
  entry = @read_at(packed, at)
  if entry.end - entry.start != length
      or not spans.are_equal(packed, entry.start, text, from, length) {
    return false
  }

  edit header = packed[at..at + 24]
  header.store_le64(0, header.load_le64(0) + (u64(stats.tally.files) << 8))
  header.store_le64(8, header.load_le64(8) + u64(stats.tally.bytes))
  if self is :ranked {
    stats.ranks = ranks.insert(header.load_le64(16), u8.wrap(stats.ranks))
    header.store_le64(16, stats.ranks)
  }

  true
}
