// An entry's size classes share a word with what follows its header, but neither disturbs the
// other.
part of entries

proof fn classes_are_in_header(layout: Layout, a: [u8], b: [u8], at: Size) {
  require at + 16 <= a.size, at + 16 <= b.size
  require every i in at + 8..at + layout.header_bytes { a[i] == b[i] }
  claim a.load_le64(at + 8) & layout.classes_mask == b.load_le64(at + 8) & layout.classes_mask
}

proof fn classes_are_apart(layout: Layout, now: [u8], before: [u8], at: Size) {
  require same_outside(now, before, at + 8, at + layout.header_bytes), at + 8 <= now.size
  claim now[at] == before[at] and now.load_le64(at) == before.load_le64(at)
  claim every i in at + layout.header_bytes..now.size - 7 {
    now.load_le64(i) == before.load_le64(i)
  }
}

proof fn masked_store(layout: Layout, now: [u8], before: [u8], at: Size, word: u64) {
  require at + 8 <= now.size, at + 8 <= before.size, word & layout.classes_mask == word
  require now.load_le64(at) == (before.load_le64(at) & ~layout.classes_mask) | word
  claim word == now.load_le64(at) & layout.classes_mask
  claim every i in at + max(layout.header_bytes - 8, 0)..at + 8 { now[i] == before[i] }

  prove every k in max(layout.header_bytes - 8, 0)..8 { now[at + k] == before[at + k] }
}
