// Compares, copies and hashes short runs of bytes in whole vectors, with no branch on their exact
// length. Each run has to be followed by `margin` bytes of its buffer, which may hold anything.
import masks
import random

pub const margin = 128

inline fn differences(a: [u8], a_at: Size, b: [u8], b_at: Size) -> u64 {
  (a_row, b_row) = (a[a_at..a_at + 64], b[b_at..b_at + 64])
  masks.bitmask_x64(k => a_row[k] != b_row[k])
}

pub inline fn are_equal(a: [u8], a_at: Size, b: [u8], b_at: Size, length: Size) -> Bool {
  claim result
    == (a_at + length <= a.size
      and b_at + length <= b.size
      and a[a_at..a_at + length] == b[b_at..b_at + length])

  if length > 128 { return common_length(a, a_at, b, b_at, length) == length }

  // The rows overlap, so that a short run touches no more memory than one row does.
  last = max(length - 64, 0)
  found = differences(a, a_at, b, b_at) | differences(a, a_at + last, b, b_at + last)
  found.trailing_zeros() >= length - last
}

// How many bytes the two runs start with in common, up to `most`.
pub inline fn common_length(a: [u8], a_at: Size, b: [u8], b_at: Size, most: Size) -> Size {
  claim result <= most and a[a_at..a_at + result] == b[b_at..b_at + result]
  claim result == most or a[a_at + result] != b[b_at + result]

  var length: Size = 0
  loop {
    found = differences(a, a_at + length, b, b_at + length)
    length += found.trailing_zeros()
    if found != 0 or length >= most { return min(length, most) }
  }
}

// This overwrites the margin after the copy too.
pub inline fn copy_over(edit to: [u8], to_at: Size, from: [u8], from_at: Size, length: Size) {
  claim to[to_at..to_at + length] == from[from_at..from_at + length]
  claim to[..to_at] == (old to)[..to_at]

  if length > 128 {
    return to[to_at..to_at + length].copy_from(from[from_at..from_at + length])
  }

  last = max(length - 64, 0)
  to[to_at..to_at + 64].copy_from(from[from_at..from_at + 64])
  to[to_at + last..to_at + last + 64].copy_from(from[from_at + last..from_at + last + 64])
}

// Customers choose the names, so each run has its own seed, and they can't choose ones that
// collide.
pub type Hasher { words: [u64; 16] }

pub fn Hasher.new(seed: u64) -> Hasher {
  var rng = random.new(seed), words = [u64(0); 16]
  for edit word in words {
    word = (u64(rng.below(1 << 32)) << 32) | u64(rng.below(1 << 32))
  }

  Hasher { words }
}

// The 128 bytes from `128 - n` on are a mask that keeps n bytes.
const keep: List<u8> = List.filled_by(256, at => if at < 128 { u8(0xff) } else { 0 })

// The sum of products that UMAC calls NH, of up to 128 bytes.
inline fn Hasher.mix(self, text: [u8], at: Size, length: Size) -> u64 {
  (rows, mask) = (text[at..at + 128], keep[128 - length..256 - length])
  var products = [u64(0); 8]
  for k in 0..8 {
    a = (rows.load_le64(8 * k) & mask.load_le64(8 * k)) ^ @words[k]
    b = (rows.load_le64(64 + 8 * k) & mask.load_le64(64 + 8 * k)) ^ @words[8 + k]
    products[k] = (a & 0xffff_ffff) * (a >> 32) +% (b & 0xffff_ffff) * (b >> 32)
  }

  var sum: u64 = 0
  for k in 0..8 { sum +%= products[k] }
  sum
}

const golden_ratio: u64 = 0x9e37_79b9_7f4a_7c15

pub inline fn Hasher.hash(self, text: [u8], at: Size, length: Size) -> u32 {
  var sum: u64 = 0, done: Size = 0
  while length - done > 128 {
    sum = ((sum +% @mix(text, at + done, 128)) *% golden_ratio).rotate_left(29)
    done += 128
  }

  u32(((sum +% @mix(text, at + done, length - done)) *% golden_ratio) >> 32)
}
