// Remembers roughly how large a folder's largest files are, in one word, so that most files can be
// ruled out of the report as soon as they're read.
part proofs/size_classes

import ./tally { Amount }

// A size on a scale of eight steps to each doubling. All sizes from 15 GiB up have the last class.
pub inline fn class_of(size: Amount) -> u8 {
  shift = u64(size >> 4).bit_width()
  u8(min(8 * shift + (size >> shift), 255))
}

// The eight highest classes so far, one in each byte, with the highest in the lowest byte.
pub type Classes = u64
pub const most = 8

const every_byte: u64 = 0x0101_0101_0101_0101
const top_bits: u64 = every_byte * 0x80

pub spec fn is_descending(classes: Classes) -> Bool {
  every k in 0..7 { byte_of(classes, k) >= byte_of(classes, k + 1) }
}

pub inline fn insert(classes: Classes, class: u8) -> Classes {
  // The new class takes its place in the order, and those below it move down.
  claim if is_descending(classes) {
    byte_of(result, 0) == max(byte_of(classes, 0), class) and every k in 0..7 {
      byte_of(result, k + 1) == max(byte_of(classes, k + 1), min(byte_of(classes, k), class))
    }
  }

  staying = bytes_at_least(classes, class)
  inserted = (classes & staying) | ((staying +% 1) *% class) | ((classes & ~staying) <<% 8)
  proof {
    if is_descending(classes) {
      moves_down(classes, class, staying, low_byte_count(staying), inserted)
    }
  }

  inserted
}

// Compares all the bytes at once.
inline fn bytes_at_least(classes: Classes, class: u8) -> u64 {
  claim every k in 0..8 {
    byte_of(result, k) == if byte_of(classes, k) >= class { 0xff } else { 0 }
  }

  spread = every_byte * class
  by_low_bits = (classes | top_bits) -% (spread & ~top_bits)
  at_least = ((classes & ~spread) | (by_low_bits & ~(classes ^ spread))) & top_bits
  (at_least >> 7) * 0xff
}

const least_sizes: List<Amount> =
  List.filled_by(256, class => if class < 16 { class } else { (8 + class % 8) << (class / 8 - 1) })

// A file that's smaller than this has at least `top` larger files beside it.
pub inline fn top_floor(classes: Classes, top: Size) -> Amount {
  claim if 1 <= top <= most { result == least_sizes[byte_of(classes, top - 1)] }

  if top == 0 { return Int.max_value() }
  if top > most { 0 } else { least_sizes[u8.wrap(classes >> (8 * (top - 1)))] }
}
