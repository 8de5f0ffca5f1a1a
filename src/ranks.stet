// Remembers roughly how large a folder's largest files are, in one word, so that most files can be
// ruled out of the report as soon as they're read.
part proofs/ranks

import ./tally { Amount }

// A size on a scale of eight steps to each doubling. All sizes from 15 GiB up have the last rank.
pub inline fn rank_of(size: Amount) -> u8 {
  shift = u64(size >> 4).bit_width()
  u8(min(8 * shift + (size >> shift), 255))
}

// The eight highest ranks so far, one in each byte, with the highest in the lowest byte.
pub type Ranks = u64
pub const most = 8

const every_byte: u64 = 0x0101_0101_0101_0101
const top_bits: u64 = every_byte * 0x80

pub spec fn is_descending(ranks: Ranks) -> Bool {
  every k in 0..7 { byte_of(ranks, k) >= byte_of(ranks, k + 1) }
}

pub inline fn insert(ranks: Ranks, rank: u8) -> Ranks {
  // The new rank takes its place in the order, and those below it move down.
  claim if is_descending(ranks) {
    byte_of(result, 0) == max(byte_of(ranks, 0), rank) and every k in 0..7 {
      byte_of(result, k + 1) == max(byte_of(ranks, k + 1), min(byte_of(ranks, k), rank))
    }
  }

  staying = bytes_at_least(ranks, rank)
  inserted = (ranks & staying) | ((staying +% 1) *% rank) | ((ranks & ~staying) <<% 8)
  proof {
    if is_descending(ranks) {
      moves_down(ranks, rank, staying, low_byte_count(staying), inserted)
    }
  }

  inserted
}

// Compares all the bytes at once.
inline fn bytes_at_least(ranks: Ranks, rank: u8) -> u64 {
  claim every k in 0..8 {
    byte_of(result, k) == if byte_of(ranks, k) >= rank { 0xff } else { 0 }
  }

  spread = every_byte * rank
  by_low_bits = (ranks | top_bits) -% (spread & ~top_bits)
  at_least = ((ranks & ~spread) | (by_low_bits & ~(ranks ^ spread))) & top_bits
  (at_least >> 7) * 0xff
}

const least_sizes: List<Amount> =
  List.filled_by(256, rank => if rank < 16 { rank } else { (8 + rank % 8) << (rank / 8 - 1) })

// A file that's smaller than this has at least `top` larger files beside it.
pub inline fn cutoff(ranks: Ranks, top: Size) -> Amount {
  claim if 1 <= top <= most { result == least_sizes[byte_of(ranks, top - 1)] }

  if top == 0 { return Int.max_value() }
  if top > most { 0 } else { least_sizes[u8.wrap(ranks >> (8 * (top - 1)))] }
}
