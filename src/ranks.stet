// Remembers roughly how large a folder's largest files are, in one word, so that most files can be
// ruled out of the report as soon as they're read.
import ./tally { Amount }

// A size on a scale of eight steps to each doubling. All sizes from 15 GiB up have the last rank.
pub inline fn rank_of(size: Amount) -> u8 {
  shift = u64(size >> 4).bit_width()
  u8(min(8 * shift + (size >> shift), 255))
}

// The eight highest ranks so far, one in each byte, with the highest in the lowest byte.
pub type Ranks = u64
pub const most = 8

const every_byte: u64 = 0x0101_0101_0101_0101
const top_bits: u64 = every_byte * 0x80

pub inline fn insert(ranks: Ranks, rank: u8) -> Ranks {
  // This compares all the bytes at once. `staying` covers those that are at least `rank`.
  spread = every_byte * rank
  by_low_bits = (ranks | top_bits) -% (spread & ~top_bits)
  at_least = ((ranks & ~spread) | (by_low_bits & ~(ranks ^ spread))) & top_bits
  staying = (at_least >> 7) * 0xff
  (ranks & staying) | ((staying +% 1) *% rank) | ((ranks & ~staying) <<% 8)
}

const least_sizes: List<Amount> =
  List.filled_by(256, rank => if rank < 16 { rank } else { (8 + rank % 8) << (rank / 8 - 1) })

// A file that's smaller than this has at least `top` larger files beside it.
pub inline fn cutoff(ranks: Ranks, top: Size) -> Amount {
  if top == 0 { return Int.max_value() }
  if top > most { 0 } else { least_sizes[u8.wrap(ranks >> (8 * (top - 1)))] }
}
