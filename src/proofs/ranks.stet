// Why the ranks never rule out one of a folder's largest files.
part of ranks

spec fn reaching(sizes: [Amount], rank: Int) -> Int { sizes.count(size => rank_of(size) >= rank) }

// The ranks promise no more than these sizes bear out: the third is reached by three, and so on.
pub spec fn is_borne_out(ranks: Ranks, sizes: [Amount]) -> Bool {
  is_descending(ranks) and every k in 0..8 {
    byte_of(ranks, k) == 0 or reaching(sizes, byte_of(ranks, k)) > k
  }
}

pub proof fn inserting_promises_no_more(ranks: Ranks, sizes: [Amount], size: Amount) {
  require is_borne_out(ranks, sizes)
  claim is_borne_out(insert(ranks, rank_of(size)), sizes + [size])

  inserted = insert(ranks, rank_of(size))
  prove every k in 0..8 {
    byte_of(inserted, k) == 0 or reaching(sizes + [size], byte_of(inserted, k)) > k
  } by {
    rank = byte_of(inserted, k)
    prove reaching(sizes + [size], rank) == reaching(sizes, rank) + Int(rank_of(size) >= rank)
    if k > 0 {
      prove reaching(sizes, rank) >= reaching(sizes, byte_of(ranks, k - 1))
    }
  }
}

pub proof fn cutoff_spares_the_largest(ranks: Ranks, sizes: [Amount], top: Size, size: Amount) {
  require is_borne_out(ranks, sizes), size < cutoff(ranks, top)
  claim sizes.count(other => other > size) >= top

  if 1 <= top <= most {
    rank = byte_of(ranks, top - 1)
    below_least_size(size, u8(rank))
    prove every other in sizes {
      if rank_of(other) >= rank { other > size }
    } by {
      if other <= size { ranks_keep_order(other, size) }
    }
  }
}

pub proof fn ranks_keep_order(smaller: Amount, larger: Amount) {
  require smaller <= larger
  claim rank_of(smaller) <= rank_of(larger) by bits
}

proof fn below_least_size(size: Amount, rank: u8) {
  require size < least_sizes[rank]
  claim rank_of(size) < rank

  ranks_keep_order(size, least_sizes[rank] - 1)
  prove rank_of(least_sizes[rank] - 1) < rank
}

// The lowest `count` bytes stay.
proof fn moves_down(ranks: Ranks, rank: u8, staying: u64, count: Int, inserted: u64) {
  require 0 <= count <= 8, staying == (1 << (8 * count)) - 1
  require inserted == (ranks & staying) | ((staying +% 1) *% rank) | ((ranks & ~staying) <<% 8)
  claim every k in 0..8 {
    byte_of(inserted, k)
      == if k < count {
        byte_of(ranks, k)
      } else if k == count {
        rank
      } else {
        byte_of(ranks, k - 1)
      }
  }
}

spec fn low_byte_count(mask: u64) -> Int {
  claim if is_descending(mask) and (every k in 0..8 { byte_of(mask, k) is 0 | 0xff }) {
    0 <= result <= 8
      and mask == (1 << (8 * result)) - 1
      and every k in 0..8 { (byte_of(mask, k) != 0) == (k < result) }
  }

  mask.bit_width() / 8
}
