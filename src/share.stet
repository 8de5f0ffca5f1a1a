// What the user has asked the report to show.
import ./tally { Amount }

pub type Percent = Decimal(4)
pub type Share = Percent where 0 <= it <= 100

pub data Selection { share: Share, top: Size, min_size: Amount = 0 }

// A Share's units are millionths of the whole.
const units_in_whole = 1_000_000

// The most bytes that an entry can have without being above the share.
pub fn threshold(total: u64, share: Share) -> u64 {
  claim every bytes: Int {
    (bytes > result) == (bytes * 1_000_000 > total * share.units)
  }

  u64(i128(total) * i128(share.units) / units_in_whole)
}

// Candidates are chosen by the total so far, which can only let in more of them.
pub proof fn threshold_only_rises(so_far: u64, total: u64, share: Share) {
  require so_far <= total
  claim threshold(so_far, share) <= threshold(total, share)
}
