pub type Amount = Int where it >= 0

// How much space some files take, and how many of them there are.
pub data Tally { bytes: Amount = 0, files: Amount = 0 }

pub inline fn Tally.add(edit self, other: Tally) {
  @bytes += other.bytes
  @files += other.files
}

pub inline fn Tally.plus(self, other: Tally) -> Tally {
  claim result.bytes == @bytes + other.bytes and result.files == @files + other.files

  Tally { bytes: @bytes + other.bytes, files: @files + other.files }
}

// Returns none if `part` is too large to be part of this.
pub fn Tally.without(self, part: Tally) -> Tally? {
  Tally { bytes: try Amount.of(@bytes - part.bytes), files: try Amount.of(@files - part.files) }
}
