pub type Amount = Int where it >= 0

// Some numbers that describe files, and that add up to describe the folder that they're in.
pub trait Sum: Plain {
  // For proofs: one of the numbers. Each has a `which` that picks it.
  spec number(self, which: Int) -> Int

  zero() -> Self uses nothing
    claim every which: Int { result.number(which) == 0 }

  plus(self, other: Self) -> Self uses nothing
    claim every which: Int { result.number(which) == @number(which) + other.number(which) }
}

// A sum that a report can show. Its weight decides whether it's above the share, and the higher its
// rank, the sooner it comes.
pub trait Ranked: Sum {
  weight(self) -> u64 uses nothing
    claim result == @number(0)

  rank(self) -> Int uses nothing

  // Returns none if `part` is too large to be part of this.
  without(self, part: Self) -> Self? uses nothing
}

// How much space some files take, and how many of them there are.
pub data Tally { bytes: Amount = 0, files: Amount = 0 }

pub inline fn Tally.add(edit self, other: Tally) {
  @bytes += other.bytes
  @files += other.files
}

pub Tally is Sum {
  spec fn number(self, which: Int) -> Int {
    if which == 0 { @bytes } else { @files }
  }

  inline fn zero() -> Tally { Tally {} }

  inline fn plus(self, other: Tally) -> Tally {
    claim result.bytes == @bytes + other.bytes and result.files == @files + other.files

    Tally { bytes: @bytes + other.bytes, files: @files + other.files }
  }
}

// So what's proved of each number is proved of the bytes and the files.
claim every tally: Tally {
  tally.number(0) == tally.bytes and tally.number(1) == tally.files
}

pub Tally is Ranked {
  inline fn weight(self) -> u64 { u64(@bytes) }

  inline fn rank(self) -> Int { @bytes }

  fn without(self, part: Tally) -> Tally? {
    Tally { bytes: try Amount.of(@bytes - part.bytes), files: try Amount.of(@files - part.files) }
  }
}

claim every tally: Tally { tally.rank() == tally.bytes }
