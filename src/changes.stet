// What became of a file or a folder between two listings.
import ./tally { Amount, Ranked, Sum, Tally }

// `differing` counts the files that differ, with all the copies of a path as one.
pub type Comparison {
  pub readonly earlier: Tally = Tally {},
  pub readonly later: Tally = Tally {},
  pub readonly grown: Amount = 0,
  pub readonly freed: Amount = 0,
  differing: Amount = 0,
}
  // The change is exactly the later total minus the earlier one.
  claim @grown - @freed == @later.bytes - @earlier.bytes
  // So leaving out what doesn't differ loses nothing.
  claim @differing > 0 or (@earlier == @later and @grown == 0 and @freed == 0)

// Each tally is of all the copies of one path.
pub inline fn Comparison.of_file(earlier: Tally, later: Tally) -> Comparison {
  claim result.earlier == earlier and result.later == later
  claim result.differs() == (earlier.bytes != later.bytes or earlier.files != later.files)
  claim result.grown == 0 or result.freed == 0

  Comparison {
    earlier,
    later,
    grown: max(later.bytes - earlier.bytes, 0),
    freed: max(earlier.bytes - later.bytes, 0),
    differing: Int(earlier != later),
  }
}

pub inline fn Comparison.differs(self) -> Bool { @differing > 0 }

pub Comparison is Sum {
  spec fn number(self, which: Int) -> Int {
    match which {
      0 => @earlier.bytes
      1 => @earlier.files
      2 => @later.bytes
      3 => @later.files
      4 => @grown
      5 => @freed
      else => @differing
    }
  }

  inline fn zero() -> Comparison { Comparison {} }

  inline fn plus(self, other: Comparison) -> Comparison {
    claim result.differs() == (@differs() or other.differs())

    Comparison {
      earlier: @earlier.plus(other.earlier),
      later: @later.plus(other.later),
      grown: @grown + other.grown,
      freed: @freed + other.freed,
      differing: @differing + other.differing,
    }
  }
}

// The part of a comparison that the report shows, and that files which don't differ add nothing to.
pub data Change { grown: Amount = 0, freed: Amount = 0, files: Int = 0 }

pub inline fn Change.bytes(self) -> Int { @grown - @freed }

pub inline fn Comparison.change(self) -> Change {
  claim result.bytes() == @later.bytes - @earlier.bytes
  claim result.files == @later.files - @earlier.files
  claim @differs() or result == Change {}

  Change { grown: @grown, freed: @freed, files: @later.files - @earlier.files }
}

pub Change is Sum {
  spec fn number(self, which: Int) -> Int {
    match which {
      0 => @grown + @freed
      1 => @grown
      2 => @freed
      else => @files
    }
  }

  inline fn zero() -> Change { Change {} }

  inline fn plus(self, other: Change) -> Change {
    Change { grown: @grown + other.grown, freed: @freed + other.freed, files: @files + other.files }
  }
}

pub proof fn numbers_say_all(a: Change, b: Change) {
  require a.number(1) == b.number(1), a.number(2) == b.number(2), a.number(3) == b.number(3)
  claim a == b
}

// The weight is the turnover, so a deletion can't cancel out growth.
pub Change is Ranked {
  inline fn weight(self) -> u64 {
    claim result >= @grown and result >= @freed

    u64(@grown) + u64(@freed)
  }

  inline fn rank(self) -> Int { @bytes() }

  fn without(self, part: Change) -> Change? {
    Change {
      grown: try Amount.of(@grown - part.grown),
      freed: try Amount.of(@freed - part.freed),
      files: @files - part.files,
    }
  }
}

claim every change: Change { change.rank() == change.grown - change.freed }
