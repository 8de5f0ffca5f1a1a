// Chooses which of one folder's entries get a line in the report, and folds the rest into a
// remainder. It folds as it goes, so a folder of millions of files takes little memory.
import ./share { Selection }
import ./tally { Amount, Ranked, Sum, Tally }

// Every entry that weighs more than `threshold` is kept. So are the `top` that rank highest among
// the contenders, which are the entries that aren't small.
pub data Policy { threshold: u64, top: Size, min_size: Amount = 0 }

// The share is taken of `total_weight`.
pub fn Policy.new(selection: Selection, total_weight: u64) -> Policy {
  threshold = share.threshold(total_weight, selection.share)
  Policy { threshold, top: selection.top, min_size: selection.min_size }
}

inline fn Policy.is_small(self, rank: Int) -> Bool { -@min_size < rank < @min_size }

// If the entry is a folder that's opened, `contents` is the report's number for its Shortlist.
pub data Entry<T> { name_start: Size, name_end: Size, tally: T, contents: Size? }

pub data Remainder<T: Sum> { entries: Amount = 0, tally: T }

pub type Shortlist<T: Ranked> {
  policy: Policy,
  pub readonly entries: List<Entry<T>> = [],
  pub readonly remainder: Remainder<T>,
  names: List<u8> = [],  // end to end, so that adding an entry seldom allocates
  kept_by_last_trim: Size = 0,
  // which entry has the last of the `top` places, once a trim fills them
  last_placed: Size? = none,
}
  // A remainder is never too heavy for its count of entries. So `1 more` is never above the share,
  // and a remainder that gets no line has nothing to lose.
  claim weight_of(@remainder.tally) <= @remainder.entries * @policy.threshold
  claim @remainder.entries > 0 or every which: Int { @remainder.tally.number(which) == 0 }
  // Unless entries can be small, nothing is folded while there are fewer lines than were asked for.
  claim @remainder.entries == 0 or @entries.size >= @policy.top or @policy.min_size > 0
  // A small entry has a line only if it's above the share.
  claim every entry in @entries {
    contends(entry.tally, @policy) or weight_of(entry.tally) > @policy.threshold
  }
  claim @kept_by_last_trim <= @entries.size
  claim @last_placed is none or contenders(@entries, @policy) >= @policy.top

// Trimming waits until the list has doubled and grown by this much, so that it's cheap on average.
const slack = 256

pub fn Shortlist.new(policy: Policy) -> Shortlist<T> {
  Shortlist { policy, remainder: Remainder { tally: T.zero() } }
}

pub fn Shortlist.total(self) -> T {
  claim every which: Int { result.number(which) == @sum(which) }

  var total = copy @remainder.tally
  for entry in @entries { total = total.plus(entry.tally) }
  total
}

pub fn Shortlist.name_of(self, entry: Entry<T>) -> [u8] { @names[entry.name_start..entry.name_end] }

// What the kept entries and the remainder come to together, in one of their numbers.
pub spec fn Shortlist.sum(self, which: Int) -> Int {
  @entries.sum(entry => entry.tally.number(which)) + @remainder.tally.number(which)
}

spec fn weight_of<T: Ranked>(tally: T) -> Int { tally.number(0) }

spec fn Shortlist.entry_count(self) -> Int { @entries.size + @remainder.entries }

spec fn Shortlist.heavy_count(self) -> Int {
  @entries.count(entry => weight_of(entry.tally) > @policy.threshold)
}

spec fn heavy_above<T: Ranked>(entries: [Entry<T>], policy: Policy, rank: Int) -> Int {
  entries.count(entry => weight_of(entry.tally) > policy.threshold and entry.tally.rank() > rank)
}

spec fn contends<T: Ranked>(tally: T, policy: Policy) -> Bool {
  max(tally.rank(), -tally.rank()) >= policy.min_size
}

spec fn contenders<T: Ranked>(entries: [Entry<T>], policy: Policy) -> Int {
  entries.count(entry => contends(entry.tally, policy))
}

spec fn contenders_above<T: Ranked>(entries: [Entry<T>], policy: Policy, rank: Int) -> Int {
  entries.count(entry => contends(entry.tally, policy) and entry.tally.rank() > rank)
}

spec fn Shortlist.places_taken(self) -> Int { min(@policy.top, contenders(@entries, @policy)) }

// The entries are the highest of the earlier contenders, and otherwise just the heavy ones, all in
// order.
spec fn Shortlist.keeps_best_of(self, earlier: Shortlist<T>) -> Bool {
  (every rank: Int {
    min(@policy.top, contenders_above(@entries, @policy, rank))
      == min(@policy.top, contenders_above(earlier.entries, @policy, rank))
  })
    and (every rank: Int {
      heavy_above(@entries, @policy, rank) == heavy_above(earlier.entries, @policy, rank)
    })
    and (every at, entry in @entries {
      contenders(@entries[..at], @policy) < @policy.top
        or weight_of(entry.tally) > @policy.threshold
    })
    and every at in 1..@entries.size { @entries[at - 1].tally.rank() >= @entries[at].tally.rank() }
}

// Whether a kept entry has this total and these contents.
pub spec fn Shortlist.has_entry(self, tally: T, contents: Size?) -> Bool {
  any entry in @entries { identical(entry.tally, tally) and entry.contents == contents }
}

inline fn Remainder.add(edit self, tally: T) {
  @entries += 1
  @tally = @tally.plus(tally)
}

pub fn Shortlist.add(edit self, name: [u8], tally: T, contents: Size?) {
  claim every which: Int { @sum(which) == (old self).sum(which) + tally.number(which) }
  claim @entry_count() == (old self).entry_count() + 1
  claim every entry in @entries {
    (identical(entry.tally, tally) and entry.contents == contents)
      or (old self).has_entry(entry.tally, entry.contents)
  }

  // Nothing above the threshold is ever hidden.
  claim @heavy_count() == (old self).heavy_count() + Int(weight_of(tally) > @policy.threshold)

  // Only a small entry is folded while a place is free.
  claim @places_taken()
    == min(@policy.top, (old self).places_taken() + Int(contends(tally, @policy)))

  if tally.weight() <= @policy.threshold
      and (@policy.is_small(tally.rank()) or @is_outranked(name, tally)) {
    return @remainder.add(tally)
  }

  name_start = @names.size
  @names.extend(name)
  @entries.push(Entry { name_start, name_end: @names.size, tally, contents })
  if @entries.size > 2 * @kept_by_last_trim + slack { @trim() }
}

// Whether the last trim kept `top` contenders that come before this one.
inline fn Shortlist.is_outranked(self, name: [u8], tally: T) -> Bool {
  if @policy.top == 0 { return true }
  position = @last_placed else return false
  last = @entries[position]
  tally.rank() < last.tally.rank()
    or (tally.rank() == last.tally.rank() and not name.less(@name_of(last)))
}

// Whether files with this total could each be too light for a line in a list that's been trimmed.
pub fn can_fold(list: Shortlist<Tally>, files: Tally) -> Bool {
  if files.files == 0 { return files.bytes == 0 }
  Policy { threshold, top, min_size } = list.policy
  var most_each = i128(min(threshold, list.entries.last()?.tally.weight() else threshold))

  // Only a small file is passed over while a place is free.
  if top > 0 and list.last_placed is none { most_each = min(most_each, min_size - 1) }
  i128(files.bytes) <= i128(files.files) * most_each
}

// Counts the files whose names weren't kept. This comes after the last trim.
pub fn add_unnamed(edit list: Shortlist<Tally>, files: Tally) {
  require can_fold(list, files)
  claim list.entries == old list.entries
  claim every which: Int {
    list.sum(which) == (old list).sum(which) + files.number(which)
  }

  claim list.entry_count() == (old list).entry_count() + files.files

  list.remainder.entries += files.files
  list.remainder.tally.add(files)
}

// Leaves just the entries that get a line, highest first. Those that tie are in order of name.
pub fn Shortlist.trim(edit self) {
  claim every which: Int { @sum(which) == (old self).sum(which) }
  claim @entry_count() == (old self).entry_count()
  claim @heavy_count() == (old self).heavy_count()
  claim every entry in @entries { (old self).has_entry(entry.tally, entry.contents) }
  claim @keeps_best_of(old self)
  claim @places_taken() == (old self).places_taken()
  claim (@last_placed is none) == (@policy.top == 0 or @places_taken() < @policy.top)

  @fold_rest()

  all_names = @names.take()
  for edit entry in @entries {
    name = all_names[entry.name_start..entry.name_end]
    entry.name_start = @names.size
    @names.extend(name)
    entry.name_end = @names.size
  }
}

fn Shortlist.fold_rest(edit self) {
  claim @keeps_best_of(old self)
  claim @heavy_count() == (old self).heavy_count()
  claim @places_taken() == (old self).places_taken()

  names = @names[..]
  @entries.sort_by(entry => (-entry.tally.rank(), names[entry.name_start..entry.name_end]))
  sorted = @entries.take()
  @last_placed = none

  prove every rank: Int {
    heavy_above(sorted, @policy, rank) == heavy_above(old @entries, @policy, rank)
  }

  prove every rank: Int {
    contenders_above(sorted, @policy, rank) == contenders_above(old @entries, @policy, rank)
  }

  var free_places = @policy.top
  for at, entry in sorted {
    invariant free_places == @policy.top - @places_taken()
    invariant (@last_placed is none) == (@policy.top == 0 or free_places > 0)
    invariant @places_taken() == min(@policy.top, contenders(sorted[..at], @policy))
    invariant every rank: Int {
      min(@policy.top, contenders_above(@entries, @policy, rank))
        == min(@policy.top, contenders_above(sorted[..at], @policy, rank))
    }

    invariant every position, kept in @entries {
      weight_of(kept.tally) > @policy.threshold
        or (contends(kept.tally, @policy)
          and contenders(@entries[..position], @policy) < @policy.top)
    }

    invariant every kept in @entries { (old self).has_entry(kept.tally, kept.contents) }
    invariant every rank: Int {
      heavy_above(@entries, @policy, rank) == heavy_above(sorted[..at], @policy, rank)
    }

    invariant @heavy_count() + sorted[at..].count(left => weight_of(left.tally) > @policy.threshold)
      == (old self).heavy_count()
    invariant every later in 1..@entries.size {
      @entries[later - 1].tally.rank() >= @entries[later].tally.rank()
    }

    invariant every kept in @entries {
      every left in sorted[at..] { left.tally.rank() <= kept.tally.rank() }
    }

    invariant @entry_count() + sorted.size - at == (old self).entry_count()
    invariant every which: Int {
      @sum(which) + sorted[at..].sum(left => left.tally.number(which)) == (old self).sum(which)
    }

    if free_places > 0 and not @policy.is_small(entry.tally.rank()) {
      free_places -= 1
      if free_places == 0 { @last_placed = @entries.size }
      @entries.push(entry)
    } else if entry.tally.weight() > @policy.threshold {
      @entries.push(entry)
    } else {
      @remainder.add(entry.tally)
    }
  }

  @kept_by_last_trim = @entries.size
}
