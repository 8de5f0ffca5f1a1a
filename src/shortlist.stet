// Chooses which of one folder's entries get a line in the report, and folds the rest into a
// remainder. It folds as it goes, so a folder of millions of files takes little memory.
import ./tally { Amount, Ranked, Sum, Tally }

// Every entry that weighs more than `threshold` is kept, and so are the `top` that rank highest.
pub data Policy { threshold: u64, top: Size }

// If the entry is a folder that's opened, `contents` is the report's number for its Shortlist.
pub data Entry<T> { name_start: Size, name_end: Size, tally: T, contents: Size? }

pub data Remainder<T: Sum> { entries: Amount = 0, tally: T }

pub type Shortlist<T: Ranked> {
  policy: Policy,
  pub readonly entries: List<Entry<T>> = [],
  pub readonly remainder: Remainder<T>,
  names: List<u8> = [],  // end to end, so that adding an entry seldom allocates
  kept_by_last_trim: Size = 0,
}
  // A remainder is never too heavy for its count of entries. So `1 more` is never above the share,
  // and a remainder that gets no line has nothing to lose.
  claim weight_of(@remainder.tally) <= @remainder.entries * @policy.threshold
  claim @remainder.entries > 0 or every which: Int { @remainder.tally.number(which) == 0 }
  // Nothing is folded while there are fewer lines than were asked for.
  claim @remainder.entries == 0 or @entries.size >= @policy.top
  claim @kept_by_last_trim <= @entries.size

// Trimming waits until the list has doubled and grown by this much, so that it's cheap on average.
const slack = 256

pub fn Shortlist.new(policy: Policy) -> Shortlist<T> {
  Shortlist { policy, remainder: Remainder { tally: T.zero() } }
}

pub fn Shortlist.total(self) -> T {
  claim every which: Int { result.number(which) == @sum(which) }

  var total = copy @remainder.tally
  for entry in @entries { total = total.plus(entry.tally) }
  total
}

pub fn Shortlist.name_of(self, entry: Entry<T>) -> [u8] { @names[entry.name_start..entry.name_end] }

// What the kept entries and the remainder come to together, in one of their numbers.
pub spec fn Shortlist.sum(self, which: Int) -> Int {
  @entries.sum(entry => entry.tally.number(which)) + @remainder.tally.number(which)
}

spec fn weight_of<T: Ranked>(tally: T) -> Int { tally.number(0) }

spec fn Shortlist.entry_count(self) -> Int { @entries.size + @remainder.entries }

spec fn Shortlist.heavy_count(self) -> Int {
  @entries.count(entry => weight_of(entry.tally) > @policy.threshold)
}

spec fn Shortlist.count_above(self, rank: Int) -> Int {
  @entries.count(entry => entry.tally.rank() > rank)
}

spec fn heavy_above<T: Ranked>(entries: [Entry<T>], policy: Policy, rank: Int) -> Int {
  entries.count(entry => weight_of(entry.tally) > policy.threshold and entry.tally.rank() > rank)
}

// The entries are the highest of the earlier ones, and then just the heavy ones, all in order.
spec fn Shortlist.keeps_best_of(self, earlier: Shortlist<T>) -> Bool {
  (if @entries.get(@policy.top - 1) is some(last) {
    @count_above(last.tally.rank()) == earlier.count_above(last.tally.rank())
  })
    and (every rank: Int {
      heavy_above(@entries, @policy, rank) == heavy_above(earlier.entries, @policy, rank)
    })
    and (every at in @policy.top..@entries.size {
      weight_of(@entries[at].tally) > @policy.threshold
    })
    and every at in 1..@entries.size { @entries[at - 1].tally.rank() >= @entries[at].tally.rank() }
}

// Whether a kept entry has this total and these contents.
pub spec fn Shortlist.has_entry(self, tally: T, contents: Size?) -> Bool {
  any entry in @entries { identical(entry.tally, tally) and entry.contents == contents }
}

inline fn Remainder.add(edit self, tally: T) {
  @entries += 1
  @tally = @tally.plus(tally)
}

pub fn Shortlist.add(edit self, name: [u8], tally: T, contents: Size?) {
  claim every which: Int { @sum(which) == (old self).sum(which) + tally.number(which) }
  claim @entry_count() == (old self).entry_count() + 1
  claim every entry in @entries {
    (identical(entry.tally, tally) and entry.contents == contents)
      or (old self).has_entry(entry.tally, entry.contents)
  }

  // Nothing above the threshold is ever hidden.
  claim @heavy_count() == (old self).heavy_count() + Int(weight_of(tally) > @policy.threshold)

  if tally.weight() <= @policy.threshold and @is_outranked(name, tally) {
    return @remainder.add(tally)
  }

  name_start = @names.size
  @names.extend(name)
  @entries.push(Entry { name_start, name_end: @names.size, tally, contents })
  if @entries.size > 2 * @kept_by_last_trim + slack { @trim() }
}

// Whether the last trim kept `top` entries that come before this one.
inline fn Shortlist.is_outranked(self, name: [u8], tally: T) -> Bool {
  if @policy.top == 0 { return true }
  if @kept_by_last_trim < @policy.top { return false }
  last = @entries[@policy.top - 1]
  tally.rank() < last.tally.rank()
    or (tally.rank() == last.tally.rank() and not name.less(@name_of(last)))
}

// Whether files with this total could each be too light for a line in a list that's been trimmed.
pub fn can_fold(list: Shortlist<Tally>, files: Tally) -> Bool {
  if files.files == 0 { return files.bytes == 0 }
  Policy { threshold, top } = list.policy
  most_each = min(threshold, list.entries.last()?.tally.weight() else threshold)
  list.entries.size >= top and i128(files.bytes) <= i128(files.files) * i128(most_each)
}

// Counts the files whose names weren't kept. This comes after the last trim.
pub fn add_unnamed(edit list: Shortlist<Tally>, files: Tally) {
  require can_fold(list, files)
  claim list.entries == old list.entries
  claim every which: Int {
    list.sum(which) == (old list).sum(which) + files.number(which)
  }

  claim list.entry_count() == (old list).entry_count() + files.files

  list.remainder.entries += files.files
  list.remainder.tally.add(files)
}

// Leaves just the entries that get a line, highest first. Those that tie are in order of name.
pub fn Shortlist.trim(edit self) {
  claim every which: Int { @sum(which) == (old self).sum(which) }
  claim @entry_count() == (old self).entry_count()
  claim @heavy_count() == (old self).heavy_count()
  claim every entry in @entries { (old self).has_entry(entry.tally, entry.contents) }
  claim @keeps_best_of(old self)

  @fold_rest()

  all_names = @names.take()
  for edit entry in @entries {
    name = all_names[entry.name_start..entry.name_end]
    entry.name_start = @names.size
    @names.extend(name)
    entry.name_end = @names.size
  }
}

fn Shortlist.fold_rest(edit self) {
  claim @keeps_best_of(old self)
  claim @heavy_count() == (old self).heavy_count()

  names = @names[..]
  @entries.sort_by(entry => (-entry.tally.rank(), names[entry.name_start..entry.name_end]))
  spec sorted = @entries
  rest = @entries.split_off(min(@policy.top, @entries.size))
  spec best = @entries
  prove sorted == best + rest

  spec least = best.last()?.tally.rank() else Int.max_value()
  prove sorted.count(entry => entry.tally.rank() > least) == (old self).count_above(least)
  prove every entry in rest { entry.tally.rank() <= least }
  prove every rank: Int {
    heavy_above(sorted, @policy, rank) == heavy_above(old @entries, @policy, rank)
  }

  for at, entry in rest {
    invariant @entries
      == best + rest[..at].filter(kept => weight_of(kept.tally) > @policy.threshold)
    invariant @count_above(least) == (old self).count_above(least)
    invariant every rank: Int {
      heavy_above(@entries, @policy, rank) + heavy_above(rest[at..], @policy, rank)
        == heavy_above(sorted, @policy, rank)
    }

    invariant @heavy_count() + rest[at..].count(left => weight_of(left.tally) > @policy.threshold)
      == (old self).heavy_count()
    invariant every later in 1..@entries.size {
      @entries[later - 1].tally.rank() >= @entries[later].tally.rank()
    }

    invariant if @entries.last() is some(last) {
      every left in rest[at..] { left.tally.rank() <= last.tally.rank() }
    }

    invariant @entry_count() + rest.size - at == (old self).entry_count()
    invariant every which: Int {
      @sum(which) + rest[at..].sum(left => left.tally.number(which)) == (old self).sum(which)
    }

    if entry.tally.weight() > @policy.threshold {
      @entries.push(entry)
    } else {
      @remainder.add(entry.tally)
    }
  }

  @kept_by_last_trim = @entries.size
}
