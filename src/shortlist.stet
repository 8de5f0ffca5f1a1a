// Chooses which of one folder's entries get a line in the report, and folds the rest into a
// remainder. It folds as it goes, so a folder of millions of files takes little memory.
import ./tally { Amount, Tally }

// Every entry of more than `threshold` bytes is kept, and so are the `top` heaviest.
pub data Policy { threshold: Amount, top: Size }

// If the entry is a folder that's opened, `contents` is the report's number for its Shortlist.
pub data Entry { name_start: Size, name_end: Size, tally: Tally, contents: Size? }

pub data Remainder { entries: Amount = 0, tally: Tally = Tally {} }

pub type Shortlist {
  policy: Policy,
  pub readonly entries: List<Entry> = [],
  pub readonly remainder: Remainder = Remainder {},
  names: List<u8> = [],  // end to end, so that adding an entry seldom allocates
  heaviest_folded: Int = -1,
  kept_by_last_trim: Size = 0,
}
  claim @heaviest_folded <= @policy.threshold
  // A remainder is never too heavy for its count of entries. So `1 more` is never above the share,
  // and a remainder that gets no line has no bytes or files to lose.
  claim @remainder.tally.bytes <= @remainder.entries * @policy.threshold
  claim @remainder.entries > 0 or @remainder.tally.files == 0
  // Nothing is folded while there are fewer lines than were asked for.
  claim @remainder.entries == 0 or @entries.size >= @policy.top
  claim @heaviest_folded < 0 or @entries.size >= @policy.top

// Trimming waits until the list has doubled and grown by this much, so that it's cheap on average.
const slack = 256

pub fn Shortlist.new(policy: Policy) -> Shortlist { Shortlist { policy } }

pub fn Shortlist.total(self) -> Tally {
  claim result.bytes == @bytes() and result.files == @files()

  var total = copy @remainder.tally
  for entry in @entries { total.add(entry.tally) }
  total
}

pub fn Shortlist.name_of(self, entry: Entry) -> [u8] { @names[entry.name_start..entry.name_end] }

// What the kept entries and the remainder come to together.
pub spec fn Shortlist.bytes(self) -> Int {
  @entries.sum(entry => entry.tally.bytes) + @remainder.tally.bytes
}

pub spec fn Shortlist.files(self) -> Int {
  @entries.sum(entry => entry.tally.files) + @remainder.tally.files
}

spec fn Shortlist.entry_count(self) -> Int { @entries.size + @remainder.entries }

spec fn Shortlist.heavy_count(self) -> Int {
  @entries.count(entry => entry.tally.bytes > @policy.threshold)
}

spec fn Shortlist.count_above(self, bytes: Int) -> Int {
  @entries.count(entry => entry.tally.bytes > bytes)
}

// The entries are the heaviest of the earlier ones, in order, and no more than need a line.
spec fn Shortlist.keeps_heaviest_of(self, earlier: Shortlist) -> Bool {
  lightest = @entries.last()?.tally.bytes else return true
  @count_above(lightest) == earlier.count_above(lightest)
    and (@entries.size <= @policy.top or lightest > @policy.threshold)
    and every at in 1..@entries.size { @entries[at - 1].tally.bytes >= @entries[at].tally.bytes }
}

// Whether a kept entry has this total and these contents.
pub spec fn Shortlist.has_entry(self, tally: Tally, contents: Size?) -> Bool {
  any entry in @entries { entry.tally == tally and entry.contents == contents }
}

inline fn Remainder.add(edit self, tally: Tally) {
  @entries += 1
  @tally.add(tally)
}

pub fn Shortlist.add(edit self, name: [u8], tally: Tally, contents: Size?) {
  claim @bytes() == (old self).bytes() + tally.bytes
  claim @files() == (old self).files() + tally.files
  claim @entry_count() == (old self).entry_count() + 1
  claim every entry in @entries {
    (entry.tally == tally and entry.contents == contents)
      or (old self).has_entry(entry.tally, entry.contents)
  }

  // Nothing above the threshold is ever hidden.
  claim @heavy_count() == (old self).heavy_count() + Int(tally.bytes > @policy.threshold)

  if tally.bytes < @heaviest_folded or (tally.bytes == @heaviest_folded and not @wins_tie(name)) {
    return @remainder.add(tally)
  }

  name_start = @names.size
  @names.extend(name)
  @entries.push(Entry { name_start, name_end: @names.size, tally, contents })
  if @entries.size > 2 * @kept_by_last_trim + slack { @trim() }
}

// Whether an entry as heavy as the heaviest folded one would displace one that the last trim kept.
fn Shortlist.wins_tie(self, name: [u8]) -> Bool {
  last_kept = @entries.get(@kept_by_last_trim - 1) else return false
  last_kept.tally.bytes == @heaviest_folded and name.less(@name_of(last_kept))
}

// Whether files with this total could each be too light for a line in a list that's been trimmed.
pub fn Shortlist.can_fold(self, files: Tally) -> Bool {
  if files.files == 0 { return files.bytes == 0 }
  most_each = min(@policy.threshold, @entries.last()?.tally.bytes else @policy.threshold)
  @entries.size >= @policy.top and i128(files.bytes) <= i128(files.files) * i128(most_each)
}

// Counts the files whose names weren't kept. This comes after the last trim.
pub fn Shortlist.add_unnamed(edit self, files: Tally) {
  require @can_fold(files)
  claim @entries == old @entries
  claim @bytes() == (old self).bytes() + files.bytes
  claim @files() == (old self).files() + files.files
  claim @entry_count() == (old self).entry_count() + files.files

  @remainder.entries += files.files
  @remainder.tally.add(files)
}

// Leaves just the entries that get a line, heaviest first. Those that tie are in order of name.
pub fn Shortlist.trim(edit self) {
  claim @bytes() == (old self).bytes()
  claim @files() == (old self).files()
  claim @entry_count() == (old self).entry_count()
  claim @heavy_count() == (old self).heavy_count()
  claim every entry in @entries { (old self).has_entry(entry.tally, entry.contents) }
  claim @keeps_heaviest_of(old self)

  @fold_lightest()
  @kept_by_last_trim = @entries.size

  all_names = @names.take()
  for edit entry in @entries {
    name = all_names[entry.name_start..entry.name_end]
    entry.name_start = @names.size
    @names.extend(name)
    entry.name_end = @names.size
  }
}

fn Shortlist.fold_lightest(edit self) {
  claim @keeps_heaviest_of(old self)

  names = @names[..]
  @entries.sort_by(entry => (-entry.tally.bytes, names[entry.name_start..entry.name_end]))
  spec sorted = @entries
  while @entries.size > @policy.top {
    invariant @entries.is_prefix_of(sorted)

    lightest = @entries[@entries.size - 1].tally
    if lightest.bytes > @policy.threshold { break }
    @entries.pop()
    @remainder.add(lightest)
    @heaviest_folded = lightest.bytes
  }

  spec least = @entries.last()?.tally.bytes else Int.max_value()
  prove sorted.count(entry => entry.tally.bytes > least) == (old self).count_above(least)
  prove sorted[@entries.size..].count(entry => entry.tally.bytes > least) == 0
  prove sorted == @entries + sorted[@entries.size..]
}
