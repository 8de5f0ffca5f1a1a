// Gathers the report during the walk. The grand total is known before the walk starts, so a folder
// that turns out to be small is forgotten as soon as it ends, apart from its own entry.
import ./shortlist { Policy, Shortlist }
import ./tally { Amount, Tally }
import ./tree { Tree }
import ./walk { Item, Walk }

pub type Percent = Decimal(4)
pub type Share = Percent where 0 <= it <= 100

// A Share's units are millionths of the whole.
const units_in_whole = 1_000_000

// The most bytes that an entry can have without being above the share.
fn threshold(total: Amount, share: Share) -> Amount {
  claim every bytes: Int {
    (bytes > result) == (bytes * 1_000_000 > total * share.units)
  }

  Int(i128(total) * i128(share.units) / units_in_whole)
}

// An Entry's `contents` is a position in `opened`.
pub data Report { total: Tally, top_level: Shortlist, opened: List<Shortlist> }

// `unfinished` has the entries so far of the folder at each depth.
type Builder { policy: Policy, unfinished: List<Shortlist>, opened: List<Shortlist> = [] }

fn Builder.take_entries(edit self, depth: Size) -> Shortlist {
  @unfinished[depth].trim()
  replace(edit @unfinished[depth], Shortlist.new(@policy))
}

// Returns the position of the folder's contents, if it's opened.
fn Builder.end_folder(edit self, folder: Item) -> Size? {
  claim (result is not none) == (folder.tally.bytes > @policy.threshold)

  if folder.tally.bytes <= @policy.threshold {
    @unfinished[folder.depth + 1].clear()
    return none
  }

  contents = @take_entries(folder.depth + 1)
  @opened.push(contents)
  @opened.size - 1
}

inline fn Builder.add(edit self, item: Item) {
  while @unfinished.size <= item.depth { @unfinished.push(Shortlist.new(@policy)) }
  contents = if item.kind is :folder { @end_folder(item) } else { none }
  @unfinished[item.depth].add(item.key[item.name_start..], item.tally, contents)
}

// `listed` is the total that was counted as the listing was read.
pub fn build(files: Tree, listed: Tally, share: Share, top: Size) -> Report {
  policy = Policy { threshold: threshold(listed.bytes, share), top }
  start = (Walk.new(), Builder { policy, unfinished: [Shortlist.new(policy)] })
  var (walking, builder) = files.fold_sorted(start, (edit state, run) => {
    run.each_file(
      (shared, tail, size) => state.0.step(shared, tail, size, item => state.1.add(item))
    )
  })

  total = walking.finish(item => builder.add(item))
  if total != listed { panic("the walk's total differs from the listing's") }
  top_level = builder.take_entries(0)
  Report { total, top_level, opened: builder.opened }
}
