// Gathers the report during the walk. The grand total is known before the walk starts, so a folder
// that turns out to be small is forgotten as soon as it ends, apart from its own entry. The files
// of the opened folders are added afterward, from the notes of candidates.
import cores
import ./candidates { Wanted }
import ./checksums
import ./input { Input }
import ./keys
import ./loading { Loaded }
import ./notes { Note }
import ./share { Selection }
import ./shortlist { Policy, Shortlist }
import ./tally { Amount, Tally }
import ./totals
import ./trie { Trie }
import ./walk { Visit }

// An Entry's `contents` is a position in `opened`. The last one there is the top level.
pub type Report { pub readonly total: Tally, pub readonly opened: List<Shortlist<Tally>> }
  // The entries and the remainder under each opened folder add up to its own line.
  claim @opened.last() is some(top_level) and adds_up_to(top_level, Tally {}, @total)
  claim every list in @opened {
    every entry in list.entries {
      if entry.contents is some(position) {
        @opened.get(position) is some(inner) and adds_up_to(inner, Tally {}, entry.tally)
      }
    }
  }

spec fn adds_up_to(list: Shortlist<Tally>, unnamed: Tally, total: Tally) -> Bool {
  list.sum(0) + unnamed.bytes == total.bytes and list.sum(1) + unnamed.files == total.files
}

// Each opened folder in the list has the total that's at its position.
spec fn agrees_with(list: Shortlist<Tally>, opened_totals: [Tally]) -> Bool {
  every entry in list.entries {
    if entry.contents is some(position) { opened_totals.get(position) == entry.tally }
  }
}

// For a folder, `place` is its depth, and for a file, it's its folder's position in the report.
data Found { place: Size, name_end: Size, tally: Tally }

// What one core has found for the report, with the names end to end.
data Findings { found: List<Found> = [], names: List<u8> = [] }

inline fn Findings.push(edit self, place: Size, name: [u8], tally: Tally) {
  @names.extend(name)
  @found.push(Found { place, name_end: @names.size, tally })
}

inline fn Findings.for_each<E>(self, visit: fn(Size, [u8], Tally) fails E) {
  var name_start = 0
  for item in @found {
    visit(item.place, @names[name_start..item.name_end], item.tally)
    name_start = item.name_end
  }
}

// A folder that stays shut takes the place of its subfolders, which came just before it.
inline fn Findings.add_folder(edit self, folder: Visit<Tally>, threshold: u64) {
  // Every folder above the threshold stays, and so does every one that isn't deeper than this one.
  claim @found.last() is some(added) and added.place == folder.depth and added.tally == folder.tally
  claim @found[..@found.size - 1].is_prefix_of(old @found)
  claim every dropped in (old @found)[@found.size - 1..] {
    dropped.place > folder.depth and dropped.tally.bytes <= folder.tally.bytes <= threshold
  }

  if folder.tally.bytes <= threshold {
    while @found.last() is some(last) and last.place > folder.depth {
      if last.tally.bytes > folder.tally.bytes { panic("a folder holds its subfolders") }
      @found.pop()
    }

    @names.truncate(@found.last()?.name_end else 0)
  }

  @push(folder.depth, folder.name(), folder.tally)
}

// `unfinished` has the subfolders so far of the folder at each depth. `unnamed` has the files of
// each opened folder that aren't in its Shortlist yet.
type Builder {
  policy: Policy,
  unfinished: List<Shortlist<Tally>> = [],
  opened: List<Shortlist<Tally>> = [],
  unnamed: List<Tally> = [],
  opened_totals: ProofOnly<List<Tally>> = proof_only([]),
}
  claim @opened.size == @unnamed.size == @opened_totals.size
  claim every at, list in @opened { adds_up_to(list, @unnamed[at], @opened_totals[at]) }
  claim every list in @opened { agrees_with(list, @opened_totals) }
  claim every list in @unfinished { agrees_with(list, @opened_totals) }

// Opens the folder whose entries are at `depth`, and returns its position.
fn Builder.open(edit self, depth: Size, total: Tally) -> Size {
  claim @opened_totals == old @opened_totals + [total] and result == @opened.size - 1

  subfolders = if depth < @unfinished.size {
    @unfinished.remove(depth)
  } else {
    Shortlist<Tally>.new(@policy)
  }

  @unnamed.push(total.without(subfolders.total()) else panic("a folder holds its subfolders"))
  @opened.push(subfolders)
  @opened_totals = proof_only(@opened_totals + [total])
  @opened.size - 1
}

// Returns the position of the folder's contents, if it's opened.
fn Builder.end_folder(edit self, depth: Size, total: Tally) -> Size? {
  claim (result is not none) == (total.bytes > @policy.threshold)
  claim if result is some(position) { @opened_totals.get(position) == total }

  if total.bytes > @policy.threshold { return @open(depth + 1, total) }
  @unfinished.truncate(depth + 1)
  none
}

fn Builder.add_folder(edit self, depth: Size, name: [u8], total: Tally) {
  // The folder gets one entry, which is opened exactly when it's above the threshold.
  claim Shortlist.add.calls.size == 1
  claim before Shortlist<Tally>.add(_, added, tally, inside) {
    added == name
      and tally == total
      and (inside is not none) == (total.bytes > old @policy.threshold)
  }

  while @unfinished.size <= depth { @unfinished.push(Shortlist.new(@policy)) }
  contents = @end_folder(depth, total)
  @unfinished[depth].add(name, total, contents)
}

fn Builder.add_file(edit self, position: Size, name: [u8], tally: Tally) {
  @unnamed[position] = @unnamed[position].without(tally) else panic("a folder holds its files")
  @opened[position].add(name, tally, none)
}

// The top level has to be the last that was opened.
fn Builder.finish(take self) -> Report {
  spec opened_totals = @opened_totals
  Builder { opened: lists, unnamed, .. } = take self
  var opened = lists
  opened.parallel_each((position, edit list) => {
    invariant every at, each_list in opened {
      agrees_with(each_list, opened_totals)
        and adds_up_to(
          each_list,
          if at < position { Tally {} } else { unnamed[at] },
          opened_totals[at],
        )
    }

    list.trim()
    shortlist.add_unnamed(edit list, unnamed[position])
  })

  Report { total: opened[opened.size - 1].total(), opened }
}

// An opened folder whose path is the first `parent_size` bytes of the last one's, and then `name`.
data Pending { position: Size, parent_size: Size, name: [u8] }

// Asks for the candidates of each opened folder that has files of its own.
fn Builder.ask_for_files(self, nodes: Trie, edit wanted: Wanted) {
  var path = List<u8>()
  var stack: List<Pending> = [Pending { position: @opened.size - 1, parent_size: 0, name: [] }]
  while stack.pop() is some(folder) {
    path.truncate(folder.parent_size)
    path.extend(keys.decode(folder.name))
    if @unnamed[folder.position].files > 0 { wanted.add(nodes, path, folder.position) }

    list = @opened[folder.position]
    for entry in list.entries {
      position = entry.contents else continue
      stack.push(Pending { position, parent_size: path.size, name: list.name_of(entry) })
    }
  }
}

fn find_files(wanted: Wanted, input: Input, note: Note) -> Findings {
  var findings = Findings {}
  note.with_bytes(bytes => wanted.each_in(bytes, input, note.source, (position, name, size) => {
    findings.push(position, name, Tally { bytes: size, files: 1 })
  }))

  Findings { names: keys.encode(findings.names), found: findings.found }
}

// `loaded` has to have been loaded for the same selection.
pub fn build(take loaded: Loaded, input: Input, selection: Selection) -> Report {
  claim if succeeds and selection.share > 0 { Report.check_none_is_hidden returned _ }

  threshold = share.threshold(loaded.total.weight(), selection.share)
  policy = Policy { threshold, top: selection.top }
  var (builder, total) = totals.fold_folders(
    loaded.tree,
    Builder { policy },
    Findings {},
    (edit findings, folder) => findings.add_folder(folder, threshold),
    (edit so_far, findings) => findings.for_each(
      (depth, name, tally) => so_far.add_folder(depth, name, tally)
    ),
  )

  loaded.check_total(total)
  _ = builder.open(0, total)
  loaded.tree.leaves.clear()

  var wanted = Wanted.new(loaded.hasher)
  builder.ask_for_files(loaded.tree.nodes, edit wanted)
  builder = cores.fold(
    loaded.notes,
    :in_order,
    builder,
    note => find_files(wanted, input, note),
    (edit so_far, take findings) => findings.for_each(
      (position, name, tally) => so_far.add_file(position, name, tally)
    ),
  )

  checksums.check_listing(input, loaded.blocks)
  report = builder.finish()

  // At a share of 0, a remainder is proved to have no bytes at all.
  if selection.share > 0 { report.check_none_is_hidden(loaded.large_sizes, threshold) }
  report
}

// The sizes come straight from the parser, so this doesn't rely on the tree, the ranks or the
// notes.
fn Report.check_none_is_hidden(self, large_sizes: [Amount], threshold: u64) {
  claim large_sizes.count(size => size > threshold) == @files_above(threshold)

  if @files_above(threshold) != large_sizes.count(size => size > threshold) {
    panic("the report doesn't have one line for each file above the share")
  }
}

fn Report.files_above(self, threshold: u64) -> Int {
  @opened.sum(
    list => list.entries.count(entry => entry.contents is none and entry.tally.bytes > threshold)
  )
}
