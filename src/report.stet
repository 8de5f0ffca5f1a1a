// Gathers the report during the walk. The grand total is known before the walk starts, so a folder
// that turns out to be light is forgotten as soon as it ends, apart from its own entry. The files
// of the opened folders are added afterward, from the notes of candidates, unless the walk is of a
// comparison, which has them all.
import cores
import ./candidates { Wanted }
import ./changes { Change }
import ./differences
import ./input { Input }
import ./keys
import ./loading { Loaded, Pair }
import ./notes { Note }
import ./share { Selection }
import ./shortlist { Policy, Shortlist }
import ./stability
import ./tally { Amount, Ranked, Sum, Tally }
import ./totals
import ./trie { Trie }
import ./walk { Visit }

// An Entry's `contents` is a position in `opened`. The last one there is the top level.
pub type Report<T: Ranked> { pub readonly total: T, pub readonly opened: List<Shortlist<T>> }
  // The entries and the remainder under each opened folder add up to its own line.
  claim @opened.last() is some(top_level) and adds_up_to(top_level, T.zero(), @total)
  claim every list in @opened {
    every entry in list.entries {
      if entry.contents is some(position) {
        @opened.get(position) is some(inner) and adds_up_to(inner, T.zero(), entry.tally)
      }
    }
  }

spec fn adds_up_to<T: Ranked>(list: Shortlist<T>, unnamed: T, total: T) -> Bool {
  every which: Int {
    list.sum(which) + unnamed.number(which) == total.number(which)
  }
}

// Each opened folder in the list has the total that's at its position.
spec fn agrees_with<T: Ranked>(list: Shortlist<T>, opened_totals: [T]) -> Bool {
  every entry in list.entries {
    if entry.contents is some(position) { opened_totals.get(position) == entry.tally }
  }
}

data Found<T> { depth: Size, name_end: Size, tally: T }

// The entries from one stretch of the walk, with the names end to end. If a bucket's prefix stops
// partway through a name, all the names at `stem_depth` begin with that `stem`. It's kept only
// once, or they could be thousands of times as large as their bucket.
data Findings<T: Ranked> {
  found: List<Found<T>> = [],
  names: List<u8> = [],
  stem: List<u8> = [],
  stem_depth: Size? = none,
}

inline fn Findings.for_each<T, E>(self, visit: fn(Size, [u8], T) fails E) {
  var name_start = 0, joined = copy @stem
  for item in @found {
    name = @names[name_start..item.name_end]
    name_start = item.name_end
    if item.depth == @stem_depth {
      joined.truncate(@stem.size)
      joined.extend(name)
      visit(item.depth, joined, item.tally)
    } else {
      visit(item.depth, name, item.tally)
    }
  }
}

// A folder that stays shut takes the place of its contents, which came just before it.
inline fn Findings.add_visit(edit self, entry: Visit<T>, threshold: u64) {
  // Every entry above the threshold stays, and so does every one that isn't deeper than this one.
  claim @found.last() is some(added) and added.depth == entry.depth and added.tally == entry.tally
  claim @found[..@found.size - 1].is_prefix_of(old @found)
  claim every dropped in (old @found)[@found.size - 1..] {
    dropped.depth > entry.depth and dropped.tally.weight() <= entry.tally.weight() <= threshold
  }

  if entry.tally.weight() <= threshold {
    while @found.last() is some(last) and last.depth > entry.depth {
      if last.tally.weight() > entry.tally.weight() { panic("a folder holds its subfolders") }
      @found.pop()
    }

    @names.truncate(@found.last()?.name_end else 0)
  }

  if entry.name_start < entry.prefix_size and @stem_depth is none {
    @stem = entry.key[entry.name_start..entry.prefix_size]
    @stem_depth = entry.depth
  }

  @names.extend(entry.key[max(entry.name_start, entry.prefix_size)..])
  @found.push(Found { depth: entry.depth, name_end: @names.size, tally: entry.tally })
}

// `unfinished` has the entries so far of the folder at each depth. `unnamed` has the files of
// each opened folder that aren't in its Shortlist yet.
type Builder<T: Ranked> {
  policy: Policy,
  unfinished: List<Shortlist<T>> = [],
  opened: List<Shortlist<T>> = [],
  unnamed: List<T> = [],
  opened_totals: ProofOnly<List<T>> = proof_only([]),
}
  claim @opened.size == @unnamed.size == @opened_totals.size
  claim every at, list in @opened { adds_up_to(list, @unnamed[at], @opened_totals[at]) }
  claim every list in @opened { agrees_with(list, @opened_totals) }
  claim every list in @unfinished { agrees_with(list, @opened_totals) }

// Opens the folder whose entries are at `depth`, and returns its position.
fn Builder.open(edit self, depth: Size, total: T) -> Size {
  claim @opened_totals == old @opened_totals + [total] and result == @opened.size - 1

  subfolders = if depth < @unfinished.size {
    @unfinished.remove(depth)
  } else {
    Shortlist<T>.new(@policy)
  }

  @unnamed.push(total.without(subfolders.total()) else panic("a folder holds its subfolders"))
  @opened.push(subfolders)
  @opened_totals = proof_only(@opened_totals + [total])
  @opened.size - 1
}

// Returns the position of the folder's contents, if it's opened.
fn Builder.end_folder(edit self, depth: Size, total: T) -> Size? {
  claim (result is not none) == (total.weight() > @policy.threshold)
  claim if result is some(position) { @opened_totals.get(position) == total }

  if total.weight() > @policy.threshold { return @open(depth + 1, total) }
  @unfinished.truncate(depth + 1)
  none
}

fn Builder.add_folder(edit self, depth: Size, name: [u8], total: T) {
  // The folder gets one entry, which is opened exactly when it's above the threshold.
  claim Shortlist.add.calls.size == 1
  claim before Shortlist<T>.add(_, added, tally, inside) {
    added == name
      and tally == total
      and (inside is not none) == (total.weight() > old @policy.threshold)
  }

  while @unfinished.size <= depth { @unfinished.push(Shortlist.new(@policy)) }
  contents = @end_folder(depth, total)
  @unfinished[depth].add(name, total, contents)
}

fn Builder.add_file(edit self, position: Size, name: [u8], tally: T) {
  @unnamed[position] = @unnamed[position].without(tally) else panic("a folder holds its files")
  @opened[position].add(name, tally, none)
}

// For a file that comes in the walk's order, before its folder has ended.
inline fn Builder.add_walked_file(edit self, depth: Size, name: [u8], tally: T) {
  claim Shortlist.add.calls.size == 1
  claim before Shortlist<T>.add(_, added, given, _) { added == name and given == tally }

  while @unfinished.size <= depth { @unfinished.push(Shortlist.new(@policy)) }
  @unfinished[depth].add(name, tally, none)
}

// The top level has to be the last that was opened.
fn Builder.finish(take self, add_unnamed: fn(edit Shortlist<T>, T)) -> Report<T> {
  claim (old @opened_totals).last() is some(total)
    and every which: Int { result.total.number(which) == total.number(which) }

  spec opened_totals = @opened_totals
  Builder { opened: lists, unnamed, .. } = take self
  var opened = lists
  opened.parallel_each((position, edit list) => {
    invariant every at, each_list in opened {
      agrees_with(each_list, opened_totals)
        and adds_up_to(
          each_list,
          if at < position { T.zero() } else { unnamed[at] },
          opened_totals[at],
        )
    }

    list.trim()
    add_unnamed(edit list, unnamed[position])
  })

  Report { total: opened[opened.size - 1].total(), opened }
}

// An opened folder whose path is the first `parent_size` bytes of the last one's, and then `name`.
data Pending { position: Size, parent_size: Size, name: [u8] }

// Asks for the candidates of each opened folder that has files of its own.
fn ask_for_files(builder: Builder<Tally>, nodes: Trie, edit wanted: Wanted) {
  var path = List<u8>()
  var stack: List<Pending> = [
    Pending { position: builder.opened.size - 1, parent_size: 0, name: [] },
  ]
  while stack.pop() is some(folder) {
    path.truncate(folder.parent_size)
    path.extend(keys.decode(folder.name))
    if builder.unnamed[folder.position].files > 0 { wanted.add(nodes, path, folder.position) }

    list = builder.opened[folder.position]
    for entry in list.entries {
      position = entry.contents else continue
      stack.push(Pending { position, parent_size: path.size, name: list.name_of(entry) })
    }
  }
}

// `folder` is a position in the report's `opened`.
data NotedFile { folder: Size, name_start: Size, name_end: Size, size: Amount }

// The files that one note led to, with their names end to end.
data NotedFiles { files: List<NotedFile>, names: List<u8> }

fn find_files(wanted: Wanted, input: Input, note: Note) -> NotedFiles {
  var files = List<NotedFile>(), names = List<u8>()
  note.with_bytes(bytes => wanted.each_in(bytes, input, note.checksums, (folder, name, size) => {
    files.push(NotedFile { folder, name_start: names.size, name_end: names.size + name.size, size })
    names.extend(name)
  }))

  NotedFiles { files, names: keys.encode(names) }
}

// `loaded` has to have been loaded for the same selection.
pub fn build(take loaded: Loaded, input: Input, selection: Selection) -> Report<Tally> {
  claim if succeeds and selection.share > 0 { Report.check_none_is_hidden returned _ }

  policy = Policy.new(selection, loaded.total.weight())
  var (builder, total) = totals.fold_folders(
    loaded.tree,
    Builder<Tally> { policy },
    Findings<Tally> {},
    (edit findings, folder) => findings.add_visit(folder, policy.threshold),
    (edit so_far, findings) => findings.for_each(
      (depth, name, tally) => so_far.add_folder(depth, name, tally)
    ),
  )

  loaded.check_total(total)
  _ = builder.open(0, total)
  loaded.tree.leaves.clear()

  var wanted = Wanted.new(loaded.hasher)
  ask_for_files(builder, loaded.tree.nodes, edit wanted)
  builder = cores.fold(
    loaded.notes,
    :in_order,
    builder,
    note => find_files(wanted, input, note),
    (edit so_far, take noted) => for file in noted.files {
      name = noted.names[file.name_start..file.name_end]
      so_far.add_file(file.folder, name, Tally { bytes: file.size, files: 1 })
    },
  )

  stability.check_unchanged(input, loaded.blocks)
  report = builder.finish(shortlist.add_unnamed)

  // At a share of 0, a remainder is proved to have no bytes at all.
  if selection.share > 0 {
    report.check_none_is_hidden(loaded.large_sizes, policy.threshold)
  }

  report
}

// The sizes come straight from the parser, so this doesn't rely on the tree, the size classes or
// the notes.
fn Report.check_none_is_hidden(self, large_sizes: [Amount], threshold: u64) {
  claim large_sizes.count(size => size > threshold) == @files_above(threshold)

  if @files_above(threshold) != large_sizes.count(size => size > threshold) {
    panic("the report doesn't have one line for each file above the share")
  }
}

fn Report.files_above(self, threshold: u64) -> Int {
  @opened.sum(
    list => list.entries.count(entry => entry.contents is none and entry.tally.weight() > threshold)
  )
}

// The share is of the total's turnover, which takes a walk of its own to find.
pub fn compare(pair: Pair, selection: Selection) -> Report<Change> {
  claim if succeeds {
    result.total.grown - result.total.freed == pair.later.bytes - pair.earlier.bytes
      and result.total.files == pair.later.files - pair.earlier.files
  }

  (_, whole) = differences.fold(pair, (), (), (edit _, _) => {}, (edit _, take _) => {})
  policy = Policy.new(selection, whole.change().weight())
  var (builder, _) = differences.fold(
    pair,
    Builder<Change> { policy },
    Findings<Change> {},
    (edit findings, entry) => {
      Visit { key, prefix_size, name_start, depth, tally } = entry
      findings.add_visit(
        Visit { key, prefix_size, name_start, depth, tally: tally.change() },
        policy.threshold,
      )
    },
    (edit so_far, findings) => findings.for_each((depth, name, change) => {
      if keys.names_folder(name) {
        so_far.add_folder(depth, name, change)
      } else {
        so_far.add_walked_file(depth, name, change)
      }
    }),
  )

  _ = builder.open(0, whole.change())
  report = builder.finish((edit _, unnamed) => {
    if unnamed != Change {} { panic("a folder's entries don't add up to its change") }
  })

  proof changes.numbers_say_all(report.total, whole.change())
  report
}
