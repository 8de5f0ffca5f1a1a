// Reads a listing into a tree. Each core takes a block all the way from the input to the buckets.
import cores
import io
import ./block { Block }
import ./candidates { Delivered }
import ./checksums { Checksums }
import ./cutting { Cursor, Next }
import ./entries { Layout, Stats }
import ./filling { Batch, Limits, Memory, Meter, Nodes, Setup }
import ./input { Input }
import ./lanes { Lane, Lanes, lane_count }
import ./listing { BadLine, File, Parser, Summary, TotalTooLarge }
import ./notes { Note, Notes, Shelf }
import ./numbering
import ./ranks
import ./share { Selection }
import ./shortlist { Policy }
import ./sides { Side }
import ./spans { Hasher, margin }
import ./spill { SpillFile }
import ./stability
import ./tally { Amount, Tally }
import ./tree { Tree }
import ./trie { Route, Trie }

// What the tree is for, which decides what it has to hold.
pub type Purpose = files | folders | report(Selection) | comparison(Side)

fn layout_for(purpose: Purpose) -> Layout {
  match purpose {
    :files => Layout.bare()
    :folders | :comparison(_) => Layout.tallied()
    :report(selection) => Layout.tallied(selection.top)
  }
}

// `blocks` is empty for a stream. `large_sizes` has the size of each file that may be above the
// report's share, unless that share is 0.
pub data Loaded {
  tree: Tree,
  total: Tally,
  hasher: Hasher,
  notes: List<Note>,
  blocks: List<Checksums>,
  large_sizes: List<Amount>,
}

// Each output ends with this, since it's only tested that the tree keeps every file.
pub fn Loaded.check_total(self, walked: Tally) {
  claim walked == @total

  if walked != @total { panic("the walk's total differs from the listing's") }
}

// One core's buffers.
type Worker {
  block: Block = Block {},
  parser: Parser = Parser.new(),
  batch: Batch,
  scratch: List<u8> = [],
}

// What the cores share, apart from the tree.
type Depot { idle: List<Worker> = [], bytes_so_far: Amount = 0 }

fn Depot.take_worker(edit self) -> Worker? { @idle.pop() }

fn Depot.return_worker(edit self, take worker: Worker) { @idle.push(worker) }

// Returns the sum so far, or none if it's too large.
fn Depot.count(edit self, bytes: Amount) -> Amount? {
  @bytes_so_far = try @bytes_so_far.checked_add(bytes)
  @bytes_so_far
}

locked port Shared = Depot { take_worker, return_worker, count }

type Job { number: Size, source: Next, worker: Worker }

// A mistake in the listing is kept as a value, since reporting it takes the blocks before it.
type Outcome = loaded(Summary, large_sizes: List<Amount>) | bad(BadLine) | too_large

data Progress {
  summary: Summary = Summary {},
  blocks: List<Checksums> = [],
  large_sizes: List<Amount> = [],
}

fn set_up(layout: Layout, limits: Limits) -> Setup {
  Setup { layout, hasher: Hasher.new(u64(Random.below(1 << 62))), limits }
}

pub fn load(input: Input, purpose: Purpose, limits: Limits) -> Loaded {
  claim if succeeds { stability.check_unchanged returned _ }

  setup = set_up(layout_for(purpose), limits)
  with Nodes = Trie.new(),
      Lanes = List.filled(lane_count, Lane.new(setup.layout, setup.hasher)),
      Memory = Meter {},
      Notes = Shelf.new() {
    progress = read_listing(input, purpose, setup)
    SpillFile.flush()
    Loaded {
      tree: filling.finish(setup.layout),
      total: progress.summary.total,
      hasher: setup.hasher,
      notes: Notes.take_all(),
      blocks: progress.blocks,
      large_sizes: progress.large_sizes,
    }
  }
}

// Two listings in one tree, and the total of each.
pub data Pair { tree: Tree, earlier: Tally, later: Tally }

pub type BadListing = bad_line(Side, BadLine) | too_large(Side)

pub fn load_pair(earlier: Input, later: Input, limits: Limits) -> Pair {
  claim if succeeds { read_listing.calls.size == 2 and read_listing never failed }

  setup = set_up(layout_for(:comparison(:earlier)), limits)
  with Nodes = Trie.new(),
      Lanes = List.filled(lane_count, Lane.new(setup.layout, setup.hasher)),
      Memory = Meter {},
      Notes = Shelf.new() {
    first = read_side(earlier, :earlier, setup)
    second = read_side(later, :later, setup)

    // It may have changed while the later one was read.
    stability.check_unchanged(earlier, first.blocks)
    SpillFile.flush()
    Pair {
      tree: filling.finish(setup.layout),
      earlier: first.summary.total,
      later: second.summary.total,
    }
  }
}

fn read_side(input: Input, side: Side, setup: Setup) -> Progress {
  read_listing(input, :comparison(side), setup) catch e {
    match e {
      BadLine(line) => fail BadListing.bad_line(side, line)
      TotalTooLarge(_) => fail BadListing.too_large(side)
      io.Error(failure) => fail failure
    }
  }
}

fn read_listing(input: Input, purpose: Purpose, setup: Setup) -> Progress {
  claim if succeeds { stability.check_unchanged returned _ }

  with Shared = Depot {} {
    (progress, _) = cores.fold_stream(
      (Cursor.new(), 0),
      (edit place) => {
        var worker = Shared.take_worker() else Worker { batch: Batch.new(setup) }
        source = try place.0.next(input, setup.limits.block_bytes, edit worker.block)
        place.1 += 1
        some(Job { number: place.1 - 1, source, worker })
      },
      :in_order,
      Progress {},
      (take job) => {
        source = checksums.read_block(input, job.source, edit job.worker.block)
        outcome = job.worker.load_block(input, purpose, setup, job.number, source)
        Shared.return_worker(take job.worker)
        (source, outcome)
      },
      (edit so_far, (source, outcome)) => {
        if source is some(stored) { so_far.blocks.push(stored) }
        add_outcome(edit so_far, outcome) catch mistake {
          // A listing that's being written may only seem bad.
          stability.check_unchanged(input, so_far.blocks)
          fail mistake
        }
      },
    )

    stability.check_unchanged(input, progress.blocks)
    progress
  }
}

fn add_outcome(edit whole: Progress, outcome: Outcome) {
  match outcome {
    :bad(line) => fail BadLine { ..line, number: whole.summary.lines + line.number }
    :too_large => fail TotalTooLarge {}
    :loaded(summary, large_sizes) => {
      whole.summary.add(summary)
      whole.large_sizes.extend(large_sizes)
    }
  }
}

fn Worker.load_block(
  edit self,
  input: Input,
  purpose: Purpose,
  setup: Setup,
  number: Size,
  source: Checksums?,
) -> Outcome {
  summary = @parser.parse(edit @block, input.line_end) catch mistake {
    return match mistake {
      BadLine(line) => :bad(line)
      TotalTooLarge(_) => :too_large
    }
  }

  // Such a listing will be refused, and its sums mustn't overflow in the tree before then.
  bytes_so_far = Shared.count(summary.total.bytes) else return :loaded(summary, [])

  match purpose {
    :files => @deliver_files(number * setup.limits.block_bytes)
    :folders | :report(_) => @deliver_folders()
    :comparison(side) => @deliver_marked(side)
  }

  var large_sizes = List<Amount>()
  if purpose is :report(selection) {
    threshold = share.threshold(u64(bytes_so_far), selection.share)
    @leave_note(setup.hasher, source, Policy { threshold, top: selection.top })
    if selection.share > 0 and summary.total.bytes > threshold {
      large_sizes = sizes_above(threshold, @parser.files())
    }
  }

  @batch.settle()
  :loaded(summary, large_sizes)
}

fn sizes_above(threshold: u64, files: [File]) -> List<Amount> {
  files.filter(file => file.size > threshold).map(file => file.size)
}

// This has to come before the batch settles, which reuses its lists.
fn Worker.leave_note(edit self, hasher: Hasher, source: Checksums?, policy: Policy) {
  (routes, stats) = @batch.paths()
  delivered = Delivered { hasher, text: @block.text, files: @parser.files(), routes, stats }
  written = delivered.write_note(source, policy, edit @scratch)
  _ = Memory.add(written.size)
  Notes.add(Note { source, kept: written })
}

// No block has more lines than bytes, so the positions of two blocks don't overlap.
fn Worker.deliver_files(edit self, first_position: Size) {
  files = @parser.files()
  @scratch.clear()
  @batch.fill(files.size, (edit routes, edit _) => {
    for index, file in files {
      start = @scratch.size
      numbering.put_numbered(edit @scratch, @block.text, file, first_position + index)
      routes[index] = Route { start, end: @scratch.size }
    }

    files.size
  })

  @scratch.grow_by(margin, 0)
  @batch.deliver(@scratch)
}

fn Worker.deliver_marked(edit self, side: Side) {
  files = @parser.files()
  @scratch.clear()
  @batch.fill(files.size, (edit routes, edit stats) => {
    for index, file in files {
      start = @scratch.size
      sides.put_marked(edit @scratch, @block.text[file.start..file.end], side)
      routes[index] = Route { start, end: @scratch.size }
      stats[index] = Stats { tally: Tally { bytes: file.size, files: 1 } }
    }

    files.size
  })

  @scratch.grow_by(margin, 0)
  @batch.deliver(@scratch)
}

fn Worker.deliver_folders(edit self) {
  files = @parser.files()
  @batch.fill(
    files.size,
    (edit routes, edit stats) => join_neighbors(@block.text, files, edit routes, edit stats),
  )
  @batch.deliver(@block.text)
}

spec fn spells(text: [u8], start: Int, end: Int, path: [u8]) -> Bool {
  0 <= start <= end <= text.size and text[start..end] == path
}

// The first `count` routes give the folder just the bytes and the files that are directly in it.
spec fn counts_files_in(
  folder: [u8],
  text: [u8],
  files: [File],
  routes: [Route],
  stats: [Stats],
  count: Int,
) -> Bool {
  0 <= count <= min(routes.size, stats.size)
    and range_list(0, count).sum(at => if spells(text, routes[at].start, routes[at].end, folder) {
      stats[at].tally.bytes
    } else {
      0
    }) == files.sum(file => if spells(text, file.start, file.name, folder) { file.size } else { 0 })
    and range_list(0, count).sum(at => if spells(text, routes[at].start, routes[at].end, folder) {
      stats[at].tally.files
    } else {
      0
    }) == files.count(file => spells(text, file.start, file.name, folder))
}

// Makes one route for each stretch of files that are in the same folder, and returns their count.
simd fn join_neighbors(
  text: [u8],
  files: [File],
  edit routes: [Route],
  edit stats: [Stats],
) -> Size {
  claim every folder: List<u8> { counts_files_in(folder, text, files, routes, stats, result) }

  var count: Size = 0, last_start: Size = 0, last_length = -1
  for index, File { start, name, size, .. } in files {
    invariant count <= routes.size and count <= stats.size
    invariant if count == 0 {
      last_length == -1
    } else {
      routes[count - 1].start == last_start and routes[count - 1].end == last_start + last_length
    }

    invariant every folder: List<u8> {
      counts_files_in(folder, text, files[..index], routes, stats, count)
    }

    (tally, rank) = (Tally { bytes: size, files: 1 }, ranks.rank_of(size))
    if name - start == last_length and spans.are_equal(text, start, text, last_start, last_length) {
      edit joined = stats[count - 1]
      joined.tally.add(tally)
      joined.ranks = ranks.insert(joined.ranks, rank)
    } else {
      routes[count] = Route { start, end: name }
      stats[count] = Stats { tally, ranks: rank }
      (count, last_start, last_length) = (count + 1, start, name - start)
    }
  }

  count
}
