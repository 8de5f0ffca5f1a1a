// Reads a listing into a tree. Each core takes a block all the way from the input to the buckets.
import cores
import ./block { Block }
import ./candidates
import ./checksums { Checksums, read_block }
import ./cutting { Cursor, Next }
import ./delivery
import ./entries { Layout }
import ./filling { Batch, Limits, Memory, Meter, Nodes, Setup }
import ./input { Input }
import ./lanes { Lane, Lanes, lane_count }
import ./listing { File, Mistake, Parser, Summary }
import ./notes { Note, Notes, Shelf }
import ./share { Selection }
import ./shortlist { Policy }
import ./sides { Side }
import ./spans { Hasher }
import ./spill { SpillFile }
import ./stability
import ./tally { Amount, Tally }
import ./tree { Tree }
import ./trie { Trie }

// What the tree is for, which decides what it has to hold.
pub type Purpose = files | folders | report(Selection) | comparison(Side)

fn layout_for(purpose: Purpose) -> Layout {
  match purpose {
    :files => Layout.bare()
    :folders | :comparison(_) => Layout.tallied()
    :report(selection) => Layout.tallied(selection.top)
  }
}

fn Purpose.side(self) -> Side? {
  if self is :comparison(side) { side } else { none }
}

// `blocks` is empty for a stream. `large_sizes` has the size of each file that may be above the
// report's share, unless that share is 0.
pub data Loaded {
  tree: Tree,
  total: Tally,
  hasher: Hasher,
  notes: List<Note>,
  blocks: List<Checksums>,
  large_sizes: List<Amount>,
}

// Each output ends with this, since it's only tested that the tree keeps every file.
pub fn Loaded.check_total(self, walked: Tally) {
  claim walked == @total

  if walked != @total { panic("the walk's total differs from the listing's") }
}

// Two listings in one tree, and the total of each.
pub data Pair { tree: Tree, earlier: Tally, later: Tally }

// `side` is none unless two listings are being compared.
pub data BadListing { side: Side?, mistake: Mistake }

pub fn BadListing.message(self) -> LogLine {
  side = @side else return @mistake.message()
  "{side.title}: {@mistake.message()}"
}

pub fn load(input: Input, purpose: Purpose, limits: Limits) -> Loaded {
  claim if succeeds { stability.check_unchanged returned _ }

  var filled = fill_tree([Request { input, purpose }], limits)
  progress = filled.by_listing.remove(0)
  Loaded {
    tree: filled.tree,
    total: progress.summary.total,
    hasher: filled.hasher,
    notes: filled.notes,
    blocks: progress.blocks,
    large_sizes: progress.large_sizes,
  }
}

pub fn load_pair(earlier: Input, later: Input, limits: Limits) -> Pair {
  claim if succeeds { read_listing.calls.size == 2 and read_listing never failed }

  requests = [
    Request { input: earlier, purpose: :comparison(:earlier) },
    Request { input: later, purpose: :comparison(:later) },
  ]
  filled = fill_tree(requests, limits)
  Pair {
    tree: filled.tree,
    earlier: filled.by_listing[0].summary.total,
    later: filled.by_listing[1].summary.total,
  }
}

data Request { input: read Input, purpose: Purpose }
data Filled { tree: Tree, hasher: Hasher, notes: List<Note>, by_listing: List<Progress> }

// Reads the listings into one new tree, one after another. Their purposes have to share a layout.
fn fill_tree(requests: [Request], limits: Limits) -> Filled {
  claim if succeeds {
    read_listing.calls.size == requests.size and read_listing never failed
  }

  claim if succeeds { stability.check_unchanged returned _ }

  (layout, hasher) = (layout_for(requests[0].purpose), Hasher.new(u64(Random.below(1 << 62))))
  setup = Setup { layout, hasher, limits }
  with Nodes = Trie.new(),
      Lanes = List.filled(lane_count, Lane.new(layout, hasher)),
      Memory = Meter {},
      Notes = Shelf.new() {
    var by_listing = List<Progress>()
    for request in requests {
      by_listing.push(read_listing(request.input, request.purpose, setup))
    }

    // An earlier listing may have changed while the last one was read.
    for index in 0..requests.size - 1 {
      stability.check_unchanged(requests[index].input, by_listing[index].blocks)
    }

    SpillFile.flush()
    Filled { tree: filling.finish(layout), hasher, notes: Notes.take_all(), by_listing }
  }
}

// One core's buffers.
type Worker {
  block: Block = Block {},
  parser: Parser = Parser.new(),
  batch: Batch,
  scratch: List<u8> = [],
}

// What the cores share, apart from the tree.
type Depot { idle: List<Worker> = [], bytes_so_far: Amount = 0 }

fn Depot.take_worker(edit self) -> Worker? { @idle.pop() }

fn Depot.return_worker(edit self, take worker: Worker) { @idle.push(worker) }

// Returns the sum so far, or none if it's too large.
fn Depot.count(edit self, bytes: Amount) -> Amount? {
  @bytes_so_far = try @bytes_so_far.checked_add(bytes)
  @bytes_so_far
}

locked port Shared = Depot { take_worker, return_worker, count }

type Job { block_number: Size, next: Next, worker: Worker }

// A mistake in the listing is kept as a value, since reporting it takes the blocks before it.
type Outcome = loaded(Summary, large_sizes: List<Amount>) | bad(Mistake)

data Progress {
  summary: Summary = Summary {},
  blocks: List<Checksums> = [],
  large_sizes: List<Amount> = [],
}

fn read_listing(input: Input, purpose: Purpose, setup: Setup) -> Progress {
  claim if succeeds { stability.check_unchanged returned _ }

  with Shared = Depot {} {
    (progress, _) = cores.fold_stream(
      Cursor.new(),
      (edit cursor) => {
        var worker = Shared.take_worker() else Worker { batch: Batch.new(setup) }
        block_number = cursor.block_count
        next = try cursor.next(input, setup.limits.block_bytes, edit worker.block)
        some(Job { block_number, next, worker })
      },
      :in_order,
      Progress {},
      (take job) => {
        checksums = read_block(input, job.next, edit job.worker.block)
        outcome = job.worker.load_block(input, purpose, setup, job.block_number, checksums)
        Shared.return_worker(take job.worker)
        (checksums, outcome)
      },
      (edit so_far, (checksums, outcome)) => {
        if checksums is some(stored) { so_far.blocks.push(stored) }
        add_outcome(edit so_far, outcome) catch mistake {
          // A listing that's being written may only seem bad.
          stability.check_unchanged(input, so_far.blocks)
          fail BadListing { side: purpose.side(), mistake }
        }
      },
    )

    stability.check_unchanged(input, progress.blocks)
    progress
  }
}

fn add_outcome(edit whole: Progress, outcome: Outcome) {
  match outcome {
    :bad(mistake) => fail mistake.after_lines(whole.summary.lines)
    :loaded(summary, large_sizes) => {
      whole.summary.add(summary)
      whole.large_sizes.extend(large_sizes)
    }
  }
}

fn Worker.load_block(
  edit self,
  input: Input,
  purpose: Purpose,
  setup: Setup,
  block_number: Size,
  checksums: Checksums?,
) -> Outcome {
  summary = @parser.parse(edit @block, input.line_end) catch mistake { return :bad(mistake) }

  // Such a listing will be refused, and its sums mustn't overflow in the tree before then.
  bytes_so_far = Shared.count(summary.total.bytes) else return :loaded(summary, [])

  (text, files) = (@block.text[..], @parser.files())
  var large_sizes = List<Amount>()
  match purpose {
    :files => {
      // No block has more lines than bytes, so the positions of two blocks don't overlap.
      first_position = block_number * setup.limits.block_bytes
      delivery.deliver_numbered(edit @batch, text, files, first_position, edit @scratch)
    }
    :folders => delivery.deliver_folders(edit @batch, text, files)
    :report(selection) => {
      delivery.deliver_folders(edit @batch, text, files)
      policy = Policy.new(selection, u64(bytes_so_far))
      candidates.leave_note(@batch, text, files, checksums, policy, edit @scratch)
      if selection.share > 0 and summary.total.bytes > policy.threshold {
        large_sizes = sizes_above(policy.threshold, files)
      }
    }
    :comparison(side) => delivery.deliver_labeled(edit @batch, text, files, side, edit @scratch)
  }

  @batch.settle()
  :loaded(summary, large_sizes)
}

fn sizes_above(threshold: u64, files: [File]) -> List<Amount> {
  files.filter(file => file.size > threshold).map(file => file.size)
}
