// Sorts one bucket, which is small enough to stay in the cache.
//
// Each file gets a 64-bit word, with the next few bytes of its key at the top and its position at
// the bottom, and the words go through a vector sort. Files that tie are sorted again on later
// bytes. The words also show where neighbors first differ, which is just what the walk needs.
import sorted/numbers
import ./keys
import ./records { Record }
import ./tally { Amount }

// A file's key is the first `shared` bytes of the key before it, and then its tail.
data Step { shared: Size, tail_end: Size, size: Amount }

// Files in order of key. Each shares all that it can with the one before it.
pub type Run { steps: List<Step>, tails: List<u8> }

// Passes on each file's count of shared bytes, its tail and its size.
pub inline fn Run.each_file<E>(self, visit: fn(Size, [u8], Amount) fails E) {
  var tail_start = 0
  for step in @steps {
    visit(step.shared, @tails[tail_start..step.tail_end], step.size)
    tail_start = step.tail_end
  }
}

// The keys at `from..to` in the order agree on their first `depth` bytes, and aren't sorted yet.
data Tie { from: Size, to: Size, depth: Size }

type Sorter {
  packed: [u8],
  files: [Record],
  bytes_per_word: Int,
  position_mask: u64,
  words: List<u64>,
  shared: List<Size>,
  ties: List<Tie> = [],
}

fn Sorter.new(packed: [u8], files: [Record]) -> Sorter {
  position_bytes = max(1, u64(files.size).bit_width().ceil_div(8))
  Sorter {
    packed,
    files,
    bytes_per_word: 8 - position_bytes,
    position_mask: (u64(1) << (8 * position_bytes)) - 1,
    words: List.filled_by(files.size, position => u64(position)),
    shared: List.filled(files.size, 0),
  }
}

inline fn Sorter.file_at(self, rank: Int) -> Record { @files[Int(@words[rank] & @position_mask)] }

// The first 8 bytes of `packed[from..to]`, most significant first, and padded with `keys.end`.
inline fn leading_bytes(packed: [u8], from: Size, to: Size) -> u64 {
  if from + 8 > packed.size { return packed[from..to].load_le64_padded().swap_bytes() }
  half_shift = 4 * min(to - from, 8)  // A single shift can't be by 64.
  packed.load_be64(from) & ~((u64.max_value() >> half_shift) >> half_shift)
}

// Sorts the tie on its next word, and leaves any ties that remain for later.
fn Sorter.refine(edit self, tie: Tie) {
  for rank in tie.from..tie.to {
    file = @file_at(rank)
    bytes = leading_bytes(@packed, file.start + tie.depth, file.end)
    @words[rank] = (bytes & ~@position_mask) | (@words[rank] & @position_mask)
  }

  numbers.sort_u64s(edit @words[tie.from..tie.to])

  var first = tie.from
  for rank in tie.from + 1..tie.to {
    difference = @words[rank] ^ @words[rank - 1]
    if difference > @position_mask {
      @shared[rank] = tie.depth + difference.leading_zeros() / 8
      @settle(first, rank, tie.depth)
      first = rank
    }
  }

  @settle(first, tie.to, tie.depth)
}

// Deals with keys that had the same word at `depth`. If they ended inside it, they're equal.
inline fn Sorter.settle(edit self, from: Size, to: Size, depth: Size) {
  if to - from < 2 { return }
  file = @file_at(from)
  length = file.end - file.start
  if length < depth + @bytes_per_word {
    @shared[from + 1..to].fill(length)
  } else {
    @ties.push(Tie { from, to, depth: depth + @bytes_per_word })
  }
}

// What all of a bucket's keys begin with: `shared` bytes of the key before them, and then `tail`.
pub data Prefix { shared: Size, tail: List<u8> }

// Sorts a bucket, whose records leave out their keys' prefix. Equal keys keep their order.
pub fn sort(prefix: Prefix, packed: [u8]) -> Run {
  var files = List<Record>()
  records.for_each(packed, record => files.push(record))

  var sorter = Sorter.new(packed, files)
  sorter.refine(Tie { from: 0, to: files.size, depth: 0 })
  while sorter.ties.pop() is some(tie) { sorter.refine(tie) }

  prefix_size = prefix.shared + prefix.tail.size
  var tails = copy prefix.tail
  steps = List.filled_by(files.size, rank => {
    file = sorter.file_at(rank)
    shared = sorter.shared[rank]
    tails.extend(packed[file.start + shared..file.end])
    Step {
      shared: if rank == 0 { prefix.shared } else { prefix_size + shared },
      tail_end: tails.size,
      size: file.size,
    }
  })

  Run { steps, tails }
}
