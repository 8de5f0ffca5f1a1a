// Reads a listing into a tree, in rounds of blocks that are parsed side by side.
import cores
import io
import ./block { Block }
import ./keys
import ./listing { BadLine, Parser, Summary }
import ./tally { Amount }
import ./tree { Batch, Tree }

// These change the speed but never the answer. Tests make them tiny.
pub data Limits {
  memory_bytes: Amount,
  block_bytes: Size = 256 << 10,
  bucket_bytes: Size = 512 << 10,
}

const blocks_per_round = 32

// Returns about `size` bytes of whole lines, or one line if that's longer.
fn read_block(edit input: io.Reader, line_end: u8, size: Size) -> List<u8>? {
  if input.fill(size) == 0 { return none }
  ahead = input.buffered().first_items(size)
  block = if ahead.find_last(line_end) is some(last) {
    copy ahead[..last + 1]
  } else if ahead.has(0) {
    // This line will be refused. If --null was forgotten, the rest of it is the whole listing.
    copy ahead
  } else {
    return input.read_until(line_end)
  }

  input.skip(block.size)
  block
}

// A bad line is kept as a value, since its number depends on the blocks before it.
type Parsed = routed(Batch, Summary) | bad(BadLine)

fn parse(lines: [u8], line_end: u8, files: Tree) -> Parsed {
  var batch = Batch.new(), block = Block.of(lines, line_end), parser = Parser.new()
  summary = parser.parse(edit block, line_end) catch BadLine(line) { return :bad(line) }
  encoded = keys.encode(block.text)
  for file in parser.files() {
    files.route(edit batch, encoded[file.start..file.end], file.size)
  }

  :routed(batch, summary)
}

pub fn load(
  take input: io.Reader,
  line_end: u8,
  limits: Limits,
  spill_folder: Path,
) -> (Tree, Summary) {
  var files = Tree.new(limits.bucket_bytes, limits.memory_bytes, spill_folder), whole = Summary {}
  loop {
    var blocks = List<List<u8>>(), batches = List<Batch>()
    while blocks.size < blocks_per_round {
      blocks.push(read_block(edit input, line_end, limits.block_bytes) else break)
    }

    results = cores.map(blocks, block => parse(block, line_end, files))
    for parsed in take results {
      match take parsed {
        :bad(line) => fail BadLine { ..line, number: whole.lines + line.number }
        :routed(batch, summary) => {
          whole.add(summary)
          batches.push(batch)
        }
      }
    }

    files.deliver(batches)
    if blocks.size < blocks_per_round { return (files, whole) }
  }
}
