// Reads a listing into a tree, in rounds of blocks that are parsed side by side.
import cores
import ./block { Block }
import ./input { Cursor, Input, Next }
import ./keys
import ./listing { BadLine, Parser, Summary }
import ./tally { Amount }
import ./tree { Batch, Tree }

// These change the speed but never the answer. Tests make them tiny.
pub data Limits {
  memory_bytes: Amount,
  block_bytes: Size = 256 << 10,
  bucket_bytes: Size = 512 << 10,
}

const blocks_per_round = 32

// A bad line is kept as a value, since its number depends on the blocks before it.
type Parsed = routed(Batch, Summary) | bad(BadLine)

fn parse(input: Input, next: Next, take block: Block, files: Tree) -> Parsed {
  var batch = Batch.new(), parser = Parser.new()
  if next is :span(from, to) { input.read_span(from, to, edit block) }
  summary = parser.parse(edit block, input.line_end) catch BadLine(line) { return :bad(line) }
  encoded = keys.encode(block.text)
  for file in parser.files() {
    files.route(edit batch, encoded[file.start..file.end], file.size)
  }

  :routed(batch, summary)
}

pub fn load(input: Input, limits: Limits, spill_folder: Path) -> (Tree, Summary) {
  var files = Tree.new(limits.bucket_bytes, limits.memory_bytes, spill_folder), whole = Summary {}
  var cursor = Cursor.new()
  loop {
    var blocks = List<(Next, Block)>(), batches = List<Batch>()
    while blocks.size < blocks_per_round {
      var block = Block {}
      next = input.next(edit cursor, limits.block_bytes, edit block) else break
      blocks.push((next, block))
    }

    results = cores.map(blocks, ((next, block)) => parse(input, next, block, files))
    for parsed in take results {
      match take parsed {
        :bad(line) => fail BadLine { ..line, number: whole.lines + line.number }
        :routed(batch, summary) => {
          whole.add(summary)
          batches.push(batch)
        }
      }
    }

    files.deliver(batches)
    if blocks.size < blocks_per_round { return (files, whole) }
  }
}
