// A stored listing is read more than once, and another program may write to it meanwhile. Its size
// and time can't rule that out, so each block leaves a checksum of each of its small windows, and
// lines that are read again have to match.
import crc
import ./block { Block }
import ./cutting { Next }
import ./input { Input }
import ./spans { margin }

pub const windows_per_block = 128

// Of the lines that start in `from..to` in the listing. A line is in the window where it starts.
pub type Checksums { from: Size, to: Size, by_window: List<u32> = [] }

// Windows have a size of 1 << this.
pub fn Checksums.window_shift(self) -> Int {
  u64((@to - @from - 1) / windows_per_block).bit_width()
}

// Reads a stored listing's block, and returns its checksums. A stream's has been read already.
pub fn read_block(input: Input, next: Next, edit block: Block) -> Checksums? {
  :span(from, to) = next else return none
  read_span(input, from, to, edit block)
}

fn read_span(input: Input, from: Size, to: Size, edit block: Block) -> Checksums {
  cutting.read_span(input, from, to, edit block)

  var checksums = Checksums { from, to }, start = block.start
  shift = checksums.window_shift()
  checksums.by_window = List.filled_by(windows_per_block, window => {
    edge = min(margin + ((window + 1) << shift), block.end)
    if edge <= start { return checksum([]) }

    // The block's last byte ends a line, even one that was cut off.
    end = edge + block.text[edge - 1..block.end - 1].find_or_end(input.line_end)
    checksum(block.text[replace(edit start, end)..end])
  })

  checksums
}

fn checksum(lines: [u8]) -> u32 { crc.crc32c(0, lines) }

// Reads one window's lines again, and fails if they've changed.
pub fn Checksums.reread(self, input: Input, window: Size, edit block: Block) {
  claim if succeeds {
    checksum(block.text[block.start..block.end]) == @by_window[window]
  }

  start = @from + (window << @window_shift())
  cutting.read_span(input, start, min(start + (1 << @window_shift()), @to), edit block)
  if checksum(block.text[block.start..block.end]) != @by_window[window] {
    fail input.change_error()
  }
}

// Reads a whole block again, and fails if it has changed.
pub fn check_block(input: Input, first: Checksums) {
  claim if succeeds { last read_span returned again and again == first }

  var block = Block {}
  if read_span(input, first.from, first.to, edit block) != first { fail input.change_error() }
}
