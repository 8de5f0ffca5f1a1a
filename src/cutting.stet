// Cuts the listing into blocks of whole lines. A stream has to be read in order, but any core can
// read any block of a stored listing, and read it again later.
import ./block { Block }
import ./input { Input }
import ./spans { margin }

// How far the listing has been handed out. `unfinished` is the start of a stream's next line.
pub type Cursor {
  pub readonly block_count: Size = 0,
  offset: Size = 0,
  unfinished: List<u8> = [],
  has_ended: Bool = false,
}

pub fn Cursor.new() -> Cursor { Cursor {} }

// A stream's block is read at once. A file's is left for `read_span`, so that cores needn't take
// turns.
pub type Next = filled | span(from: Size, to: Size)

// Hands out about `size` bytes of whole lines, or more if a line is longer.
pub fn Cursor.next(edit self, input: Input, size: Size, edit block: Block) -> Next? {
  if @has_ended { return none }
  @block_count += 1
  stored_size = input.stored_size() else {
    @read_stream(input, size, edit block)
    return :filled
  }

  from = @offset
  @offset = min(from + size, stored_size)
  @has_ended = @offset == stored_size
  input.use_up(@offset - from, edit block.text)
  :span(from, @offset)
}

fn Cursor.read_stream(edit self, input: Input, size: Size, edit block: Block) {
  var end = margin + @unfinished.size
  block.make_room(end)
  block.text[margin..end].copy_from(@unfinished.take())
  loop {
    block.make_room(end + size)
    count = input.fill(@offset, edit block.text[end..end + size])
    latest = block.text[end..end + count]
    @offset += count
    end += count
    if count == size and latest.find_last(input.line_end) is some(last) {
      @unfinished = copy latest[last + 1..]
      return block.select(margin, end - @unfinished.size)
    }

    if count < size or latest.has(0) {
      @has_ended = true
      if count < size { return block.select(margin, end) }
      return select_abridged(input, margin, end, @offset, edit block)
    }
  }
}

const skip_bytes = 64 << 10

// A line with a NUL will be refused, and if --null was forgotten, it's the whole listing. So of the
// rest of it, from `offset` on, the block gets only the ending, if there is one.
fn select_abridged(input: Input, start: Size, end: Size, offset: Size, edit block: Block) {
  var skipped = List.filled(skip_bytes, u8(0)), at = offset
  loop {
    count = input.fill(at, edit skipped)
    if skipped[..count].has(input.line_end) {
      block.text[end] = input.line_end
      return block.select(start, end + 1)
    }

    if count < skip_bytes { return block.select(start, end) }
    at += count
  }
}

// This is usually enough to finish a span's last line.
const overrun = 512

// Reads the lines of a stored file that start in `from..to`. A line at `margin + n` in the block is
// at `from + n` in the listing.
pub fn read_span(input: Input, from: Size, to: Size, edit block: Block) {
  stored_size = input.stored_size() else panic("only a stored file has spans")
  span_end = margin + to - from
  file_end = margin + stored_size - from

  // The byte before the span says whether a line starts with it.
  block.make_room(margin)
  block.text[margin - 1] = input.line_end
  var end = margin - min(from, 1)
  loop {
    unread = replace(edit end, min(max(span_end + overrun, 2 * end), file_end))
    block.make_room(end)
    count = input.fill(from + unread - margin, edit block.text[unread..end])
    if count < end - unread { fail input.change_error() }

    start = margin + block.text[margin - 1..span_end - 1].find_or_end(input.line_end)
    if start == span_end { return block.select(start, start) }

    last_line = block.text[span_end - 1..end]
    if last_line.find(input.line_end) is some(at) { return block.select(start, span_end + at) }

    if end == file_end { return block.select(start, end) }
    if last_line.has(0) {
      return select_abridged(input, start, end, from + end - margin, edit block)
    }
  }
}
