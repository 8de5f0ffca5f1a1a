// Cuts the listing into blocks of whole lines. A pipe has to be read in order, but any core can
// read any block of a file, and read it again later.
import file_details
import io
import system
import unix { Metadata }
import ./block { Block }
import ./spans { margin }
import ./standard_input

// `file` is none for a stream on standard input. `opened` describes the listing as it was when it
// was opened, if the system can.
pub type Input { pub readonly line_end: u8, file: io.File?, opened: Metadata?, stored: Stored? }

// The part of a regular file that holds the listing. Every offset in the listing is from `start`.
type Stored { start: Size = 0, size: Size, is_reopened: Bool = false }

pub fn Input.open(path: Path?, line_end: u8) -> Input {
  found: io.File? = if path is some(named) { io.open(named) } else { io.open_stdin() }
  file = take found else return open_rest_of_stdin(line_end)
  opened = file_details.metadata_of(file)
  stored: Stored? = if is_stored(file, opened) { Stored { size: opened.size } } else { none }
  Input { line_end, file, opened, stored }
}

// `io.open_stdin` gives no file if some of it has been read, or if it's open for writing too.
fn open_rest_of_stdin(line_end: u8) -> Input {
  opened = standard_input.describe()
  if opened is some(found)
      and found.kind == :file
      and standard_input.reopen() is some((file, start))
      and is_stored(file, found) {
    size = Size.of(found.size - start) else fail file.error(:changed)
    return Input { line_end, file, opened, stored: Stored { start, size, is_reopened: true } }
  }

  Input { line_end, file: none, opened, stored: none }
}

fn is_stored(file: io.File, opened: Metadata) -> Bool {
  if opened.kind != :file { return false }

  // The files in /proc say that they're empty, even after a byte has been read.
  not (opened.size == 0 and file.read_exact(0, 1) is not none and file.size() == 0)
}

// Whether reading one of these would leave nothing for the other.
pub fn Input.shares_pipe_with(self, other: Input) -> Bool {
  (some(first), some(second)) = (@opened, other.opened) else return false
  first.kind == :pipe and first.is_same_file(second)
}

// How far the listing has been handed out. `unfinished` is the start of a stream's next line.
pub type Cursor { offset: Size = 0, unfinished: List<u8> = [], has_ended: Bool = false }

pub fn Cursor.new() -> Cursor { Cursor {} }

// A stream's block is read at once. A file's is left for `read_span`, so that cores needn't take
// turns.
pub type Next = filled | span(from: Size, to: Size)

// Hands out about `size` bytes of whole lines, or more if a line is longer.
pub fn Input.next(self, edit cursor: Cursor, size: Size, edit block: Block) -> Next? {
  if cursor.has_ended { return none }
  stored = @stored else {
    @read_stream(edit cursor, size, edit block)
    return :filled
  }

  from = cursor.offset
  cursor.offset = min(from + size, stored.size)
  cursor.has_ended = cursor.offset == stored.size
  if stored.is_reopened {
    // Standard input is used up all the same, or a script's next command would read these lines.
    block.make_room(size)
    _ = standard_input.fill(edit block.text[..cursor.offset - from])
  }

  :span(from, cursor.offset)
}

fn Input.read_stream(self, edit cursor: Cursor, size: Size, edit block: Block) {
  var end = margin + cursor.unfinished.size
  block.make_room(end)
  block.text[margin..end].copy_from(cursor.unfinished.take())
  loop {
    block.make_room(end + size)
    count = @fill(cursor.offset, edit block.text[end..end + size])
    latest = block.text[end..end + count]
    cursor.offset += count
    end += count
    if count == size and latest.find_last(@line_end) is some(last) {
      cursor.unfinished = copy latest[last + 1..]
      return block.select(margin, end - cursor.unfinished.size)
    }

    if count < size or latest.has(0) {
      cursor.has_ended = true
      if count < size { return block.select(margin, end) }
      return @select_abridged(margin, end, cursor.offset, edit block)
    }
  }
}

const skip_bytes = 64 << 10

// A line with a NUL will be refused, and if --null was forgotten, it's the whole listing. So of the
// rest of it, from `offset` on, the block gets only the ending, if there is one.
fn Input.select_abridged(self, start: Size, end: Size, offset: Size, edit block: Block) {
  var skipped = List.filled(skip_bytes, u8(0)), at = offset
  loop {
    count = @fill(at, edit skipped)
    if skipped[..count].has(@line_end) {
      block.text[end] = @line_end
      return block.select(start, end + 1)
    }

    if count < skip_bytes { return block.select(start, end) }
    at += count
  }
}

// Returns how much was read, which falls short only at the end of the input.
fn Input.fill(self, offset: Size, edit buffer: [u8]) -> Size {
  file = @file else return standard_input.fill(edit buffer)
  file.read_at((@stored?.start else 0) + offset, edit buffer)
}

// This is usually enough to finish a span's last line.
const overrun = 512

// Reads the lines of a stored file that start in `from..to`. A line at `margin + n` in the block is
// at `from + n` in the listing.
pub fn Input.read_span(self, from: Size, to: Size, edit block: Block) {
  stored = @stored else panic("only a stored file has spans")
  span_end = margin + to - from
  file_end = margin + stored.size - from

  // The byte before the span says whether a line starts with it.
  block.make_room(margin)
  block.text[margin - 1] = @line_end
  var end = margin - min(from, 1)
  loop {
    unread = replace(edit end, min(max(span_end + overrun, 2 * end), file_end))
    block.make_room(end)
    count = @fill(from + unread - margin, edit block.text[unread..end])
    if count < end - unread { fail @changed() }

    start = margin + block.text[margin - 1..span_end - 1].find_or_end(@line_end)
    if start == span_end { return block.select(start, start) }

    last_line = block.text[span_end - 1..end]
    if last_line.find(@line_end) is some(at) { return block.select(start, span_end + at) }

    if end == file_end { return block.select(start, end) }
    if last_line.has(0) {
      return @select_abridged(start, end, from + end - margin, edit block)
    }
  }
}

pub fn Input.changed(self) -> io.Error {
  if @file is some(file) { file.error(:changed) } else { standard_input.error(:changed) }
}

// The file's ctime at the latest look, or none if that was when it was opened.
pub type LastLook { changed: system.FileTime? = none }

pub fn LastLook.new() -> LastLook { LastLook {} }

// Whether a stored file may have been rewritten since the last look, which only reading it again
// can tell. This fails if a regular file's size or time has moved.
pub fn Input.is_in_doubt(self, edit last_look: LastLook) -> Bool {
  claim if succeeds and @opened is some(opened) and opened.kind == :file {
    last Input.describe returned some(seen)
      and seen.size == opened.size
      and seen.modified == opened.modified
      and (result or seen.changed == ((old last_look.changed) else opened.changed))
  }

  // A stream leaves no checksums, so reading them again would settle nothing.
  claim if succeeds and result { @stored is not none }

  first = @opened else return false
  if first.kind != :file { return false }
  now = @describe() else fail @changed()
  if now.size != first.size or now.modified != first.modified { fail @changed() }

  // A writer can put `modified` back, but not `changed`. That also moves with a rename or a chmod.
  has_stirred = now.changed != (replace(edit last_look.changed, now.changed) else first.changed)
  if has_stirred and @stored is none { fail @changed() }
  has_stirred
}

fn Input.describe(self) -> Metadata? {
  if @file is some(file) { file_details.metadata_of(file) } else { standard_input.describe() }
}
