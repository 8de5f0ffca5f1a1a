// Cuts the listing into blocks of whole lines. A pipe has to be read in order, but any core can
// read any block of a file, and read it again later.
import file_details
import io
import system
import unix { Metadata }
import ./block { Block }
import ./spans { margin }
import ./standard_input

pub type Input { pub readonly line_end: u8, source: Source }

// A stored listing can be read at any offset, and more than once. A stream has to be read in order.
// `opened` describes the listing as it was when it was opened.
type Source =
  | stored_file(io.File, opened: Metadata)
  // The file on standard input, opened again. Every offset in the listing is from `start`.
  | stored_stdin(io.File, opened: Metadata, start: Size)
  // A pipe, a device or a file in /proc.
  | streamed_file(io.File, opened: Metadata)
  // The system may not say what this is.
  | streamed_stdin(opened: Metadata?)

pub fn Input.open(path: Path?, line_end: u8) -> Input {
  Input { line_end, source: open_source(path) }
}

fn open_source(path: Path?) -> Source {
  found: io.File? = if path is some(named) { io.open(named) } else { io.open_stdin() }
  file = take found else return open_rest_of_stdin()
  opened = file_details.metadata_of(file)
  if is_stored(file, opened) { :stored_file(file, opened) } else { :streamed_file(file, opened) }
}

// `io.open_stdin` gives no file if some of it has been read, or if it's open for writing too.
fn open_rest_of_stdin() -> Source {
  described = standard_input.describe()
  if described is some(opened)
      and opened.kind == :file
      and standard_input.reopen() is some((file, start))
      and is_stored(file, opened) {
    if opened.size < start { fail file.error(:changed) }
    return :stored_stdin(file, opened, start)
  }

  :streamed_stdin(described)
}

fn is_stored(file: io.File, opened: Metadata) -> Bool {
  if opened.kind != :file { return false }

  // The files in /proc say that they're empty, even after a byte has been read.
  not (opened.size == 0 and file.read_exact(0, 1) is not none and file.size() == 0)
}

// The listing's size when it was opened, or none for a stream.
pub fn Input.stored_size(self) -> Size? {
  match @source {
    :stored_file(_, opened) => opened.size
    :stored_stdin(_, opened, start) => opened.size - start
    :streamed_file(_, _) | :streamed_stdin(_) => none
  }
}

pub fn Input.metadata_at_open(self) -> Metadata? {
  match @source {
    :stored_file(_, opened) | :stored_stdin(_, opened, _) | :streamed_file(_, opened) => opened
    :streamed_stdin(opened) => opened
  }
}

pub fn Input.metadata_now(self) -> Metadata? {
  match @source {
    :stored_file(file, _) | :stored_stdin(file, _, _) | :streamed_file(file, _) =>
      file_details.metadata_of(file)
    :streamed_stdin(_) => standard_input.describe()
  }
}

// The failure that says that this listing has changed.
pub fn Input.change_error(self) -> io.Error {
  match @source {
    :stored_file(file, _) | :stored_stdin(file, _, _) | :streamed_file(file, _) =>
      file.error(:changed)
    :streamed_stdin(_) => standard_input.error(:changed)
  }
}

// Whether reading one of these would leave nothing for the other.
pub fn Input.shares_pipe_with(self, other: Input) -> Bool {
  (some(first), some(second)) = (@metadata_at_open(), other.metadata_at_open()) else return false
  first.kind == :pipe and first.is_same_file(second)
}

// Returns how much was read, which falls short only at the end of the input.
pub fn Input.fill(self, offset: Size, edit buffer: [u8]) -> Size {
  match @source {
    :stored_file(file, _) | :streamed_file(file, _) => file.read_at(offset, edit buffer)
    :stored_stdin(file, _, start) => file.read_at(start + offset, edit buffer)
    :streamed_stdin(_) => standard_input.fill(edit buffer)
  }
}

// Reading a file that was opened again leaves standard input where it was. So this moves that on by
// `count` bytes, or a script's next command would read the same lines.
pub fn Input.use_up(self, count: Size, edit scratch: List<u8>) {
  if @source is :stored_stdin(_, _, _) {
    scratch.grow_to(count, 0)
    _ = standard_input.fill(edit scratch[..count])
  }
}

// How far the listing has been handed out. `unfinished` is the start of a stream's next line.
pub type Cursor { offset: Size = 0, unfinished: List<u8> = [], has_ended: Bool = false }

pub fn Cursor.new() -> Cursor { Cursor {} }

// A stream's block is read at once. A file's is left for `read_span`, so that cores needn't take
// turns.
pub type Next = filled | span(from: Size, to: Size)

// Hands out about `size` bytes of whole lines, or more if a line is longer.
pub fn Input.next(self, edit cursor: Cursor, size: Size, edit block: Block) -> Next? {
  if cursor.has_ended { return none }
  stored_size = @stored_size() else {
    @read_stream(edit cursor, size, edit block)
    return :filled
  }

  from = cursor.offset
  cursor.offset = min(from + size, stored_size)
  cursor.has_ended = cursor.offset == stored_size
  @use_up(cursor.offset - from, edit block.text)
  :span(from, cursor.offset)
}

fn Input.read_stream(self, edit cursor: Cursor, size: Size, edit block: Block) {
  var end = margin + cursor.unfinished.size
  block.make_room(end)
  block.text[margin..end].copy_from(cursor.unfinished.take())
  loop {
    block.make_room(end + size)
    count = @fill(cursor.offset, edit block.text[end..end + size])
    latest = block.text[end..end + count]
    cursor.offset += count
    end += count
    if count == size and latest.find_last(@line_end) is some(last) {
      cursor.unfinished = copy latest[last + 1..]
      return block.select(margin, end - cursor.unfinished.size)
    }

    if count < size or latest.has(0) {
      cursor.has_ended = true
      if count < size { return block.select(margin, end) }
      return @select_abridged(margin, end, cursor.offset, edit block)
    }
  }
}

const skip_bytes = 64 << 10

// A line with a NUL will be refused, and if --null was forgotten, it's the whole listing. So of the
// rest of it, from `offset` on, the block gets only the ending, if there is one.
fn Input.select_abridged(self, start: Size, end: Size, offset: Size, edit block: Block) {
  var skipped = List.filled(skip_bytes, u8(0)), at = offset
  loop {
    count = @fill(at, edit skipped)
    if skipped[..count].has(@line_end) {
      block.text[end] = @line_end
      return block.select(start, end + 1)
    }

    if count < skip_bytes { return block.select(start, end) }
    at += count
  }
}

// This is usually enough to finish a span's last line.
const overrun = 512

// Reads the lines of a stored file that start in `from..to`. A line at `margin + n` in the block is
// at `from + n` in the listing.
pub fn Input.read_span(self, from: Size, to: Size, edit block: Block) {
  stored_size = @stored_size() else panic("only a stored file has spans")
  span_end = margin + to - from
  file_end = margin + stored_size - from

  // The byte before the span says whether a line starts with it.
  block.make_room(margin)
  block.text[margin - 1] = @line_end
  var end = margin - min(from, 1)
  loop {
    unread = replace(edit end, min(max(span_end + overrun, 2 * end), file_end))
    block.make_room(end)
    count = @fill(from + unread - margin, edit block.text[unread..end])
    if count < end - unread { fail @change_error() }

    start = margin + block.text[margin - 1..span_end - 1].find_or_end(@line_end)
    if start == span_end { return block.select(start, start) }

    last_line = block.text[span_end - 1..end]
    if last_line.find(@line_end) is some(at) { return block.select(start, span_end + at) }

    if end == file_end { return block.select(start, end) }
    if last_line.has(0) {
      return @select_abridged(start, end, from + end - margin, edit block)
    }
  }
}

// The file's ctime at the latest look, or none if that was when it was opened.
pub type LastLook { changed: system.FileTime? = none }

pub fn LastLook.new() -> LastLook { LastLook {} }

// Whether a stored file may have been rewritten since the last look, which only reading it again
// can tell. This fails if a regular file's size or time has moved.
pub fn Input.is_in_doubt(self, edit last_look: LastLook) -> Bool {
  claim if succeeds and @metadata_at_open() is some(opened) and opened.kind == :file {
    last Input.metadata_now returned some(seen)
      and seen.size == opened.size
      and seen.modified == opened.modified
      and (result or seen.changed == ((old last_look.changed) else opened.changed))
  }

  // A stream leaves no checksums, so reading them again would settle nothing.
  claim if succeeds and result { @stored_size() is not none }

  first = @metadata_at_open() else return false
  if first.kind != :file { return false }
  now = @metadata_now() else fail @change_error()
  if now.size != first.size or now.modified != first.modified { fail @change_error() }

  // A writer can put `modified` back, but not `changed`. That also moves with a rename or a chmod.
  has_stirred = now.changed != (replace(edit last_look.changed, now.changed) else first.changed)
  if has_stirred and @stored_size() is none { fail @change_error() }
  has_stirred
}
