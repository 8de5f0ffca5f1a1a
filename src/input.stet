// Cuts the listing into blocks of whole lines. A pipe has to be read in order, but any core can
// read any block of a file, and read it again later.
import file_details
import io
import system
import unix { Metadata }
import ./block { Block }
import ./spans { margin }

// `file` is none for a stream on standard input. `stored` describes a regular file as it was when
// it was opened.
pub type Input { pub readonly line_end: u8, file: io.File?, stored: Metadata? }

pub fn Input.open(path: Path?, line_end: u8) -> Input {
  file: io.File? = if path is some(named) { io.open(named) } else { io.open_stdin() }
  stored = if file is some(opened) { metadata_if_stored(opened) } else { none }
  Input { line_end, file, stored }
}

fn metadata_if_stored(file: io.File) -> Metadata? {
  found = file_details.metadata_of(file)
  if found.kind != :file { return none }

  // The files in /proc say that they're empty, even after a byte has been read.
  if found.size == 0 and file.read_exact(0, 1) is not none and file.size() == 0 { return none }
  found
}

// Whether reading one of these would leave nothing for the other.
pub fn Input.shares_pipe_with(self, other: Input) -> Bool {
  (some(file), some(other_file)) = (@file, other.file) else return false
  found = file_details.metadata_of(file)
  found.kind == :pipe and found.is_same_file(file_details.metadata_of(other_file))
}

// How far the listing has been handed out. `unfinished` is the start of a stream's next line.
pub type Cursor { offset: Size = 0, unfinished: List<u8> = [], has_ended: Bool = false }

pub fn Cursor.new() -> Cursor { Cursor {} }

// A stream's block is read at once. A file's is left for `read_span`, so that cores needn't take
// turns.
pub type Next = filled | span(from: Size, to: Size)

// Hands out about `size` bytes of whole lines, or more if a line is longer.
pub fn Input.next(self, edit cursor: Cursor, size: Size, edit block: Block) -> Next? {
  if cursor.has_ended { return none }
  stored = @stored else {
    @read_stream(edit cursor, size, edit block)
    return :filled
  }

  from = cursor.offset
  cursor.offset = min(from + size, stored.size)
  cursor.has_ended = cursor.offset == stored.size
  :span(from, cursor.offset)
}

fn Input.read_stream(self, edit cursor: Cursor, size: Size, edit block: Block) {
  var end = margin + cursor.unfinished.size
  block.make_room(end)
  block.text[margin..end].copy_from(cursor.unfinished.take())
  loop {
    block.make_room(end + size)
    count = @fill(cursor.offset, edit block.text[end..end + size])
    latest = block.text[end..end + count]
    cursor.offset += count
    end += count
    if count == size and latest.find_last(@line_end) is some(last) {
      cursor.unfinished = copy latest[last + 1..]
      return block.select(margin, end - cursor.unfinished.size)
    }

    if count < size or latest.has(0) {
      cursor.has_ended = true
      if count < size { return block.select(margin, end) }
      return @select_abridged(margin, end, cursor.offset, edit block)
    }
  }
}

const skip_bytes = 64 << 10

// A line with a NUL will be refused, and if --null was forgotten, it's the whole listing. So of the
// rest of it, from `offset` on, the block gets only the ending, if there is one.
fn Input.select_abridged(self, start: Size, end: Size, offset: Size, edit block: Block) {
  var skipped = List.filled(skip_bytes, u8(0)), at = offset
  loop {
    count = @fill(at, edit skipped)
    if skipped[..count].has(@line_end) {
      block.text[end] = @line_end
      return block.select(start, end + 1)
    }

    if count < skip_bytes { return block.select(start, end) }
    at += count
  }
}

// Returns how much was read, which falls short only at the end of the input.
fn Input.fill(self, offset: Size, edit buffer: [u8]) -> Size {
  if @file is some(file) { return file.read_at(offset, edit buffer) }

  var filled = 0
  while filled < buffer.size {
    match Stdin.read_into(edit buffer[filled..]) {
      :ok(count) => filled += count
      :closed => break
      :failed(reason) => fail stdin_error(reason)
      :canceled => fail stdin_error(:canceled)
      :timed_out => fail stdin_error(:busy)
      :malformed => fail stdin_error(:other)
    }
  }

  filled
}

fn stdin_error(reason: system.FsError) -> io.Error { io.Error { path: "standard input", reason } }

// This is usually enough to finish a span's last line.
const overrun = 512

// Reads the lines of a stored file that start in `from..to`. A line at `margin + n` in the block is
// at `from + n` in the file.
pub fn Input.read_span(self, from: Size, to: Size, edit block: Block) {
  (some(file), some(stored)) = (@file, @stored) else panic("only a stored file has spans")
  span_end = margin + to - from
  file_end = margin + stored.size - from

  // The byte before the span says whether a line starts with it.
  block.make_room(margin)
  block.text[margin - 1] = @line_end
  var end = margin - min(from, 1)
  loop {
    unread = replace(edit end, min(max(span_end + overrun, 2 * end), file_end))
    block.make_room(end)
    count = file.read_at(from + unread - margin, edit block.text[unread..end])
    if count < end - unread { fail @changed() }

    start = margin + block.text[margin - 1..span_end - 1].find_or_end(@line_end)
    if start == span_end { return block.select(start, start) }

    last_line = block.text[span_end - 1..end]
    if last_line.find(@line_end) is some(at) { return block.select(start, span_end + at) }

    if end == file_end { return block.select(start, end) }
    if last_line.has(0) {
      return @select_abridged(start, end, from + end - margin, edit block)
    }
  }
}

pub fn Input.changed(self) -> io.Error {
  if @file is some(file) { file.error(:changed) } else { stdin_error(:changed) }
}

// The file's ctime at the latest look, or none if that was when it was opened.
pub type LastLook { changed: system.FileTime? = none }

pub fn LastLook.new() -> LastLook { LastLook {} }

// Whether a stored file may have been rewritten since the last look, which only reading it again
// can tell. This fails if its size or its time has moved.
pub fn Input.is_in_doubt(self, edit last_look: LastLook) -> Bool {
  claim if succeeds and @file is not none and @stored is some(opened) {
    last file_details.metadata_of returned seen
      and seen.size == opened.size
      and seen.modified == opened.modified
  }

  (some(file), some(stored)) = (@file, @stored) else return false
  now = file_details.metadata_of(file)
  if now.size != stored.size or now.modified != stored.modified { fail @changed() }

  // A writer can put `modified` back, but not `changed`. That also moves with a rename or a chmod.
  now.changed != (replace(edit last_look.changed, now.changed) else stored.changed)
}
