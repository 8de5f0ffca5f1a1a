// Opens a listing, however it was passed, and reads its bytes.
import file_details
import io
import unix { Metadata }
import ./standard_input

pub type Input { pub readonly line_end: u8, source: Source }

// A stored listing can be read at any offset, and more than once. A stream has to be read in order.
// `opened` describes the listing as it was when it was opened.
type Source =
  | stored_file(io.File, opened: Metadata)
  // The file on standard input, opened again. Every offset in the listing is from `start`.
  | stored_stdin(io.File, opened: Metadata, start: Size)
  // A pipe, a device or a file in /proc.
  | streamed_file(io.File, opened: Metadata)
  // The system may not say what this is.
  | streamed_stdin(opened: Metadata?)

pub fn Input.open(path: Path?, line_end: u8) -> Input {
  Input { line_end, source: open_source(path) }
}

fn open_source(path: Path?) -> Source {
  found: io.File? = if path is some(named) { io.open(named) } else { io.open_stdin() }
  file = take found else return open_rest_of_stdin()
  opened = file_details.metadata_of(file)
  if is_stored(file, opened) { :stored_file(file, opened) } else { :streamed_file(file, opened) }
}

// `io.open_stdin` gives no file if some of it has been read, or if it's open for writing too.
fn open_rest_of_stdin() -> Source {
  described = standard_input.describe()
  if described is some(opened)
      and opened.kind == :file
      and standard_input.reopen() is some((file, start))
      and is_stored(file, opened) {
    if opened.size < start { fail file.error(:changed) }
    return :stored_stdin(file, opened, start)
  }

  :streamed_stdin(described)
}

fn is_stored(file: io.File, opened: Metadata) -> Bool {
  if opened.kind != :file { return false }

  // The files in /proc say that they're empty, even after a byte has been read.
  not (opened.size == 0 and file.read_exact(0, 1) is not none and file.size() == 0)
}

// The listing's size when it was opened, or none for a stream.
pub fn Input.stored_size(self) -> Size? {
  match @source {
    :stored_file(_, opened) => opened.size
    :stored_stdin(_, opened, start) => opened.size - start
    :streamed_file(_, _) | :streamed_stdin(_) => none
  }
}

pub fn Input.metadata_at_open(self) -> Metadata? {
  match @source {
    :stored_file(_, opened) | :stored_stdin(_, opened, _) | :streamed_file(_, opened) => opened
    :streamed_stdin(opened) => opened
  }
}

pub fn Input.metadata_now(self) -> Metadata? {
  match @source {
    :stored_file(file, _) | :stored_stdin(file, _, _) | :streamed_file(file, _) =>
      file_details.metadata_of(file)
    :streamed_stdin(_) => standard_input.describe()
  }
}

// The failure that says that this listing has changed.
pub fn Input.change_error(self) -> io.Error {
  match @source {
    :stored_file(file, _) | :stored_stdin(file, _, _) | :streamed_file(file, _) =>
      file.error(:changed)
    :streamed_stdin(_) => standard_input.error(:changed)
  }
}

// Whether reading one of these would leave nothing for the other.
pub fn Input.shares_pipe_with(self, other: Input) -> Bool {
  (some(first), some(second)) = (@metadata_at_open(), other.metadata_at_open()) else return false
  first.kind == :pipe and first.is_same_file(second)
}

// Returns how much was read, which falls short only at the end of the input.
pub fn Input.fill(self, offset: Size, edit buffer: [u8]) -> Size {
  match @source {
    :stored_file(file, _) | :streamed_file(file, _) => file.read_at(offset, edit buffer)
    :stored_stdin(file, _, start) => file.read_at(start + offset, edit buffer)
    :streamed_stdin(_) => standard_input.fill(edit buffer)
  }
}

// Reading a file that was opened again leaves standard input where it was. So this moves that on by
// `count` bytes, or a script's next command would read the same lines.
pub fn Input.use_up(self, count: Size, edit scratch: List<u8>) {
  if @source is :stored_stdin(_, _, _) {
    scratch.grow_to(count, 0)
    _ = standard_input.fill(edit scratch[..count])
  }
}
