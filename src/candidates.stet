// The report names only a few files, so the tree doesn't hold their names. Each block instead
// leaves a note of its candidates, the files that would need a line if their folders were opened.
// Once the walk has shown which folders are, the notes lead back to those files.
//
// A note is a count, a 4-byte mark for each candidate, and for a stream, a copy of the candidates.
// A mark has a hash of the folder, so that most notes can be passed over, and the number of the
// window of the block that the line starts in, so that a stored listing can be read again just
// there.
import leb128
import ./block { Block }
import ./input { Input, Next }
import ./listing { File, Parser }
import ./spans { Hasher, margin }
import ./tally { Amount }

const windows_per_block = 128
const window_mask: u32 = windows_per_block - 1

inline fn folder_mark(hasher: Hasher, text: [u8], start: Size, end: Size) -> u32 {
  hasher.hash(text, start, end - start) & ~window_mask
}

// Windows have a size of 1 << this.
fn window_shift(block_bytes: Size) -> Int { u64((block_bytes - 1) / windows_per_block).bit_width() }

// `chosen` has the candidates' positions in `files`.
pub fn write_note(
  hasher: Hasher,
  source: Next,
  text: [u8],
  files: [File],
  chosen: [u32],
) -> List<u8> {
  // All of a stream's block is in window 0.
  shift = if source is :span(from, to) { window_shift(to - from) } else { 62 }
  var note = write_marks(hasher, text, files, chosen, shift)
  if source is :filled { write_copies(edit note, text, files, chosen) }
  note.shrink_to_fit()
  note
}

simd fn write_marks(
  hasher: Hasher,
  text: [u8],
  files: [File],
  chosen: [u32],
  shift: Int,
) -> List<u8> {
  var note = List.filled(4 + 4 * chosen.size, u8(0)), count: Size = 0, previous = -1
  for index in chosen {
    file = files[index]
    mark = folder_mark(hasher, text, file.start, file.name) | u32((file.line - margin) >> shift)
    note.store_le32(4 + 4 * count, mark)
    count += Int(mark != previous)
    previous = mark
  }

  note.store_le32(0, u32(count))
  note.truncate(4 + 4 * count)
  note
}

// Each path leaves out what it shares with the one before it.
simd fn write_copies(edit note: List<u8>, text: [u8], files: [File], chosen: [u32]) {
  var previous = File {}
  for index in chosen {
    file = files[index]
    shorter = min(file.end - file.start, previous.end - previous.start)
    shared = spans.common_length(text, file.start, text, previous.start, shorter)
    leb128.put(edit note, u64(file.size))
    leb128.put(edit note, u64(shared))
    note.extend(text[file.start + shared..file.end])
    note.push(0)
    previous = file
  }
}

fn each_copy(copies: [u8], visit: fn([u8], Amount)) {
  var at = 0, path = List<u8>()
  while at < copies.size {
    size = take_number(copies, edit at)
    path.truncate(take_number(copies, edit at))
    (tail, _) = copies[at..].cut(0)
    path.extend(tail)
    at += tail.size + 1
    visit(path, size)
  }
}

fn take_number(copies: [u8], edit at: Int) -> Amount {
  Int(leb128.read(copies, edit at) else panic("a note holds whole copies"))
}

// The folders whose candidates are wanted, each with a number that the caller chose.
pub type Wanted {
  hasher: Hasher,
  numbers: Map<List<u8>, Size> = Map(),
  marks: Set<u32> = Set(),
  filter: List<Bool>,  // by a mark's top bits, which is much quicker than `marks`
}

const filter_bits = 15

pub fn Wanted.new(hasher: Hasher) -> Wanted {
  Wanted { hasher, filter: List.filled(1 << filter_bits, false) }
}

pub fn Wanted.add(edit self, take path: List<u8>, number: Size) {
  mark = folder_mark(@hasher, concat([path, [u8(0); margin]]), 0, path.size)
  @filter[mark >> (32 - filter_bits)] = true
  @marks.add(mark)
  @numbers[path] = number
}

// The windows that may have a wanted candidate, in order.
fn Wanted.windows(self, marks: [u8]) -> List<u32> {
  var windows = List<u32>()
  filter = @filter[..1 << filter_bits]
  for index in 0..marks.size / 4 {
    mark = marks.load_le32(4 * index)
    if filter[mark >> (32 - filter_bits)] and @marks.has(mark & ~window_mask) {
      windows.push(mark & window_mask)
    }
  }

  windows.dedup()
  windows
}

// Passes on the folder's number, the name and the size of each wanted candidate in a note. It may
// pass on other files of the wanted folders too, but none twice.
pub fn Wanted.each_in(self, note: [u8], input: Input, source: Next, visit: fn(Size, [u8], Amount)) {
  marks_end = 4 + 4 * Int(note.load_le32(0))
  windows = @windows(note[4..marks_end])
  if windows.is_empty() { return }

  match source {
    :filled => each_copy(note[marks_end..], (path, size) => @offer(path, size, visit))
    :span(from, to) =>
      each_reread(input, from, to, windows, (path, size) => @offer(path, size, visit))
  }
}

fn Wanted.offer(self, path: [u8], size: Amount, visit: fn(Size, [u8], Amount)) {
  name_start = (path.find_last('/') else -1) + 1
  if @numbers.get(path[..name_start]) is some(number) { visit(number, path[name_start..], size) }
}

fn each_reread(input: Input, from: Size, to: Size, windows: [u32], visit: fn([u8], Amount)) {
  window_bytes = 1 << window_shift(to - from)
  var block = Block {}, parser = Parser.new()
  for window in windows {
    start = from + window * window_bytes
    input.read_span(start, min(start + window_bytes, to), edit block)
    _ = parser.parse(edit block, input.line_end) catch _ { fail input.changed() }
    for file in parser.files() { visit(block.text[file.start..file.end], file.size) }
  }
}
