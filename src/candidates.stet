// The report names only a few files, so the tree doesn't hold their names. Each block instead
// leaves a note of its candidates, the files that would need a line if their folders were opened.
// Once the walk has shown which folders are, the notes lead back to those files.
//
// A note has a mark for each candidate, which is 3 bytes of its folder's hash, so that most notes
// can be passed over. Before those, a table says where the marks end for each small window of the
// block, so that a stored listing can be read again just there. A stream can't be, so its notes end
// with a copy of each candidate.
import leb128
import ./block { Block }
import ./checksums { Checksums, windows_per_block }
import ./entries { Stats }
import ./filling { Batch, Memory }
import ./input { Input }
import ./listing { File, Parser }
import ./notes { Note, Notes }
import ./shortlist { Policy }
import ./size_classes
import ./spans { Hasher, margin }
import ./tally { Amount }
import ./trie { Route, Trie }

const table_bytes = 4 * windows_per_block
const mark_bytes = 3

inline fn mark_of(hash: u32) -> u32 { hash >> 8 }

// A route's hash leaves out its bucket's prefix at the time, so a folder may have a mark for each
// node above it. Looking for all of those would be slow for a longer path than this, so that's
// hashed whole.
const longest_routed = 255

// A block whose files are in the tree. Each route took the next files, as many as its stats count.
data Delivered { hasher: Hasher, text: [u8], files: [File], routes: [Route], stats: [Stats] }

// The size that a file has to be above to be a candidate, given the size classes of its folder so
// far. It ignores `min_size`, which could only rule out more files. The Shortlist folds the small
// ones.
inline fn bar_for(folder_classes: size_classes.Classes, policy: Policy) -> Int {
  // A file above the threshold is a candidate, whatever the size classes say.
  claim result <= policy.threshold
  claim result < size_classes.top_floor(folder_classes, policy.top)

  min(size_classes.top_floor(folder_classes, policy.top) - 1, Int(policy.threshold))
}

// Passes on each route's hash, its files, and the size that a candidate among them is above.
inline fn Delivered.each_route(self, policy: Policy, visit: fn(u32, [File], Int)) {
  var files = @files
  for index, route in @routes {
    (stats, length) = (@stats[index], route.end - route.start)
    hash = if length <= longest_routed {
      route.hash
    } else {
      @hasher.hash(@text, route.start, length)
    }

    visit(hash, files[..stats.tally.files], bar_for(stats.classes, policy))
    files = files[stats.tally.files..]
  }
}

// Notes the candidates among the files that the batch has just delivered. This has to come before
// the batch settles, which reuses its lists. The policy's threshold may be lower than the report's,
// as one from the total so far is. `checksums` is none for a stream.
pub fn leave_note(
  batch: Batch,
  text: [u8],
  files: [File],
  checksums: Checksums?,
  policy: Policy,
  edit scratch: List<u8>,
) {
  (routes, stats) = batch.paths()
  delivered = Delivered { hasher: batch.setup.hasher, text, files, routes, stats }
  written = delivered.write_note(checksums, policy, edit scratch)
  _ = Memory.add(written.size)
  Notes.add(Note { checksums, kept: written })
}

fn Delivered.write_note(
  self,
  checksums: Checksums?,
  policy: Policy,
  edit scratch: List<u8>,
) -> List<u8> {
  // All of a stream's block is in window 0.
  shift = checksums?.window_shift() else 62
  scratch.grow_to(table_bytes + mark_bytes * @files.size + 1, 0)
  var end = @write_marks(policy, shift, edit scratch)
  if checksums is none {
    scratch.grow_to(end + @text.size, 0)
    end = @write_copies(policy, edit scratch, end)
  }

  scratch[..end]
}

simd fn Delivered.write_marks(self, policy: Policy, shift: Int, edit note: [u8]) -> Size {
  var end: Size = table_bytes, window_ends = [0; windows_per_block]
  @each_route(policy, (hash, files, bar) => {
    // A shuffled listing has one file at a time, and no telling whether it's a candidate.
    if files is [file] {
      note.store_le32(end, mark_of(hash))
      end += mark_bytes * Int(file.size > bar)
      window_ends[(file.line - margin) >> shift] = end
      return
    }

    var marked = -1
    for file in files {
      window = (file.line - margin) >> shift
      if window == marked or file.size <= bar { continue }
      note.store_le32(end, mark_of(hash))
      (end, marked) = (end + mark_bytes, window)
      window_ends[window] = end
    }
  })

  // A window that was passed over ends where the one before it does.
  var latest = table_bytes
  for window, window_end in window_ends {
    latest = max(latest, window_end)
    note.store_le32(4 * window, u32(latest))
  }

  end
}

// A copy is the count of bytes that its path shares with the one before it, up to 255, then the
// rest of the path, a NUL, and the size in LEB128. That's never longer than its line.
simd fn Delivered.write_copies(self, policy: Policy, edit note: [u8], start: Size) -> Size {
  text = @text
  var end = start, last_start: Size = 0, last_length: Size = 0
  @each_route(
    policy,
    (_, files, bar) => for file in files {
      if file.size <= bar { continue }
      length = file.end - file.start
      shared =
        spans.common_length(text, file.start, text, last_start, min(min(length, last_length), 255))
      note[end] = u8(shared)
      spans.copy_over(edit note, end + 1, text, file.start + shared, length - shared)
      end += 2 + length - shared
      note[end - 1] = 0
      end += put_size(edit note[end..], file.size)
      (last_start, last_length) = (file.start, length)
    },
  )

  end
}

// Returns how many bytes it took. Up to 256 MiB, it doesn't branch on the size.
inline fn put_size(edit out: [u8], size: Amount) -> Size {
  var rest = u64(size), count: Size = 0
  while rest >= 1 << 28 {
    out[count] = u8.wrap(rest) | 0x80
    (rest, count) = (rest >> 7, count + 1)
  }

  later_bytes = ((rest | 1).bit_width() - 1) / 7
  digits =
    (rest & 0x7f) | ((rest << 1) & 0x7f00) | ((rest << 2) & 0x7f_0000) | ((rest << 3) & 0x7f00_0000)
  out.store_le32(count, u32(digits | (u64(0x80_8080) >> (24 - 8 * later_bytes))))
  count + later_bytes + 1
}

fn each_copy(copies: [u8], visit: fn([u8], Amount)) {
  var at = 0, path = List<u8>()
  while at < copies.size {
    (tail, _) = copies[at + 1..].cut(0)
    path.truncate(copies[at])
    path.extend(tail)
    at += tail.size + 2
    visit(path, Int(leb128.read(copies, edit at) else panic("a note holds whole copies")))
  }
}

// The folders whose candidates are wanted, each with a number that the caller chose.
pub type Wanted {
  hasher: Hasher,
  numbers: Map<List<u8>, Size> = Map(),
  marks: Set<u32> = Set(),
  filter: List<Bool>,  // by a mark's low bits, which is much quicker than `marks`
}

const filter_size = 1 << 15

pub fn Wanted.new(hasher: Hasher) -> Wanted {
  Wanted { hasher, filter: List.filled(filter_size, false) }
}

// With this many marks, most windows would have one anyway, so it's quicker to take them all.
inline fn Wanted.is_saturated(self) -> Bool { @marks.size > 8 * filter_size }

pub fn Wanted.add(edit self, nodes: Trie, take path: List<u8>, number: Size) {
  if not @is_saturated() { @add_marks(nodes, path) }
  @numbers[path] = number
}

fn Wanted.add_marks(edit self, nodes: Trie, path: [u8]) {
  text = concat([path, [u8(0); margin]])
  depths: List<Size> = if path.size <= longest_routed {
    nodes.depths_along(text, path.size)
  } else {
    [0]
  }

  for depth in depths {
    mark = mark_of(@hasher.hash(text, depth, path.size - depth))
    @filter[mark % filter_size] = true
    @marks.add(mark)
  }
}

// The windows that may have a wanted candidate, in order.
fn Wanted.windows(self, note: [u8]) -> List<u32> {
  var windows = List<u32>(), start: Size = table_bytes
  (filter, wants_all) = (@filter[..filter_size], @is_saturated())
  for window in 0..windows_per_block {
    end: Size = note.load_le32(4 * window)
    for at in replace(edit start, end)..end by mark_bytes {
      mark = note.load_le32(at - 1) >> 8
      if wants_all or (filter[mark % filter_size] and @marks.has(mark)) {
        windows.push(u32(window))
        break
      }
    }
  }

  windows
}

// Passes on the folder's number, the name and the size of each wanted candidate in a note. It may
// pass on other files of the wanted folders too, but none twice.
pub fn Wanted.each_in(
  self,
  note: [u8],
  input: Input,
  checksums: Checksums?,
  visit: fn(Size, [u8], Amount),
) {
  marks_end = note.load_le32(table_bytes - 4)
  windows = @windows(note)
  if windows.is_empty() { return }

  match checksums {
    none => each_copy(note[marks_end..], (path, size) => @offer(path, size, visit))
    some(stored) => each_reread(input, stored, windows, (path, size) => @offer(path, size, visit))
  }
}

fn Wanted.offer(self, path: [u8], size: Amount, visit: fn(Size, [u8], Amount)) {
  name_start = (path.find_last('/') else -1) + 1
  if @numbers.get(path[..name_start]) is some(number) { visit(number, path[name_start..], size) }
}

fn each_reread(input: Input, stored: Checksums, windows: [u32], visit: fn([u8], Amount)) {
  var block = Block {}, parser = Parser.new()
  for window in windows {
    stored.reread(input, window, edit block)
    _ = parser.parse(edit block, input.line_end) catch _ { panic("these lines were parsed before") }
    for file in parser.files() { visit(block.text[file.start..file.end], file.size) }
  }
}
