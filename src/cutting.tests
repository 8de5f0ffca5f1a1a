import file_details
import io
import system { FakeDisk, FakeStdin }

with Fs, Disk, FileInfo, FileControl = FakeDisk.new()

pub fn blocks_of(input: Input, size: Size) -> List<Text> {
  var cursor = Cursor.new(), block = Block {}, blocks = List<Text>()
  while cursor.next(input, size, edit block) is some(next) {
    if next is :span(from, to) { read_span(input, from, to, edit block) }
    blocks.push(block.text[block.start..block.end].utf8_lossy())
  }

  blocks
}

fn cut(text: Str, size: Size, is_piped: Bool) -> List<Text> {
  io.save("listing", text)
  with Stdin = FakeStdin.new(text) {
    blocks_of(Input.open(if is_piped { none } else { "listing" }, '\n'), size)
  }
}

fn check_cut(text: Str, size: Size) {
  blocks = cut(text, size, each(false, true))
  expect blocks.join("") == text

  var done = 0
  for block in blocks {
    done += block.size
    expect block.is_empty() or block.ends_with("\n") or done == text.size
  }
}

test "each line is in exactly one block" (lengths: List<u8>, size: u8) {
  check_cut(lengths.map(length => "{length}".repeat(length % 8)).join("\n"), size % 32 + 1)
}

test "a line that's far longer than a block stays whole" {
  check_cut("a\n{"b".repeat(5000)}\nc\n{"d".repeat(each(511, 512, 513, 3000))}", each(7, 1000))
}

test "a listing of NULs isn't held whole" {
  expect cut("1 a\u{0}".repeat(2000), 100, each(false, true))[0].size < 1000
}

test "a long line of NULs keeps its ending, or its lack of one, wherever that falls" {
  (is_piped, ending) = (each(false, true), each("", "\n", "\n2 b"))
  held = cut("\u{0}".repeat(2000), 100, is_piped)[0]
  for skipped in [0, 1, skip_bytes - 1, skip_bytes, skip_bytes + 1] {
    text = "\u{0}".repeat(held.size + skipped) + ending
    expect cut(text, 100, is_piped)[0] == held + ending.first_bytes(1)
  }
}

test "a stream that breaks off isn't taken to have ended" with Stdin = FakeStdin.new("1 a\n2 b\n") {
  input = Input.open(none, '\n')
  var cursor = Cursor.new(), block = Block {}
  expect cursor.next(input, 4, edit block) is some(:filled)
  Stdin.read_into.answer_next(each(:failed(:other), :canceled, :timed_out, :malformed))
  expect cursor.next(input, 4, edit block) fails io.Error { .. }
}

// Has the system describe standard input as the file "listing", of which this much has been read.
pub fn redirect(position: Int?) {
  io.make_folders("/dev")
  file_details.make_symlink("/here/listing", "/dev/stdin")
  if position is some(read) {
    Fs.files["/proc/self/fdinfo/0"] = copy "pos:\t{read}\nflags:\t00\n".bytes
  }
}

test "what's left of a file on standard input is cut just as a whole file is" (
  lengths: List<u8>,
  skipped: u8,
  size: u8,
) {
  text = lengths.map(length => "{length}".repeat(length % 8)).join("\n")
  start = skipped % (text.size + 1)
  expected = cut(text[start..], size % 32 + 1, false)
  io.save("listing", text)
  redirect(start)
  with Stdin = FakeStdin.new(text[start..]) {
    expect blocks_of(Input.open(none, '\n'), size % 32 + 1) == expected
    expect Stdin.input.is_empty()
  }
}
