import file_details
import io
import system { FakeDisk }
import tasks

with Fs, Disk, FileInfo, FileControl = FakeDisk.new()

fn Checksums.reread_all(self, input: Input) -> List<u8> {
  var block = Block {}, lines = List<u8>()
  for window in 0..(@to - @from).ceil_div(1 << @window_shift()) {
    @reread(input, window, edit block)
    lines.extend(block.text[block.start..block.end])
  }

  lines
}

test "a span's windows read back as its lines" (lengths: List<u8>, before: u8, after: u8) {
  text = lengths.map(length => "{length}".repeat(length % 40) + "\n").join("") + "last"
  io.save("listing", text)
  input = Input.open("listing", '\n')
  from = before % text.size
  var block = Block {}
  checksums = read_span(input, from, text.size - after % (text.size - from), edit block)
  expect checksums.reread_all(input) == block.text[block.start..block.end]
}

test "a change to any byte is noticed" {
  text = "1 a\n\n22 {"b".repeat(120)}\n3 c/d\n4 e"
  io.save("listing", text)
  input = Input.open("listing", '\n')
  var block = Block {}
  checksums = read_span(input, 0, text.size, edit block)
  for at, byte in text.bytes {
    io.open_to_write("listing").write_at(at, [byte ^ 1])
    expect checksums.reread_all(input) fails io.Error { reason: :changed, .. }
    io.open_to_write("listing").write_at(at, [byte])
  }
}

type Change = overwrite(at: u8, byte: u8) | resize(u8) | add_line | chmod | remove

fn apply(change: Change, writer: io.File) {
  match change {
    :overwrite(at, byte) => writer.write_at(at % 16, [byte])
    :resize(size) => writer.resize(size % 16)
    :add_line => writer.add("4 d\n")
    :chmod => file_details.set_metadata(writer, mode: 0o600)
    :remove => io.remove("listing")
  }
}

test "whatever its time says, a listing passes just if it's still the lines that were read" (
  changes: List<Change>,
) {
  text = "1 a\n2 b\n3 c\n"
  io.save("listing", text)
  (input, writer) = (Input.open("listing", '\n'), io.open_to_write("listing"))
  modified = writer.stat().modified
  var block = Block {}
  blocks = [read_span(input, 0, 6, edit block), read_span(input, 6, text.size, edit block)]

  _ = tasks.sleep(1s)
  for change in changes { apply(change, writer) }
  file_details.set_metadata(writer, modified: modified)
  if writer.read_all() == text.bytes {
    expect check_listing(input, blocks) succeeds
  } else {
    expect check_listing(input, blocks) fails io.Error { reason: :changed, .. }
  }
}

fn rewrite_in_disguise(writer: io.File, text: Str) {
  modified = writer.stat().modified
  Fs.time += 1_000_000_000
  writer.write_at(0, text)
  file_details.set_metadata(writer, modified: modified)
}

test "a mixture of two versions doesn't pass by being read the same way twice" {
  (first, second) = ("1 a\n1 b\n", "2 a\n2 b\n")
  io.save("listing", first)
  (input, writer) = (Input.open("listing", '\n'), io.open_to_write("listing"))
  var block = Block {}
  top = read_span(input, 0, 4, edit block)
  rewrite_in_disguise(writer, second)
  blocks = [top, read_span(input, 4, 8, edit block)]
  rewrite_in_disguise(writer, first)

  expect simulate(
    only: [],
    () => tasks.all(() => check_listing(input, blocks), () => rewrite_in_disguise(writer, second)),
  ) fails io.Error { reason: :changed, .. }
}

test "chmods that never stop do no harm" {
  io.save("listing", "1 a\n")
  input = Input.open("listing", '\n')
  var block = Block {}
  blocks = [read_span(input, 0, 4, edit block)]
  looks = List.filled_by(max_rereads + 1, _ => {
    Fs.time += 1
    file_details.chmod("listing", 0o600)
    file_details.metadata_of(io.open("listing"))
  })

  for look in looks { FileInfo.stat_of.answer_next(:ok(look)) }
  looks_so_far = FileInfo.stat_of.calls.size
  expect check_listing(input, blocks) succeeds
  expect FileInfo.stat_of.calls.size - looks_so_far == max_rereads + 1
}
