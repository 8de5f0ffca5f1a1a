import file_details
import io
import system { FakeDisk, FakeStdin }
import tasks
import ./block { Block }
import ./cutting { blocks_of }
import ./input { redirect }

with Fs, Disk, FileInfo, FileControl = FakeDisk.new()

fn read_block(input: Input, from: Size, to: Size) -> Checksums {
  var block = Block {}
  checksums.read_block(input, :span(from, to), edit block) else panic("a span has checksums")
}

// The check asks for the file's metadata once at first, and once after each reading.
fn rereads_to_check(input: Input, blocks: [Checksums]) -> Int {
  calls_so_far = FileInfo.stat_of.calls.size
  check_unchanged(input, blocks)
  FileInfo.stat_of.calls.size - calls_so_far - 1
}

test "a file has changed if it grows or shrinks, even by whole lines" {
  io.save("listing", "1 a\n2 b\n")
  input = Input.open("listing", '\n')
  expect rereads_to_check(input, []) == 0
  io.append_lines("listing", "3 c\n")
  expect check_unchanged(input, []) fails io.Error { reason: :changed, .. }

  io.open_to_write("listing").resize(each(0, 2, 4))
  expect check_unchanged(input, []) fails io.Error { reason: :changed, .. }
}

test "a file that was opened partway through a line has changed if it grows at all" {
  io.save("listing", "1 a")
  input = Input.open("listing", '\n')
  expect rereads_to_check(input, []) == 0
  io.open_to_write("listing").write_at(3, each("\n", "\n2 b\n", "/"))
  expect check_unchanged(input, []) fails io.Error { reason: :changed, .. }
}

test "a file that can't be opened again is read as a stream, and even a chmod is a change"
    with Stdin = FakeStdin.new("1 a\n") {
  io.save("listing", "size path\n1 a\n")
  is_denied = each(false, true)
  redirect(if is_denied { 10 } else { none })
  if is_denied { file_details.chmod("listing", 0o200) }
  input = Input.open(none, '\n')
  expect blocks_of(input, 100) == ["1 a\n"]
  expect check_unchanged(input, []) succeeds

  Fs.time += 1
  match each(0, 1, 2) {
    0 => io.open_to_write("listing").resize(10)
    1 => io.open_to_write("listing").write_at(14, "2 b\n")
    else => file_details.chmod("listing", 0o600)
  }

  expect check_unchanged(input, []) fails io.Error { reason: :changed, .. }
}

type Change = overwrite(at: u8, byte: u8) | resize(u8) | add_line | chmod | remove

fn apply(change: Change, writer: io.File) {
  match change {
    :overwrite(at, byte) => writer.write_at(at % 16, [byte])
    :resize(size) => writer.resize(size % 16)
    :add_line => writer.add("4 d\n")
    :chmod => file_details.set_metadata(writer, mode: 0o600)
    :remove => io.remove("listing")
  }
}

test "whatever its time says, a listing passes just if it's still the lines that were read" (
  changes: List<Change>,
) {
  text = "1 a\n2 b\n3 c\n"
  io.save("listing", text)
  (input, writer) = (Input.open("listing", '\n'), io.open_to_write("listing"))
  modified = writer.stat().modified
  blocks = [read_block(input, 0, 6), read_block(input, 6, text.size)]

  _ = tasks.sleep(1s)
  for change in changes { apply(change, writer) }
  file_details.set_metadata(writer, modified: modified)
  if writer.read_all() == text.bytes {
    expect check_unchanged(input, blocks) succeeds
  } else {
    expect check_unchanged(input, blocks) fails io.Error { reason: :changed, .. }
  }
}

fn rewrite_in_disguise(writer: io.File, text: Str) {
  modified = writer.stat().modified
  Fs.time += 1_000_000_000
  writer.write_at(0, text)
  file_details.set_metadata(writer, modified: modified)
}

test "a mixture of two versions doesn't pass by being read the same way twice" {
  (first, second) = ("1 a\n1 b\n", "2 a\n2 b\n")
  io.save("listing", first)
  (input, writer) = (Input.open("listing", '\n'), io.open_to_write("listing"))
  top = read_block(input, 0, 4)
  rewrite_in_disguise(writer, second)
  blocks = [top, read_block(input, 4, 8)]
  rewrite_in_disguise(writer, first)

  expect simulate(
    only: [],
    () => tasks.all(
      () => check_unchanged(input, blocks),
      () => rewrite_in_disguise(writer, second),
    ),
  ) fails io.Error { reason: :changed, .. }
}

// Has a chmod come before each of the next `count` requests for the listing's metadata.
fn chmod_during_check(count: Size) {
  answers = List.filled_by(count, _ => {
    Fs.time += 1
    file_details.chmod("listing", 0o600)
    file_details.metadata_of(io.open("listing"))
  })

  for metadata in answers { FileInfo.stat_of.answer_next(:ok(metadata)) }
}

test "a file is read again each time that its ctime moves, but chmods that never stop do no harm" {
  io.save("listing", "1 a\n")
  input = Input.open("listing", '\n')
  blocks = [read_block(input, 0, 4)]
  chmods = each(0..=max_rereads + 1)
  chmod_during_check(chmods)
  expect rereads_to_check(input, blocks) == min(chmods, 8)
}
