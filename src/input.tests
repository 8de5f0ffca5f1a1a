import system { FakeDisk, FakeStdin }
import ./cutting { blocks_of }

with Fs, Disk, FileInfo, FileControl = FakeDisk.new()

test "a file has changed if it grows or shrinks, even by whole lines" {
  io.save("listing", "1 a\n2 b\n")
  input = Input.open("listing", '\n')
  var look = LastLook.new()
  expect not input.is_in_doubt(edit look)
  io.append_lines("listing", "3 c\n")
  expect input.is_in_doubt(edit look) fails io.Error { reason: :changed, .. }

  io.open_to_write("listing").resize(each(0, 2, 4))
  expect input.is_in_doubt(edit look) fails io.Error { reason: :changed, .. }
}

test "a file that was opened partway through a line has changed if it grows at all" {
  io.save("listing", "1 a")
  input = Input.open("listing", '\n')
  var look = LastLook.new()
  expect not input.is_in_doubt(edit look)
  io.open_to_write("listing").write_at(3, each("\n", "\n2 b\n", "/"))
  expect input.is_in_doubt(edit look) fails io.Error { reason: :changed, .. }
}

test "a file is in doubt once each time that its ctime moves" {
  io.save("listing", "1 a\n")
  input = Input.open("listing", '\n')
  var look = LastLook.new()
  for mode in [0o600, 0o644] {
    Fs.time += 1
    file_details.chmod("listing", mode)
    expect input.is_in_doubt(edit look)
    expect not input.is_in_doubt(edit look)
  }
}

// Has the system describe standard input as the file "listing", of which this much has been read.
pub fn redirect(position: Int?) {
  io.make_folders("/dev")
  file_details.make_symlink("/here/listing", "/dev/stdin")
  if position is some(read) {
    Fs.files["/proc/self/fdinfo/0"] = copy "pos:\t{read}\nflags:\t00\n".bytes
  }
}

test "a file that's now shorter than its heading has changed" with Stdin = FakeStdin.new("") {
  io.save("listing", each("", "size path"))
  redirect(10)
  expect Input.open(none, '\n') fails io.Error { reason: :changed, .. }
}

test "a file that can't be opened again is read as a stream, and any stir is a change"
    with Stdin = FakeStdin.new("1 a\n") {
  io.save("listing", "size path\n1 a\n")
  is_denied = each(false, true)
  redirect(if is_denied { 10 } else { none })
  if is_denied { file_details.chmod("listing", 0o200) }
  input = Input.open(none, '\n')
  var look = LastLook.new()
  expect blocks_of(input, 100) == ["1 a\n"]
  expect not input.is_in_doubt(edit look)

  Fs.time += 1
  match each(0, 1, 2) {
    0 => io.open_to_write("listing").resize(10)
    1 => io.open_to_write("listing").write_at(14, "2 b\n")
    else => file_details.chmod("listing", 0o600)
  }

  expect input.is_in_doubt(edit look) fails io.Error { reason: :changed, .. }
}
