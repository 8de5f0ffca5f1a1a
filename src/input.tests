import system { FakeDisk, FakeStdin }

with Fs, Disk, FileInfo, FileControl = FakeDisk.new()

// Has the system describe standard input as the file "listing", of which this much has been read.
pub fn redirect(position: Int?) {
  io.make_folders("/dev")
  file_details.make_symlink("/here/listing", "/dev/stdin")
  if position is some(read) {
    Fs.files["/proc/self/fdinfo/0"] = copy "pos:\t{read}\nflags:\t00\n".bytes
  }
}

test "a file that's now shorter than its heading has changed" with Stdin = FakeStdin.new("") {
  io.save("listing", each("", "size path"))
  redirect(10)
  expect Input.open(none, '\n') fails io.Error { reason: :changed, .. }
}
