// Standard input, when `io.open_stdin` calls it a stream. It may still be a regular file, which
// only the system's names for it can reach.
import file_details
import io
import system
import unix { Metadata }

const title = "standard input"

pub fn error(reason: system.FsError) -> io.Error { io.Error { path: title, reason } }

// Returns none if the system won't say. This needs no right to read the file.
pub fn describe() -> Metadata? {
  file_details.metadata("/dev/stdin", follow: true) catch io.Error { reason: :denied, .. } { none }
}

// Returns the file, and how much of it has been read. That's none without Linux's /proc, or if the
// file was opened with rights that this program lacks.
pub fn reopen() -> (io.File, Size)? {
  (file, details) = (io.open("/dev/stdin"), io.read("/proc/self/fdinfo/0")) catch e {
    if e.reason is :missing | :denied { return none }
    fail e
  }

  digits = try details.cut('\n').0.strip_prefix("pos:\t")
  (io.File.of(file.into_handle(), title), try Size.of(try digits.to_int()))
}

// Returns how much was read, which falls short only at the end of the input.
pub fn fill(edit buffer: [u8]) -> Size {
  var filled = 0
  while filled < buffer.size {
    match Stdin.read_into(edit buffer[filled..]) {
      :ok(count) => filled += count
      :closed => break
      :failed(reason) => fail error(reason)
      :canceled => fail error(:canceled)
      :timed_out => fail error(:busy)
      :malformed => fail error(:other)
    }
  }

  filled
}
