import io
import system { FakeDisk }

with Fs, Disk, FileInfo, FileControl = FakeDisk.new()

pub fn reread_windows(input: Input, checksums: Checksums) -> List<u8> {
  var block = Block {}, lines = List<u8>()
  for window in 0..(checksums.to - checksums.from).ceil_div(1 << checksums.window_shift()) {
    checksums.reread(input, window, edit block)
    lines.extend(block.text[block.start..block.end])
  }

  lines
}

test "a span's windows read back as its lines" (lengths: List<u8>, before: u8, after: u8) {
  text = lengths.map(length => "{length}".repeat(length % 40) + "\n").join("") + "last"
  io.save("listing", text)
  input = Input.open("listing", '\n')
  from = before % text.size
  var block = Block {}
  checksums = read_span(input, from, text.size - after % (text.size - from), edit block)
  expect reread_windows(input, checksums) == block.text[block.start..block.end]
}
