import io
import system { FakeDisk }

with Fs, Disk, FileInfo, FileControl = FakeDisk.new()

fn Checksums.reread_all(self, input: Input) -> List<u8> {
  var block = Block {}, lines = List<u8>()
  for window in 0..(@to - @from).ceil_div(1 << @window_shift()) {
    @reread(input, window, edit block)
    lines.extend(block.text[block.start..block.end])
  }

  lines
}

test "a span's windows read back as its lines" (lengths: List<u8>, before: u8, after: u8) {
  text = lengths.map(length => "{length}".repeat(length % 40) + "\n").join("") + "last"
  io.save("listing", text)
  input = Input.open("listing", '\n')
  from = before % text.size
  var block = Block {}
  checksums = read_span(input, from, text.size - after % (text.size - from), edit block)
  expect checksums.reread_all(input) == block.text[block.start..block.end]
}

test "a change to any byte is noticed" {
  text = "1 a\n\n22 {"b".repeat(120)}\n3 c/d\n4 e"
  io.save("listing", text)
  input = Input.open("listing", '\n')
  var block = Block {}
  checksums = read_span(input, 0, text.size, edit block)
  for at, byte in text.bytes {
    io.open_to_write("listing").write_at(at, [byte ^ 1])
    expect checksums.reread_all(input) fails io.Error { reason: :changed, .. }
    io.open_to_write("listing").write_at(at, [byte])
  }
}
