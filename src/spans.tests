// A run, and then a margin of `filler`.
fn run_of(length: Size, filler: u8) -> List<u8> {
  List.filled_by(length + margin, at => if at < length { u8(at % 200 + 1) } else { filler })
}

const lengths = [0, 1, 8, 63, 64, 65, 127, 128, 129, 256, 257]

test "the margin never counts, and every byte of the run does" {
  length = each(lengths)
  hasher = Hasher.new(1)
  a = run_of(length, 0xfe)
  var b = run_of(length, each(0xfe, 0xff))
  expect are_equal(a, 0, b, 0, length) and common_length(a, 0, b, 0, length) == length
  expect hasher.hash(a, 0, length) == hasher.hash(b, 0, length)

  for at in 0..length {
    b[at] += 1
    expect not are_equal(a, 0, b, 0, length) and common_length(a, 0, b, 0, length) == at
    expect hasher.hash(a, 0, length) != hasher.hash(b, 0, length)
    b[at] -= 1
  }
}

test "a copy has the whole run, and leaves what's before it" {
  length = each(lengths)
  from = run_of(length + 2, 0)
  var to = List.filled(1 + length + margin, u8(0))
  copy_over(edit to, 1, from, 2, length)
  expect to[0] == 0 and to[1..1 + length] == from[2..2 + length]
}
