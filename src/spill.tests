import system { FakeDisk }

with Fs, Disk, FileInfo, FileControl = FakeDisk.new()

fn Spill.joined(self, chain: Chain) -> List<u8> {
  var bytes = List.filled(chain.size, u8(0))
  @read(chain, edit bytes)
  bytes
}

data Write { is_second_chain: Bool, piece: List<u8>, flushes: Bool }

test "chains that are written in turns read back apart" (writes: List<Write>) {
  var spill = Spill.new("."), chains = [Chain.new(); 2], expected = List.filled(2, List<u8>())
  for write in writes {
    which = Int(write.is_second_chain)
    chains[which] = spill.append(chains[which], write.piece)
    expected[which].extend(write.piece)
    if write.flushes { spill.flush() }
  }

  expect chains.map(chain => spill.joined(chain)) == expected
  spill.flush()
  expect chains.map(chain => spill.joined(chain)) == expected
  expect io.list_names(".").is_empty()
}

test "the folder is only needed once there's something to write" {
  var spill = Spill.new("missing")
  spill.flush()
  expect spill.joined(Chain.new()).is_empty()

  _ = spill.append(Chain.new(), "piece")
  expect spill.flush() fails io.Error { reason: :missing, .. }
}

test "a large piece reads back between small ones" {
  pieces: List<Text> = ["a", "b".repeat(bytes_per_write), "c"]
  var spill = Spill.new("."), chain = Chain.new()
  for piece in pieces { chain = spill.append(chain, piece) }
  expect spill.joined(chain) == pieces.join("").bytes
}

test "small pieces read back from many writes, and not from a file that's been cut short" {
  pieces = List.filled_by(9, number => "{number}".repeat(bytes_per_write / 4))
  var spill = Spill.new("."), chain = Chain.new()
  for piece in pieces { chain = spill.append(chain, piece) }
  expect spill.joined(chain) == pieces.join("").bytes

  spill.open_file().resize(spill.written - 1)
  expect spill.joined(chain) fails io.Error { reason: :changed, .. }
}
