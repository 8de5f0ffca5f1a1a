import system { FakeDisk }

with Fs, Disk, FileInfo, FileControl = FakeDisk.new()

data Write { is_second_chain: Bool, piece: List<u8>, flushes: Bool }

test "chains that are written in turns read back apart" (writes: List<Write>) {
  var spill = Spill.new("."), chains = [Chain.new(); 2], expected = List.filled(2, List<u8>())
  for write in writes {
    which = Int(write.is_second_chain)
    chains[which] = spill.append(chains[which], write.piece)
    expected[which].extend(write.piece)
    if write.flushes { spill.flush() }
  }

  spill.flush()
  expect chains.map(chain => spill.read(chain)) == expected
  expect io.list_names(".").is_empty()
}

test "the folder is only needed once there's something to write" {
  var spill = Spill.new("missing")
  spill.flush()
  expect spill.read(Chain.new()).is_empty()

  _ = spill.append(Chain.new(), "piece")
  expect spill.flush() fails io.Error { reason: :missing, .. }
}
