test "an entry reads back between others, on each side of the header's limits" {
  layout = each(Layout.all)
  path = List.filled(each(0, 1, 254, 255, 256, 65536), u8(0xff))
  size = each(0, 1 << 32, Int.max_value())
  written: List<(List<u8>, Int)> = [([7], 1), (path, size), ([], 2)]

  var packed = List.filled(margin, u8(0)), found = List<(List<u8>, Int)>()
  for (name, bytes) in written {
    at = packed.size - margin
    packed.grow_by(layout.entry_bytes(name.size), 0)
    stats = Stats { tally: Tally { bytes, files: 1 } }
    layout.put(edit packed, at, concat([name, [u8(0); margin]]), 0, name.size, stats)
  }

  layout.for_each(packed, entry => {
    found.push((copy packed[entry.start..entry.end], layout.stats_at(packed, entry.at).tally.bytes))
  })

  expect found == written.map(((name, bytes)) => (name, if layout is :bare { 0 } else { bytes }))
}

test "only the same path is merged" {
  layout = Layout.ranked
  text = concat(["ab/ac/", [u8(0); margin]])
  var packed = List.filled(200, u8(0))
  var stats = Stats { tally: Tally { bytes: 5, files: 1 << 32 }, ranks: 5 }
  layout.put(edit packed, 0, text, 0, 3, stats)
  expect not layout.try_merge(edit packed, 0, text, 3, 3, edit stats)
  expect not layout.try_merge(edit packed, 0, text, 0, each(2, 4), edit stats)
  expect layout.try_merge(edit packed, 0, text, 0, 3, edit stats)
  expect layout.stats_at(packed, 0)
    == Stats { tally: Tally { bytes: 10, files: 1 << 33 }, ranks: 0x0505 }
}
