test "an entry reads back between others, on each side of the header's limits" {
  layout = each(Layout.bare(), Layout.tallied(), Layout.tallied(5), Layout.tallied(8))
  path = List.filled(each(0, 1, 254, 255, 256, 65536), u8(0xff))
  large = Tally {
    bytes: each(0, (1 << 40) - 1, 1 << 40, Int.max_value()),
    files: each(65535, 65536),
  }

  small = Tally { bytes: 2, files: 1 }
  written: List<(List<u8>, Tally)> = [([7], small), (path, large), ([], small)]

  var packed = List.filled(margin, u8(0)), found = List<(List<u8>, Tally)>()
  for (name, tally) in written {
    at = packed.size - margin
    packed.grow_by(layout.entry_bytes(name.size, tally), 0)
    layout.put(edit packed, at, concat([name, [u8(0); margin]]), 0, name.size, Stats { tally })
  }

  layout.for_each(packed, entry => {
    found.push((copy packed[entry.start..entry.end], layout.stats_at(packed, entry.at).tally))
  })

  expect found
    == written.map(((name, tally)) => (name, if layout.is_bare() { Tally {} } else { tally }))
}

test "only the same path is merged" {
  layout = Layout.tallied(2)
  text = concat(["ab/ac/", [u8(0); margin]])
  files = each(1, 1 << 32)
  var packed = List.filled(200, u8(0))
  var stats = Stats { tally: Tally { bytes: 5, files }, classes: 0x0405 }
  layout.put(edit packed, 0, text, 0, 3, stats)
  expect layout.merge(edit packed, 0, text, 3, 3, edit stats) == :other_path
  expect layout.merge(edit packed, 0, text, 0, each(2, 4), edit stats) == :other_path
  expect layout.merge(edit packed, 0, text, 0, 3, edit stats) == :merged
  expect layout.stats_at(packed, 0)
    == Stats { tally: Tally { bytes: 10, files: 2 * files }, classes: 0x0505 }
  expect packed[layout.read_at(packed, 0).start..].starts_with("ab/")
}

test "a sum that doesn't fit changes nothing" {
  layout = Layout.tallied()
  full = Stats { tally: each(Tally { files: 65535 }, Tally { bytes: (1 << 40) - 1 }) }
  var packed = List.filled(200, u8(0)), one = Stats { tally: Tally { bytes: 1, files: 1 } }
  layout.put(edit packed, 0, [0; margin], 0, 0, full)
  expect layout.merge(edit packed, 0, [0; margin], 0, 0, edit one) == :too_narrow
  expect layout.stats_at(packed, 0) == full
}
