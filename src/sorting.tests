import ./entries { Stats }
import ./samples { File, Sample, files_of, in_path_order, many_files }

fn run_of(files: [File]) -> Run {
  layout = Layout.tallied()
  var packed = List.filled(spans.margin, u8(0))
  for file in files {
    at = packed.size - spans.margin
    packed.grow_by(layout.entry_bytes(file.path.size, Tally {}), 0)
    stats = Stats { tally: Tally { bytes: file.size, files: 1 } }
    layout.put(
      edit packed,
      at,
      concat([file.path, [u8(0); spans.margin]]),
      0,
      file.path.size,
      stats,
    )
  }

  sort(layout, packed)
}

fn check_sort(files: [File]) {
  var found = List<File>(), previous = List<u8>()
  run_of(files).for_each((key, shared, tally) => {
    expect shared == key.common_prefix(previous).size
    found.push(File { path: keys.decode(key).utf8_lossy(), size: tally.bytes })
    previous = key
  })

  expect found == in_path_order(files)
}

test "a bucket comes out in order, and says exactly what neighbors share" (samples: List<Sample>) {
  check_sort(files_of(samples))
}

test "buckets sort on each side of where positions take a second byte" {
  check_sort(many_files(1, each(255, 256, 257, 2000)))
}

test "a bucket sorts when its positions take three bytes" {
  files = List.filled_by(66_000, size => File { path: size.zero_pad(7), size })
  var sizes = List<Int>()
  run_of(files.reversed()).for_each((_, _, tally) => sizes.push(tally.bytes))
  expect sizes == List.filled_by(66_000, number => number)
}

test "keys sort wherever in a word they end" {
  check_sort(List.filled_by(60, size => File { path: "a".repeat(size * 7 % 20), size }))
}
