import ./keys
import ./samples { File, Sample, files_of, in_path_order, many_files }

fn check_sort(files: [File]) {
  var packed = List<u8>()
  for file in files { records.put(edit packed, keys.encode(file.path), file.size) }

  var found = List<File>(), previous = List<u8>()
  sort(Prefix { shared: 0, tail: keys.encode("top/") }, packed).each_file((shared, tail, size) => {
    key = concat([previous[..shared], tail])
    expect shared == key.common_prefix(previous).size
    found.push(File { path: keys.decode(key).utf8_lossy(), size })
    previous = key
  })

  expect found == in_path_order(files).map(file => File { ..file, path: "top/{file.path}" })
}

test "a bucket comes out in order, and says exactly what neighbors share" (samples: List<Sample>) {
  check_sort(files_of(samples))
}

test "buckets on each side of where positions take a second byte" {
  check_sort(many_files(1, each(255, 256, 257, 2000)))
}

test "a bucket whose positions take three bytes" {
  var packed = List<u8>(), sizes = List<Int>()
  for number in reverse 0..66_000 { records.put(edit packed, number.zero_pad(7), number) }
  sort(Prefix { shared: 0, tail: [] }, packed).each_file((_, _, size) => sizes.push(size))
  expect sizes == List.filled_by(66_000, number => number)
}

test "keys that end at each place in a word" {
  check_sort(List.filled_by(60, size => File { path: "a".repeat(size * 7 % 20), size }))
}
