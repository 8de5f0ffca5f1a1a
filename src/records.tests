test "a record reads back between others, on each side of the header's limits" {
  key = List.filled(each(0, 1, 65534, 65535, 65536), u8(0xff))
  size = each(0, (1 << 32) - 1, 1 << 32, Int.max_value())
  files: List<(List<u8>, Int)> = [([7], 1), (key, size), ([], 2)]

  var packed = List<u8>(), found = List<(List<u8>, Int)>()
  for file in files { put(edit packed, file.0, file.1) }
  for_each(packed, record => found.push((copy packed[record.start..record.end], record.size)))
  expect found == files
}
