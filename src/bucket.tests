import ./tally

fn Bucket.add_file(edit self, hasher: Hasher, folder: Str, bytes: Int) {
  text = concat([folder, [u8(0); margin]])
  var stats = Stats { tally: tally.Tally { bytes, files: 1 } }
  @add(
    Layout.tallied(),
    hasher,
    hasher.hash(text, 0, folder.size),
    text,
    0,
    folder.size,
    edit stats,
  )
}

fn Bucket.contents(self) -> List<(Text, Int)> {
  var packed = List<u8>(), found = List<(Text, Int)>()
  @gather_into(edit packed)
  expect packed.size == @size and @size <= @footprint
  packed.grow_by(margin, 0)
  Layout.tallied().for_each(packed, entry => {
    bytes = Layout.tallied().stats_at(packed, entry.at).tally.bytes
    found.push((packed[entry.start..entry.end].utf8_lossy(), bytes))
  })

  found
}

fn check_against_map(folders: [Text]) {
  hasher = Hasher.new(2)
  var bucket = Bucket.new(), sums = Map<Text, Int>()
  for bytes, folder in folders {
    bucket.add_file(hasher, folder, bytes)
    sums.get_or_insert(folder, 0) += bytes
  }

  expect bucket.contents() == sums.map((folder, bytes) => (folder, bytes))
}

test "each folder has one entry" (numbers: List<u8>) {
  check_against_map(numbers.map(number => "{number % 4}".repeat(Int(number % 8) * 50)))
}

test "folders keep one entry each while they fill groups, share tags and turn pages" {
  check_against_map(List.filled_by(6000, number => "{number * 7 % 3000}/"))
}

test "an entry is found again if it just fills a page, or is larger than one" {
  large = "x".repeat(each(351, 352, 353, 40_000))
  check_against_map([large, "", "a", large, "a"])
}

test "entries on more pages than a slot can name still count" {
  hasher = Hasher.new(2)
  var bucket = Bucket.new()
  for number in 0..140 {
    bucket.add_file(hasher, "{number % 70}" + "x".repeat(20_000), 1)
  }

  expect bucket.contents().map(((_, bytes)) => bytes) == List.filled(64, 2) + List.filled(12, 1)
}

test "folders keep their totals as they outgrow their entries, while the table grows" {
  hasher = Hasher.new(2)
  var bucket = Bucket.new(), sums = Map<Text, Int>()
  for last in 0..80 {
    for number in 0..=last { bucket.add_file(hasher, "{number}", 1 << 39) }
  }

  for (folder, bytes) in bucket.contents() { sums.get_or_insert(folder, 0) += bytes }
  expect sums.values() == List.filled_by(80, number => (80 - number) << 39)
  expect bucket.count < 4 * 80
}
