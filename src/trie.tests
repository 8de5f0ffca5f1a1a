import ./samples { File, Sample, files_of, in_path_order, many_files }

// Finds each path's bucket, and checks that the bucket's prefix is the path's.
fn Trie.place(edit self, paths: [Text]) -> List<u32> {
  var text = List<u8>(), pending = List.filled(paths.size, u32(0))
  var routes = paths.map(path => {
    text.extend(path)
    Route { start: text.size - path.size, end: text.size }
  })

  text.grow_by(margin, 'a')
  @admit(text, @route(text, edit routes, edit pending))
  expect @route(text, edit routes, edit pending).is_empty()
  expect routes.all(route => @prefix_of(route.bucket) == text[route.start..route.rest])
  routes.map(route => route.bucket)
}

// Splits the bucket that the last path is in.
fn Trie.split_last(edit self, paths: [Text], most: Size) {
  buckets = @place(paths)
  bucket = buckets[paths.size - 1]
  var samples = List<List<u8>>()
  for index, path in paths {
    if buckets[index] == bucket {
      samples.push(keys.encode(path.bytes[@prefix_of(bucket).size..]))
    }
  }

  @split(bucket, samples.sorted(), most)
  expect not @buckets_in_order().has(bucket)
}

fn check_order(files: [File], step: Size, most: Size) {
  var trie = Trie.new()
  for count in step..files.size by step {
    trie.split_last(files[..count].map(file => file.path), most)
  }

  buckets = trie.place(in_path_order(files).map(file => file.path))
  order = trie.buckets_in_order()
  expect Set.of(order).size == order.size
  expect buckets.map(bucket => order.find(bucket) else panic("it's in the trie")).is_sorted()
}

test "the buckets are in the order of their paths" (samples: List<Sample>, step: u8, most: u8) {
  check_order(files_of(samples), step % 4 + 1, most % 3)
}

test "the buckets stay in order through many splits" {
  check_order(many_files(7, 200), 10, each(1, 5))
}

test "one split may add a level for each sample" {
  paths = List.filled_by(128, depth => "a/".repeat(depth))
  var trie = Trie.new()
  trie.split_last(paths, 1)
  buckets = trie.place(paths)
  expect trie.prefixes.size == 127
  expect trie.buckets_in_order().filter(bucket => buckets.has(bucket)) == buckets
}

test "a shared beginning takes one node, and neighbors share a bucket" {
  home = "srv/customers/a-long-name/"
  paths = List.filled_by(10, number => "{home}{number}x")
  var trie = Trie.new()
  trie.split_last(paths, 5)
  expect trie.prefixes.map(prefix => trie.spell(prefix).utf8_lossy()) == ["", home]
  expect Set.of(trie.place(paths)).size == 2

  // Paths that end inside the prefix, or leave it, get nodes that share its bytes.
  _ = trie.place(["srv/cust", "srv/customers/b"])
  expect trie.prefixes.size == 4 and trie.stems.size == home.size + margin
}
