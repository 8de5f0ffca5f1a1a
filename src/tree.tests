import system { FakeDisk }
import ./samples { File, Sample, files_of, in_path_order, many_files }

with Fs, Disk, FileInfo, FileControl = FakeDisk.new()

// Delivers the files in rounds of three batches.
fn tree_of(
  files: [File],
  bucket_limit: Size,
  batch_size: Size = 1,
  memory: Amount = 1 << 30,
) -> Tree {
  var tree = Tree.new(bucket_limit, memory, ".")
  for round in files.chunks(3 * batch_size) {
    batches = round.chunks(batch_size).map(chunk => {
      var batch = Batch.new()
      for file in chunk { tree.route(edit batch, keys.encode(file.path), file.size) }
      batch
    })

    tree.deliver(batches)
    expect tree.resident == tree.buckets.sum(bucket => bucket.pile.size) and tree.resident <= memory
  }

  tree
}

fn check_holds(tree: Tree, files: [File]) {
  var found = List<File>(), previous = List<u8>()
  for leaf in tree.leaves() {
    tree.sorted_run(leaf).each_file((shared, tail, size) => {
      key = concat([previous[..shared], tail])
      expect shared == key.common_prefix(previous).size
      found.push(File { path: keys.decode(key).utf8_lossy(), size })
      previous = key
    })
  }

  expect found == in_path_order(files)
  for bucket in tree.buckets {
    expect bucket.size() <= tree.bucket_limit or bucket.slot.byte == keys.end
  }
}

test "every file comes out once, in order" (samples: List<Sample>, bucket_limit: u8) {
  files = files_of(samples)
  check_holds(tree_of(files, bucket_limit), files)
}

test "a long listing, shuffled, sorted or backward" {
  shuffled = many_files(2, 600)
  files = each(shuffled, in_path_order(shuffled), in_path_order(shuffled).reversed())
  check_holds(tree_of(files, each(20, 400), each(1, 30), each(2000, 1 << 30)), files)
}

test "a shared beginning takes one node, and is stored once" {
  home = "srv/customers/a-long-name/"
  tree = tree_of(List.filled_by(10, size => File { path: "{home}{size}x", size }), 100)
  expect tree.nodes.map(node => keys.decode(node.stem).utf8_lossy()) == ["", home[1..]]
  expect tree.buckets.size == 10 and tree.buckets.all(bucket => bucket.pile.size == 7)
}

test "copies of one path don't make one huge bucket" {
  files = List.filled_by(200, size => File { path: "a/b", size })
  tree = tree_of(files, 60)
  check_holds(tree, files)
  expect tree.buckets.all(bucket => bucket.pile.size <= 60 + 3 * 6)  // the limit and one round
}

test "the largest bucket is spilled first" {
  files = [File { path: "a", size: 1 }, File { path: "b".repeat(99), size: 2 }]
  tree = tree_of(files, 1000, memory: 100)
  expect tree.buckets.map(bucket => bucket.spilled.size > 0) == [false, true]
  check_holds(tree, files)
}
