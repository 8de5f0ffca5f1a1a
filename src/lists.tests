import sim
import system { FakeDisk, FakeStdout }
import tasks
import ./filling { Limits }
import ./input { Input }
import ./spill { Spill, SpillFile }

with Fs, Disk, FileInfo, FileControl = FakeDisk.new(), Stdout = FakeStdout.new()

fn print_with_buckets_lost(purpose: loading.Purpose, lost: Size) {
  with SpillFile = Spill.new(".") {
    limits = Limits { memory_bytes: 1 << 20, bucket_bytes: 1 }
    var loaded = loading.load(Input.open("listing", '\n'), purpose, limits)
    loaded.tree.leaves.remove_range(0, lost)
    if purpose is :files { print_files(loaded, '\n') } else { print_folders(loaded, '\n') }
  }
}

test "a list doesn't end well if the tree has lost a file, even an empty one" {
  sim.allow_panics(1)
  purpose = each(loading.Purpose.files, :folders)
  io.save("listing", "0 a/x\n5 b/y\n")
  print_with_buckets_lost(purpose, 0)
  expect tasks.isolated(() => print_with_buckets_lost(purpose, 1)) fails tasks.StopReport { .. }
}
