import sim
import system { FakeDisk, FakeStdout }
import tasks
import ./filling { Limits }
import ./input { Input }
import ./spill { Spill, SpillFile }
import ./tree { Leaf }

with Fs, Disk, FileInfo, FileControl = FakeDisk.new(), Stdout = FakeStdout.new()

fn print_damaged(purpose: loading.Purpose, damage: fn(edit List<Leaf>)) {
  with SpillFile = Spill.new(".") {
    limits = Limits { memory_bytes: 1 << 20, bucket_bytes: 1 }
    var loaded = loading.load(Input.open("listing", '\n'), purpose, limits)
    damage(edit loaded.tree.leaves)
    if purpose is :files { print_files(loaded, '\n') } else { print_folders(loaded, '\n') }
  }
}

fn panics_after(purpose: loading.Purpose, damage: fn(edit List<Leaf>)) -> Bool {
  tasks.isolated(() => print_damaged(purpose, damage)) catch tasks.StopReport(_) { return true }
  false
}

test "a list doesn't end well if the tree has lost a file, even an empty one" {
  sim.allow_panics(1)
  purpose = each(loading.Purpose.files, :folders)
  io.save("listing", "0 a/x\n5 b/y\n")
  expect not panics_after(purpose, (edit _) => {})
  expect panics_after(purpose, (edit leaves) => leaves.remove_range(0, 1))
}

test "a list doesn't end well if the tree's buckets are out of order" {
  sim.allow_panics(1)
  purpose = each(loading.Purpose.files, :folders)
  io.save("listing", "0 a/x\n5 b/y\n")
  expect panics_after(purpose, (edit leaves) => leaves.reverse())
}
