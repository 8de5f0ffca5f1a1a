import io
import system { FakeDisk }
import ./keys
import ./samples { File, Sample, files_of, in_path_order, listing_of, many_files }
import ./tally { Tally }

with Fs, Disk, FileInfo, FileControl = FakeDisk.new()

fn load_text(text: Str, limits: Limits) -> (Tree, Summary) {
  io.save("listing", text)
  load(Input.open("listing", '\n'), limits, ".")
}

data Seen { files: List<File> = [], key: List<u8> = [] }

fn check_load(files: [File], limits: Limits) {
  (loaded, summary) = load_text(listing_of(files), limits)
  seen = loaded.fold_sorted(Seen {}, (edit so_far, run) => run.each_file((shared, tail, size) => {
    so_far.key = concat([so_far.key[..shared], tail])
    so_far.files.push(File { path: keys.decode(so_far.key).utf8_lossy(), size })
  }))

  expect seen.files == in_path_order(files)
  expect summary.total == Tally { bytes: files.sum(file => file.size), files: files.size }
}

test "the limits never change the answer" (
  samples: List<Sample>,
  block: u8,
  bucket: u8,
  memory: u8,
) {
  check_load(files_of(samples), Limits {
    memory_bytes: memory,
    block_bytes: Int(block) + 1,
    bucket_bytes: bucket,
  })
}

test "a listing of many rounds" {
  check_load(many_files(3, 500), Limits {
    memory_bytes: each(1000, 1 << 20),
    block_bytes: each(1, 50),
    bucket_bytes: 200,
  })
}

test "the first bad line is numbered from the start of the listing" {
  text = "1 a\n\n".repeat(100) + "oops\n1 b\noops\n"
  expect load_text(text, Limits {
    memory_bytes: 1 << 20,
    block_bytes: each(1, 4, 7, 1000),
  }) fails BadLine { number: 201, .. }
}

test "a listing of NULs is refused as one line, wherever its block ends" {
  limits = Limits { memory_bytes: 1 << 20, block_bytes: each(1..12) }
  expect load_text("1 a\n" + "22 b\u{0}".repeat(200), limits) fails BadLine {
    number: 2,
    problem: :nul_in_path,
  }
}
