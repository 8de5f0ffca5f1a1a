import io
import sim
import system { FakeDisk, FakeStdin }
import ./keys
import ./lists
import ./samples { Sample, files_of, in_path_order, listing_of, many_files }
import ./spill { Spill }
import ./totals

with Fs, Disk, FileInfo, FileControl = FakeDisk.new(), SpillFile = Spill.new(".")

fn load_text(text: Str, limits: Limits, purpose: Purpose = :folders) -> Loaded {
  io.save("listing", text)
  load(Input.open("listing", '\n'), purpose, limits)
}

// The plain version, which adds each file to every folder above it. Subfolders come first.
fn plain_folders(files: [samples.File]) -> List<(Text, Tally)> {
  var sums = Map<Text, Tally>()
  for file in files {
    for at, byte in file.path.bytes {
      if byte == '/' {
        sums.get_or_insert(file.path[..at + 1], Tally {}).add(Tally { bytes: file.size, files: 1 })
      }
    }
  }

  sums
    .map((path, sum) => (path, sum))
    .sorted_by(((path, _)) => "{path}\u{ffff}".split('/').map(name => copy name))
}

fn check_folders(files: [samples.File], limits: Limits) -> Tree {
  loaded = load_text(listing_of(files), limits)
  (seen, total) = totals.fold_folders(
    loaded.tree,
    List<(Text, Tally)>(),
    List<(Text, Tally)>(),
    (edit stretch, folder) => stretch.push((keys.decode(folder.key).utf8_lossy(), folder.tally)),
    (edit all, take stretch) => all.append(stretch),
  )

  expect seen == plain_folders(files)
  expect total == loaded.total == Tally { bytes: files.sum(file => file.size), files: files.size }
  loaded.tree
}

fn check_files(files: [samples.File], limits: Limits) -> Tree {
  loaded = load_text(listing_of(files), limits, :files)
  lines = loaded.tree.fold_sorted(
    List<u8>(),
    (prefix, run) => lists.file_lines(prefix, run, '\n').lines,
    (edit all, take some_lines) => some_lines.write_to(piece => all.extend(piece)),
  )
  expect lines.utf8_lossy() == listing_of(in_path_order(files))
  loaded.tree
}

fn check_load(files: [samples.File], limits: Limits) {
  for tree in [check_folders(files, limits), check_files(files, limits)] {
    expect tree.leaves.sum(leaf => leaf.contents.bucket.footprint) <= limits.memory_bytes
  }
}

test "the limits never change the answer" (
  samples: List<Sample>,
  block: u8,
  bucket: u8,
  memory: u8,
) {
  check_load(files_of(samples), Limits {
    memory_bytes: memory,
    block_bytes: Int(block) + 1,
    bucket_bytes: bucket,
  })
}

test "a listing of many small blocks gives the right lists" {
  check_load(many_files(3, 500), Limits {
    memory_bytes: each(1000, 1 << 20),
    block_bytes: each(1, 50),
    bucket_bytes: 200,
  })
}

test "the first bad line is numbered from the start of the listing" {
  text = "1 a\n\n".repeat(100) + "oops\n1 b\noops\n"
  expect load_text(text, Limits {
    memory_bytes: 1 << 20,
    block_bytes: each(1, 4, 7, 1000),
  }) fails BadListing { side: none, mistake: :bad_line(201, _) }
}

test "sizes in different blocks can add up to the largest Int, and no more" {
  limits = Limits { memory_bytes: 1 << 20, block_bytes: 4 }
  purpose = each(Purpose.files, :folders, :report(Selection { share: 1, top: 5 }))
  text = "9223372036854775806 a/x\n1 a/y\n"
  expect load_text(text, limits, purpose).total.bytes == Int.max_value()
  expect load_text(text + "1 a/z\n", limits, purpose) fails BadListing {
    side: none,
    mistake: :total_too_large,
  }
}

test "folders outgrow their entries while buckets split and spill" {
  files = many_files(4, 300).map(file => samples.File { ..file, size: file.size << 27 })
  check_load(files, Limits {
    memory_bytes: each(2000, 1 << 30),
    block_bytes: 200,
    bucket_bytes: 400,
  })
}

test "a listing of NULs is refused as one line, wherever its block ends" {
  limits = Limits { memory_bytes: 1 << 20, block_bytes: each(1..12) }
  text = "1 a\n" + "22 b\u{0}".repeat(200)
  expect load_text(text, limits) fails BadListing {
    side: none,
    mistake: :bad_line(2, :unended_nuls),
  }

  expect load_text(text + "\n", limits) fails BadListing {
    side: none,
    mistake: :bad_line(2, :nul_in_path),
  }
}

type Verdict = loaded(files: Int) | bad(line: Int) | cut_off(line: Int, has_advice: Bool)

// Loads the listing from a file or a pipe, for any purpose and with any memory.
fn verdict_on(text: [u8], line_end: u8, block_bytes: Size) -> Verdict {
  io.save("listing", text)
  purpose = sim.one_of([Purpose.files, :folders, :report(Selection { share: 1, top: 5 })])
  limits = Limits { memory_bytes: sim.one_of([0, 1 << 20]), block_bytes }
  with Stdin = FakeStdin.new(text) {
    input = Input.open(if Sim.below(2) == 0 { none } else { "listing" }, line_end)
    loaded = load(input, purpose, limits) catch BadListing {
      side: none,
      mistake: :bad_line(number, problem),
    } {
      message = "{problem.message}"
      if not message.contains("no ending") { return :bad(number) }
      return :cut_off(number, message.contains("--null"))
    }

    :loaded(loaded.total.files)
  }
}

test "wherever a good listing is cut, it's loaded only if that's at the end of a line" (
  seed: u8,
  null: Bool,
  block: u8,
) {
  line_end = if null { "\u{0}" } else { "\n" }
  whole = listing_of(many_files(seed, 3)).replace("\n", line_end)
  for size in 0..=whole.size {
    text = whole.bytes[..size]
    lines = text.count(byte => byte == line_end[0])
    is_whole = text.is_empty() or text.ends_with(line_end)
    expect verdict_on(text, line_end[0], block % 64 + 1)
      == if is_whole { :loaded(lines) } else { :cut_off(lines + 1, false) }
  }
}

type Scrap = file | junk | long_junk | newline | nul

// The long one takes a line well past the block that it starts in.
fn Scrap.text(self) -> Text {
  match self {
    :file => "1 a"
    :junk => "x"
    :long_junk => "x".repeat(600)
    :newline => "\n"
    :nul => "\u{0}"
  }
}

// The plain version, for a listing that's made of scraps.
fn plain_verdict(text: [u8], line_end: u8) -> Verdict {
  var files = 0
  for index, ended in text.split_inclusive(line_end) {
    line = ended.strip_suffix([line_end])
      else return :cut_off(index + 1, ended.has(0) or ended.has('\n'))

    if line.is_empty() { continue }
    if not line.starts_with("1 a") or line.has(0) { return :bad(index + 1) }
    files += 1
  }

  :loaded(files)
}

test "a line is called cut off just if it has no ending, and no earlier line is bad" (
  scraps: List<Scrap>,
  null: Bool,
  block: u8,
) {
  line_end: u8 = if null { 0 } else { '\n' }
  text = scraps.map(scrap => scrap.text()).join("")
  expect verdict_on(text, line_end, Int(block) + 1) == plain_verdict(text, line_end)
}

test "a long listing gives the right lists, whether it's shuffled, sorted or backward" {
  shuffled = many_files(2, 600)
  files = each(shuffled, in_path_order(shuffled), in_path_order(shuffled).reversed())
  check_load(files, Limits {
    memory_bytes: each(2000, 1 << 30),
    block_bytes: each(20, 600),
    bucket_bytes: each(20, 400),
  })
}

test "cores that fill, split and spill at the same time lose nothing" {
  limits = Limits { memory_bytes: 2000, block_bytes: 60, bucket_bytes: 50 }
  simulate(only: [], () => _ = check_folders(many_files(9, 30), limits))
}

test "cores that fill, split and spill at the same time keep a list of files in order" {
  limits = Limits { memory_bytes: 2000, block_bytes: 60, bucket_bytes: 50 }
  simulate(only: [], () => _ = check_files(many_files(9, 20), limits))
}

test "no bucket is left larger than its limit, even by copies of one path" {
  files = each(many_files(2, 600), List.filled_by(200, size => samples.File { path: "a/b", size }))
  limits = Limits { memory_bytes: 1 << 30, block_bytes: 100, bucket_bytes: 200 }
  for tree in [check_folders(files, limits), check_files(files, limits)] {
    expect tree.leaves.all(leaf => leaf.contents.size() <= 200)
  }
}

test "a shared beginning isn't stored in the buckets" {
  files =
    List.filled_by(10, size => samples.File { path: "srv/customers/a-long-name/{size}/x", size })
  tree = check_folders(files, Limits { memory_bytes: 1 << 30, bucket_bytes: 100 })
  expect tree.leaves.sum(leaf => leaf.contents.size())
    == 10 * Layout.tallied().entry_bytes(2, Tally {})
}

fn load_texts(earlier: Str, later: Str, limits: Limits) -> Pair {
  io.save("earlier", earlier)
  io.save("later", later)
  load_pair(Input.open("earlier", '\n'), Input.open("later", '\n'), limits)
}

test "two listings share the memory, and no path of theirs is in two buckets" {
  limits = Limits {
    memory_bytes: each(0, 2000, 1 << 30),
    block_bytes: 100,
    bucket_bytes: each(1, 200),
  }

  files = many_files(5, 150)
  pair = load_texts(listing_of(files), listing_of(files.reversed()), limits)
  expect pair.tree.leaves.sum(leaf => leaf.contents.bucket.footprint) <= limits.memory_bytes

  paths = pair.tree.fold_sorted(
    0,
    (_, run) => {
      var seen = Set<List<u8>>()
      run.for_each((key, _, _) => _ = seen.add(sides.without_label(key)))
      seen.size
    },
    (edit sum, take count) => sum += count,
  )
  expect paths == Set.of(files.map(file => file.path)).size
}

test "each of two listings has its own line numbers, and its own limit" {
  limits = Limits { memory_bytes: 1 << 20, block_bytes: each(4, 100) }
  full = "9223372036854775806 a/x\n1 a/x\n"
  pair = load_texts(full, full, limits)
  expect pair.earlier == pair.later == Tally { bytes: Int.max_value(), files: 2 }
  expect load_texts(full + "1 a/x\n", "oops\n", limits) fails BadListing {
    side: some(:earlier),
    mistake: :total_too_large,
  }

  expect load_texts(full, full + "1 a/x\n", limits) fails BadListing {
    side: some(:later),
    mistake: :total_too_large,
  }

  expect load_texts(full + "1 a", "oops\n", limits) fails BadListing {
    side: some(:earlier),
    mistake: :bad_line(3, _),
  }

  expect load_texts(full, "\noops\n", limits) fails BadListing {
    side: some(:later),
    mistake: :bad_line(2, _),
  }
}
