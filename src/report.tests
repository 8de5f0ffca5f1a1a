import io
import sim
import system { FakeDisk, FakeStdin }
import tasks
import ./filling { Limits }
import ./pairs { Fate, Listings, Plain, listings_of, long_listings }
import ./samples { File, Sample, files_of, listing_of, many_files }
import ./share { Percent }
import ./spill { Spill, SpillFile }

with Fs, Disk, FileInfo, FileControl = FakeDisk.new()

fn outline<T: Ranked + Shown>(report: Report<T>, list: Shortlist<T>) -> Text {
  var text = ""
  for entry in list.entries {
    text.add("{keys.decode(list.name_of(entry)).utf8_lossy()}={entry.tally};")
    if entry.contents is some(at) { text.add("({outline(report, report.opened[at])})") }
  }

  text + "{list.remainder.entries} more={list.remainder.tally}"
}

// --- The report of one listing

fn tally_of(files: [File]) -> Tally {
  Tally { bytes: files.sum(file => file.size), files: files.size }
}

// A slow model of the whole report, which groups the files by their first name, and recurses.
fn model_outline(files: [File], total: Int, percent: Int, top: Int, min_size: Int = 0) -> Text {
  var groups = Map<(Text, Bool), List<File>>()
  for file in files {
    (name, below) = file.path.cut('/')
    groups.get_or_insert((name, below is not none), []).push(File { ..file, path: below else "" })
  }

  var entries = List<(Text, Bool, List<File>)>()
  for (name, is_folder), members in groups {
    for part in members.chunks(if is_folder { members.size } else { 1 }) {
      entries.push((name, is_folder, part))
    }
  }

  entries.sort_by(entry => (-entry.2.sum(file => file.size), entry.0[..], entry.1))
  var text = "", folded_entries = 0, folded = List<File>(), not_small = 0
  for (name, is_folder, members) in entries {
    bytes = members.sum(file => file.size)
    is_above = bytes * 100 > total * percent
    if bytes >= min_size { not_small += 1 }
    if (bytes >= min_size and not_small <= top) or is_above {
      text.add("{name}{if is_folder { "/" } else { "" }}={tally_of(members)};")
      if is_folder and is_above {
        text.add("({model_outline(members, total, percent, top, min_size)})")
      }
    } else {
      folded_entries += 1
      folded.extend(members)
    }
  }

  text + "{folded_entries} more={tally_of(folded)}"
}

type WholePercent = Int where 0 <= it <= 100
type Top = Int where 0 <= it <= 4

fn check_report(files: [File], percent: WholePercent, top: Size, min_size: Amount = 0) {
  limits = Limits { memory_bytes: each(0, 1 << 30), block_bytes: 300, bucket_bytes: 100 }
  reading = Reading { text: listing_of(files), is_piped: each(false, true), limits }
  check_reading(files, percent, top, reading, min_size)
}

data Reading { text: Text, line_end: u8 = '\n', is_piped: Bool, limits: Limits }

fn check_reading(
  files: [File],
  percent: WholePercent,
  top: Size,
  reading: Reading,
  min_size: Amount = 0,
) {
  Reading { text, line_end, is_piped, limits } = reading
  selection = Selection { share: Percent.units(percent * 10_000), top, min_size }
  io.save("listing", text)
  with Stdin = FakeStdin.new(text), SpillFile = Spill.new(".") {
    input = Input.open(if is_piped { none } else { "listing" }, line_end)
    report = build(loading.load(input, :report(selection), limits), input, selection)
    expect outline(report, report.opened[report.opened.size - 1])
      == model_outline(files, files.sum(file => file.size), percent, top, min_size)
  }
}

test "the report matches the model" (samples: List<Sample>, percent: WholePercent, top: Top) {
  check_report(files_of(samples), percent, top)
}

test "a longer report matches the model" {
  check_report(many_files(6, 400), each(0, 1, 10), each(0, 2))
}

test "a report with a least size matches the model" (
  samples: List<Sample>,
  percent: WholePercent,
  top: Top,
  min_size: u8,
) {
  check_report(files_of(samples), percent, top, min_size)
}

test "a longer report with a least size matches the model" {
  check_report(many_files(6, 200), 3, each(2, 9), each(1, 3000, Int.max_value()))
}

test "a report matches the model for any order, spelling, scale and limits" (
  seed: u8,
  is_piped: Bool,
  is_sorted: Bool,
) {
  // The larger scales pass the last rank, and what a narrow entry can hold.
  scale = sim.one_of([0, 22, 30])
  var files =
    many_files(seed, Sim.below(120)).map(file => File { ..file, size: file.size << scale })
  if is_sorted { files = samples.in_path_order(files) }

  line_end = sim.one_of(["\n", "\u{0}"])
  lines = files.map(file => {
    path = file.path.replace("/", sim.one_of(["/", "/", "//", "/./"]))
    "{file.size} {sim.one_of(["", "./"])}{path}{line_end}"
  })

  check_reading(files, Sim.below(20), Sim.below(10), Reading {
    text: lines.join(""),
    line_end: line_end[0],
    is_piped,
    limits: Limits {
      memory_bytes: sim.one_of([0, 5000, 1 << 30]),
      block_bytes: sim.one_of([50, 700, 1 << 14]),
      bucket_bytes: sim.one_of([30, 300, 1 << 20]),
    },
  })
}

test "a window may hold many files of one folder" {
  files = List.filled_by(2000, at => File { path: "{at / 100}/{at}", size: at * 7919 % 1000 })
  limits = Limits { memory_bytes: 1 << 30 }
  check_reading(files, 1, each(1, 8), Reading { text: listing_of(files), is_piped: false, limits })
}

test "the order of the cores doesn't change the report" {
  files = many_files(9, 20)
  limits = Limits { memory_bytes: 3000, block_bytes: 60, bucket_bytes: 50 }
  reading = Reading { text: listing_of(files), is_piped: each(false, true), limits }
  simulate(only: [], () => check_reading(files, 5, 1, reading))
}

test "a folder at exactly the share stays shut, and one byte more opens it" {
  check_report(
    [File { path: "a/x", size: 25 }, File { path: "b/x", size: 26 }, File { path: "c", size: 49 }],
    25,
    3,
  )
}

test "files that tie, or share a rank, are chosen by size and then by name" {
  files = List.filled_by(60, at => File { path: "a/{at * 37 % 60}", size: 1000 + at * 7 % 20 * 9 })
  check_report(files, 50, each(1, 8, 9))
}

test "files above the share are shown, however many are larger" {
  check_report(
    List.filled_by(40, at => File { path: "a/{at}", size: 4000 - 100 * at }),
    2,
    each(0, 1),
  )
}

fn build_with_notes(listing: Str, top: Size, copies: Size) -> Tally {
  selection = Selection { share: 50, top }
  io.save("listing", listing)
  with SpillFile = Spill.new(".") {
    input = Input.open("listing", '\n')
    var loaded = loading.load(input, :report(selection), Limits { memory_bytes: 1 << 30 })
    loaded.notes = loaded.notes.flat_map(note => List.filled(copies, note))
    build(loaded, input, selection).total
  }
}

test "there's no report if a file that needs a line wasn't found" {
  sim.allow_panics(2)
  expect build_with_notes("5 a\n5 b\n0 c\n", 0, copies: 0) == Tally { bytes: 10, files: 3 }
  expect tasks.isolated(
    () => build_with_notes("6 a\n4 b\n0 c\n", 0, copies: 0)
  ) fails tasks.StopReport { .. }

  expect tasks.isolated(
    () => build_with_notes("5 a\n5 b\n0 c\n", 1, copies: 0)
  ) fails tasks.StopReport { .. }
}

test "a file that's found twice is a bug, and isn't blamed on the listing" {
  sim.allow_panics(1)
  expect tasks.isolated(() => build_with_notes("5 a\n", 1, copies: 2)) fails tasks.StopReport { .. }
}

test "a shut folder leaves nothing behind, even if the folders between were passed over" {
  var builder = Builder<Tally> { policy: Policy { threshold: 5, top: 5 } }
  builder.add_folder(2, "c", Tally { bytes: 1, files: 1 })
  builder.add_folder(0, "a", Tally { bytes: 1, files: 1 })
  builder.add_folder(1, "e", Tally { bytes: 9, files: 1 })
  expect builder.opened[0].entries.is_empty()
}

test "folders whose paths are on each side of a byte's range" {
  files = List.filled_by(12, at => File { path: "{"x".repeat(252 + at % 6)}/{at}", size: at })
  check_report(files, 0, 1)
}

// --- Comparisons

fn change_in(entries: [Plain]) -> Change {
  Change {
    grown: entries.sum(entry => entry.grown),
    freed: entries.sum(entry => entry.freed),
    files: entries.sum(entry => entry.files.1 - entry.files.0),
  }
}

// A slow model of a comparison's report, from one opened folder down.
fn model_change_outline(all: [Plain], folder: Str, percent: Int, top: Int, min_size: Int) -> Text {
  total = change_in(all.filter(entry => not entry.is_folder))
  inside = all.filter(
    entry => entry.path.strip_prefix(folder) is some(name)
      and name.count("/") == Int(entry.is_folder)
  )

  var text = "", folded = List<Plain>(), not_small = 0
  for entry in inside.sorted_by(
    entry => (
      entry.bytes.0 - entry.bytes.1,
      entry.path[folder.size..].trim_suffix("/"),
      entry.is_folder,
    )
  ) {
    is_above = (entry.grown + entry.freed) * 100 > (total.grown + total.freed) * percent
    is_small = (entry.bytes.1 - entry.bytes.0).abs() < min_size
    if not is_small { not_small += 1 }
    if (not is_small and not_small <= top) or is_above {
      text.add("{entry.path[folder.size..]}={change_in([entry])};")
      if entry.is_folder and is_above {
        text.add("({model_change_outline(all, entry.path, percent, top, min_size)})")
      }
    } else {
      folded.push(entry)
    }
  }

  text + "{folded.size} more={change_in(folded)}"
}

fn check_comparison(
  listings: Listings,
  percent: WholePercent,
  top: Size,
  limits: Limits,
  min_size: Amount = 0,
) {
  with SpillFile = Spill.new(".") {
    report = compare(listings.load(limits), Selection { share: Percent(percent), top, min_size })
    all = listings.plain_differences()
    expect report.total == change_in(all.filter(entry => not entry.is_folder))
    expect outline(report, report.opened[report.opened.size - 1])
      == model_change_outline(all, "", percent, top, min_size)
  }
}

test "a comparison matches its model" (
  drawn: List<(Sample, Fate)>,
  percent: WholePercent,
  top: Top,
  min_size: u8,
  bucket: u8,
  spills: Bool,
) {
  limits = Limits {
    memory_bytes: if spills { 0 } else { 1 << 30 },
    block_bytes: 100,
    bucket_bytes: bucket,
  }

  check_comparison(listings_of(drawn), percent, top, limits, each(0, min_size))
}

test "a long comparison matches its model" {
  limits = Limits { memory_bytes: 1 << 30, bucket_bytes: each(300, 1 << 20) }
  check_comparison(long_listings(6, 200), each(0, 3), each(0, 2), limits, each(0, 500))
}

test "among many files that grew a little, a loss and a rotated log still get their lines" {
  var listings = Listings {
    earlier: [File { path: "a/0-gone", size: 9000 }, File { path: "a/5/old.log", size: 9000 }],
    later: [File { path: "a/5/new.log", size: 9000 }],
  }

  for number in 0..700 {
    listings.later.push(File { path: "a/{number}", size: number % 7 })
  }

  limits = Limits { memory_bytes: 1 << 30, bucket_bytes: 2000 }
  check_comparison(listings, 10, each(0, 3), limits, each(0, 10_000))
}
