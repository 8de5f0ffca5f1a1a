// Another program changes a listing during the run. Whatever it does, and whenever, the answer has
// to be for one whole version, or the run has to be refused. The tests that run the whole command
// need another kind of fake disk, so they're in end_to_end/stability.tests.
import file_details
import io
import sim
import system { FakeDisk, FakeStdin }
import tasks
import ./block { Block }
import ./cutting { blocks_of, redirect }
import ./filling { Limits }
import ./loading { BadListing, Purpose, load, load_pair }
import ./report
import ./samples { File, Sample, files_of, listing_of, many_files }
import ./share { Selection }
import ./spill { Spill, SpillFile }
import ./tally { Tally }

with Fs, Disk, FileInfo, FileControl = FakeDisk.new(), SpillFile = Spill.new(".")

const roomy = Limits { memory_bytes: 1 << 20 }

// Returns the listing as this program has opened it, and as the other one has.
fn save_and_open(text: [u8], path: Path = "listing") -> (Input, io.File) {
  io.save(path, text)
  (Input.open(path, '\n'), io.open_to_write(path))
}

// Any other failure is passed on.
fn finds_change<T, E>(run: fn() -> T fails io.Error | E) -> Bool {
  _ = run() catch io.Error { reason: :changed, .. } { return true }
  false
}

// The listing keeps its modification time.
fn rewrite_in_disguise(writer: io.File, text: Str) {
  modified = writer.stat().modified
  Fs.time += 1_000_000_000
  writer.write_at(0, text)
  file_details.set_metadata(writer, modified: modified)
}

fn read_block(input: Input, from: Size, to: Size) -> Checksums {
  var block = Block {}
  checksums.read_block(input, :span(from, to), edit block) else panic("a span has checksums")
}

// --- Opening a listing, and reading its blocks

test "a file that's now shorter than its heading has changed" with Stdin = FakeStdin.new("") {
  io.save("listing", each("", "size path"))
  redirect(10)
  expect finds_change(() => Input.open(none, '\n'))
}

test "spans stop at a file's first size, and fail if it has shrunk" {
  (input, writer) = save_and_open("1 a\n2 b\n")
  writer.add("3 c\n")
  expect blocks_of(input, 100) == ["1 a\n2 b\n"]

  writer.resize(4)
  expect finds_change(() => blocks_of(input, 100))
}

test "a change to any byte is noticed when its window is read again" {
  text = "1 a\n\n22 {"b".repeat(120)}\n3 c/d\n4 e"
  (input, writer) = save_and_open(text)
  block = read_block(input, 0, text.size)
  for at, byte in text.bytes {
    writer.write_at(at, [byte ^ 1])
    expect finds_change(() => checksums.reread_windows(input, block))
    writer.write_at(at, [byte])
  }
}

// --- The check itself

// The check asks for the file's metadata once at first, and once after each reading.
fn rereads_to_check(input: Input, blocks: [Checksums]) -> Int {
  calls_so_far = FileInfo.stat_of.calls.size
  check_unchanged(input, blocks)
  FileInfo.stat_of.calls.size - calls_so_far - 1
}

test "a file has changed if it grows or shrinks, even by whole lines" {
  (input, writer) = save_and_open("1 a\n2 b\n")
  expect rereads_to_check(input, []) == 0
  writer.add("3 c\n")
  expect finds_change(() => check_unchanged(input, []))

  writer.resize(each(0, 2, 4))
  expect finds_change(() => check_unchanged(input, []))
}

test "a file that was opened partway through a line has changed if it grows at all" {
  (input, writer) = save_and_open("1 a")
  expect rereads_to_check(input, []) == 0
  writer.add(each("\n", "\n2 b\n", "/"))
  expect finds_change(() => check_unchanged(input, []))
}

test "a file that can't be opened again is read as a stream, and even a chmod is a change"
    with Stdin = FakeStdin.new("1 a\n") {
  io.save("listing", "size path\n1 a\n")
  is_denied = each(false, true)
  redirect(if is_denied { 10 } else { none })
  if is_denied { file_details.chmod("listing", 0o200) }
  input = Input.open(none, '\n')
  expect blocks_of(input, 100) == ["1 a\n"]
  expect check_unchanged(input, []) succeeds

  Fs.time += 1
  match each(0, 1, 2) {
    0 => io.open_to_write("listing").resize(10)
    1 => io.open_to_write("listing").write_at(14, "2 b\n")
    else => file_details.chmod("listing", 0o600)
  }

  expect finds_change(() => check_unchanged(input, []))
}

type Change = overwrite(at: u8, byte: u8) | resize(u8) | add_line | chmod | remove

fn apply(change: Change, writer: io.File) {
  match change {
    :overwrite(at, byte) => writer.write_at(at % 16, [byte])
    :resize(size) => writer.resize(size % 16)
    :add_line => writer.add("4 d\n")
    :chmod => file_details.set_metadata(writer, mode: 0o600)
    :remove => io.remove("listing")
  }
}

test "whatever its time says, a listing passes just if it's still the lines that were read" (
  changes: List<Change>,
) {
  text = "1 a\n2 b\n3 c\n"
  (input, writer) = save_and_open(text)
  modified = writer.stat().modified
  blocks = [read_block(input, 0, 6), read_block(input, 6, text.size)]

  _ = tasks.sleep(1s)
  for change in changes { apply(change, writer) }
  file_details.set_metadata(writer, modified: modified)
  expect finds_change(() => check_unchanged(input, blocks)) == (writer.read_all() != text.bytes)
}

test "a mixture of two versions doesn't pass by being read the same way twice" {
  (first, second) = ("1 a\n1 b\n", "2 a\n2 b\n")
  (input, writer) = save_and_open(first)
  top = read_block(input, 0, 4)
  rewrite_in_disguise(writer, second)
  blocks = [top, read_block(input, 4, 8)]
  rewrite_in_disguise(writer, first)

  expect finds_change(
    () => simulate(
      only: [],
      () => tasks.all(
        () => check_unchanged(input, blocks),
        () => rewrite_in_disguise(writer, second),
      ),
    )
  )
}

// Has a chmod come before each of the next `count` requests for the listing's metadata.
fn chmod_during_check(count: Size) {
  answers = List.filled_by(count, _ => {
    Fs.time += 1
    file_details.chmod("listing", 0o600)
    file_details.metadata_of(io.open("listing"))
  })

  for metadata in answers { FileInfo.stat_of.answer_next(:ok(metadata)) }
}

test "a file is read again each time that its ctime moves, but chmods that never stop do no harm" {
  (input, _) = save_and_open("1 a\n")
  blocks = [read_block(input, 0, 4)]
  chmods = each(0..=max_rereads + 1)
  chmod_during_check(chmods)
  expect rereads_to_check(input, blocks) == min(chmods, 8)
}

// --- Loading

// The change comes after the listing is opened, and before it's read.
fn loading_finds_change(text: [u8], limits: Limits, change: fn(io.File) fails io.Error) -> Bool {
  (input, writer) = save_and_open(text)
  change(writer)
  finds_change(() => load(input, :folders, limits))
}

test "a listing that's edited further on than it has been read is refused" {
  (text, limits) = ("1 a/x\n1 a/x\n1 a/x\n9 b/y\n", Limits { ..roomy, block_bytes: 6 })
  expect loading_finds_change(text, limits, writer => writer.write_at(18, "5 c/z\n9 b/y\n"))
}

test "a line that was half written when the listing was opened isn't called bad" {
  expect loading_finds_change("1 a/x\n12", roomy, writer => writer.add("3 a/y\n"))
}

test "a listing that was empty when it was opened has changed if it's written to" {
  expect loading_finds_change("", roomy, writer => writer.add(each("1 a/x\n", "1 a/x\n2 a")))
}

test "a good listing that's finished after it was opened is refused as changed" (
  drawn: List<Sample>,
  block: u8,
) {
  limits = Limits { ..roomy, block_bytes: Int(block) + 4 }
  finished = listing_of(files_of(drawn) + [File { path: "last", size: 1 }])

  // When it's opened, it's any part of this listing or of a longer one.
  earlier = "22 other/path\n".repeat(Sim.below(3)) + finished
  expect loading_finds_change(earlier.bytes[..Sim.below(earlier.size + 1)], limits, writer => {
    _ = tasks.sleep(1s)
    writer.write_at(0, finished)
    writer.resize(finished.size)
  })
}

test "a bad listing is called bad until it's added to, and then it has changed" {
  limits = Limits { ..roomy, block_bytes: each(4, 100) }
  (bad, bad_writer) = save_and_open("1 a\noops\n", "bad")
  (huge, huge_writer) = save_and_open("1 a\n{Int.max_value()} b\n", "huge")
  expect load(bad, :folders, limits) fails BadListing { side: none, mistake: :bad_line(2, _) }
  expect load(huge, :folders, limits) fails BadListing { side: none, mistake: :total_too_large }

  bad_writer.add("1 c\n")
  huge_writer.add("1 c\n")
  expect finds_change(() => load(bad, :folders, limits))
  expect finds_change(() => load(huge, :folders, limits))
}

test "a listing that another task rewrites is loaded as the old one, or refused" {
  (purpose, limits) = (each(Purpose.files, :folders), Limits { ..roomy, block_bytes: 6 })
  (input, writer) = save_and_open("1 a/x\n".repeat(4))
  (bytes, _) = simulate(
    only: [],
    () => tasks.all(
      () => some(load(input, purpose, limits).total.bytes) catch io.Error { reason: :changed, .. } {
        none
      },
      () => writer.write_at(0, "2 b/y\n".repeat(5)),
    ),
  )

  expect bytes is none | some(4)
}

test "neither of two listings may be added to or rewritten" {
  (earlier, _) = save_and_open("1 a\n", "earlier")
  (later, _) = save_and_open("1 a\n", "later")
  writer = io.open_to_write("./{each("earlier", "later")}")
  pair = load_pair(earlier, later, roomy)
  expect pair.earlier == pair.later == Tally { bytes: 1, files: 1 }

  writer.add("2 b\n")
  expect finds_change(() => load_pair(earlier, later, roomy))

  writer.write_at(0, "333 c\n")
  expect finds_change(() => load_pair(earlier, later, roomy))
}

// --- The report, which reads its files' names from the listing again

// The change comes after the listing is loaded, and before the report is built.
fn report_finds_change(
  text: [u8],
  selection: Selection,
  limits: Limits,
  change: fn(io.File) fails io.Error,
) -> Bool {
  (input, writer) = save_and_open(text)
  loaded = load(input, :report(selection), limits)
  change(writer)
  finds_change(() => report.build(loaded, input, selection))
}

test "there's no report of a listing that's rewritten before its names are read" {
  selection = Selection { share: 1, top: 5 }
  expect report_finds_change("1 a/x\n2 a/y\n", selection, roomy, writer => {
    _ = tasks.sleep(1s)
    writer.write_at(0, each("1 a/z", "9", "?"))
  })
}

test "there's no report of a listing that's rewritten and ends up longer" {
  selection = Selection { share: 50, top: 2 }
  limits = Limits { memory_bytes: each(0, 1 << 30) }
  expect report_finds_change("900 top/old.iso\n1 top/z\n", selection, limits, writer => {
    writer.write_at(0, each("100 top/new.iso", "900 tip/old.iso", "900 top/new.iso"))
    writer.add("1 later\n")
  })
}

test "there's no report after a rewrite that keeps the size and the time, though no name is read" {
  selection = Selection { share: 100, top: 0 }
  expect report_finds_change("1 a/x\n1 a/y\n", selection, roomy, writer => {
    rewrite_in_disguise(writer, "2 b/x\n2 b/y\n")
  })
}

test "there's no report of a listing that gains a line before its names are read" {
  (text, selection) = (listing_of(many_files(5, 40)), Selection { share: 1, top: 2 })
  limits = Limits { memory_bytes: 0, block_bytes: 100 }
  expect report_finds_change(text, selection, limits, writer => writer.add("99999 late\n"))
}

// --- Generated edits, to a listing in any role

// A version is its files' sizes. All lines are as long, so an old line's end is often a new one's.
type Digit = u8 where it <= 9
type Version = List<Digit> where it.size <= 4

fn text_of(version: [Digit]) -> Text { version.map(size => "{size} a/x\n").join("") }

type Edit = write(Version, puts_time_back: Bool) | add(Digit) | chmod | rename | remove
type Edits = List<Edit> where it.size <= 3

// `versions` has each text that the listing has had.
type Writer { file: io.File, first_time: system.FileTime, versions: List<List<u8>> }

fn Writer.apply(edit self, step: Edit) {
  Fs.time += 1_000_000_000
  match step {
    :write(version, puts_time_back) => {
      text = text_of(version)
      @file.resize(min(text.size, @file.size()))
      @file.write_at(0, text)
      if puts_time_back { file_details.set_metadata(@file, modified: @first_time) }
    }
    :add(size) => @file.add(text_of([size]))
    :chmod => file_details.set_metadata(@file, mode: 0o600)
    :rename => if io.exists("listing") { io.rename("listing", "moved") }
    :remove => io.remove("listing")
  }

  @versions.push(@file.read_all())
}

type Role = list | report | earlier | later

// The bytes and the files that the run found in the listing, or none if it was refused.
fn answer(input: Input, role: Role) -> (Int, Int)? {
  limits = Limits { memory_bytes: 1 << 20, block_bytes: 6 }
  (selection, other) = (Selection { share: 1, top: 1 }, Input.open("other", '\n'))
  total = match role {
    :list => loading.load(input, :files, limits).total
    :report => report.build(loading.load(input, :report(selection), limits), input, selection).total
    :earlier => loading.load_pair(input, other, limits).earlier
    :later => loading.load_pair(other, input, limits).later
  } catch io.Error { reason: :changed, .. } {
    return none
  }

  (total.bytes, total.files)
}

fn plain_answer(text: [u8]) -> (Int, Int) {
  lines = text.split('\n').filter(line => not line.is_empty())
  (lines.sum(line => Int(line[0] - '0')), lines.size)
}

fn open_version(version: Version) -> (Input, Writer) {
  io.save("other", "1 b\n")
  (input, file) = save_and_open(text_of(version))
  (input, Writer { first_time: file.stat().modified, versions: [file.read_all()], file })
}

fn check_answer(found: (Int, Int)?, edits: [Edit], versions: [List<u8>]) {
  if edits.all(step => step is :chmod | :rename | :remove) { expect found is not none }
  if found is some(given) {
    // A later version has to pass for the first, by its size and its time.
    may_pass = edits.any(step => step is :write(_, true))
    allowed = if may_pass { versions } else { versions[..1] }
    expect allowed.any(text => text.size == versions[0].size and plain_answer(text) == given)
  }
}

test "a listing that's edited before it's read gives a whole version's answer, or none" (
  first: Version,
  edits: Edits,
  role: Role,
) {
  var (input, writer) = open_version(first)
  for step in edits { writer.apply(step) }
  found = answer(input, role)
  check_answer(found, edits, writer.versions)
  if writer.file.size() != text_of(first).size { expect found is none }
}

test "a listing that's edited while it's read gives a whole version's answer, or none" (
  first: Version,
  edits: Edits,
  role: Role,
) {
  var (input, writer) = open_version(first)
  (_, found) = simulate(
    only: [],
    () => tasks.all(() => for step in edits { writer.apply(step) }, () => answer(input, role)),
  )
  check_answer(found, edits, writer.versions)
}
