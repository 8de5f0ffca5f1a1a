// Another program edits a listing during the run. Whatever it does, and whenever, the answer has to
// be for one whole version, or the run has to be refused.
import file_details
import io
import system { FakeDisk }
import tasks
import ./filling { Limits }
import ./input { Input }
import ./loading
import ./report
import ./share { Selection }
import ./spill { Spill, SpillFile }

with Fs, Disk, FileInfo, FileControl = FakeDisk.new(), SpillFile = Spill.new(".")

// A version is its files' sizes. All lines are as long, so an old line's end is often a new one's.
type Digit = u8 where it <= 9
type Version = List<Digit> where it.size <= 4

fn text_of(version: [Digit]) -> Text { version.map(size => "{size} a/x\n").join("") }

type Edit = write(Version, puts_time_back: Bool) | add(Digit) | chmod | rename | remove
type Edits = List<Edit> where it.size <= 3

// `versions` has each text that the listing has had.
type Writer { file: io.File, first_time: system.FileTime, versions: List<List<u8>> }

fn Writer.new() -> Writer {
  file = io.open_to_write("listing")
  Writer { first_time: file.stat().modified, versions: [file.read_all()], file }
}

fn Writer.apply(edit self, step: Edit) {
  Fs.time += 1_000_000_000
  match step {
    :write(version, puts_time_back) => {
      text = text_of(version)
      @file.resize(min(text.size, @file.size()))
      @file.write_at(0, text)
      if puts_time_back { file_details.set_metadata(@file, modified: @first_time) }
    }
    :add(size) => @file.add(text_of([size]))
    :chmod => file_details.set_metadata(@file, mode: 0o600)
    :rename => if io.exists("listing") { io.rename("listing", "moved") }
    :remove => io.remove("listing")
  }

  @versions.push(@file.read_all())
}

type Role = list | report | earlier | later

// The bytes and the files that the run found in the listing, or none if it was refused.
fn answer(input: Input, role: Role) -> (Int, Int)? {
  limits = Limits { memory_bytes: 1 << 20, block_bytes: 6 }
  (selection, other) = (Selection { share: 1, top: 1 }, Input.open("other", '\n'))
  total = match role {
    :list => loading.load(input, :files, limits).total
    :report => report.build(loading.load(input, :report(selection), limits), input, selection).total
    :earlier => loading.load_pair(input, other, limits).earlier
    :later => loading.load_pair(other, input, limits).later
  } catch io.Error { reason: :changed, .. } {
    return none
  }

  (total.bytes, total.files)
}

fn plain_answer(text: [u8]) -> (Int, Int) {
  lines = text.split('\n').filter(line => not line.is_empty())
  (lines.sum(line => Int(line[0] - '0')), lines.size)
}

fn open_listing(version: Version) -> Input {
  io.save("other", "1 b\n")
  io.save("listing", text_of(version))
  Input.open("listing", '\n')
}

fn check_answer(found: (Int, Int)?, edits: [Edit], versions: [List<u8>]) {
  if edits.all(step => step is :chmod | :rename | :remove) { expect found is not none }
  if found is some(given) {
    // A later version has to pass for the first, by its size and its time.
    may_pass = edits.any(step => step is :write(_, true))
    allowed = if may_pass { versions } else { versions[..1] }
    expect allowed.any(text => text.size == versions[0].size and plain_answer(text) == given)
  }
}

test "a listing that's edited before it's read gives a whole version's answer, or none" (
  first: Version,
  edits: Edits,
  role: Role,
) {
  input = open_listing(first)
  var writer = Writer.new()
  for step in edits { writer.apply(step) }
  found = answer(input, role)
  check_answer(found, edits, writer.versions)
  if writer.file.size() != text_of(first).size { expect found is none }
}

test "so does one that's edited while it's read" (first: Version, edits: Edits, role: Role) {
  input = open_listing(first)
  var writer = Writer.new()
  (_, found) = simulate(
    only: [],
    () => tasks.all(() => for step in edits { writer.apply(step) }, () => answer(input, role)),
  )
  check_answer(found, edits, writer.versions)
}
