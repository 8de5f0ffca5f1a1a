import io
import system { FakeDisk, FakeStdin }
import ./checksums { read_block }
import ./cutting { Cursor }
import ./samples { Sample, files_of, listing_of, many_files }
import ./tally { Tally }

with Fs, Disk, FileInfo, FileControl = FakeDisk.new()

const folders: List<Text> = ["", "a/", "a/a-/", "public_html/"]

// Each file's size is its position, and every third is a candidate.
fn check_notes(paths: [Text], block_bytes: Size, other_marks: Size = 0) {
  text = listing_of(List.filled_by(paths.size, size => samples.File { path: paths[size], size }))
  io.save("listing", text)
  hasher = Hasher.new(1)
  var wanted = Wanted.new(hasher), seen = Set<Int>()
  for mark in 0..other_marks { wanted.marks.add(u32(mark)) }
  for number, folder in folders { wanted.add(Trie.new(), copy folder.bytes, number) }

  with Stdin = FakeStdin.new(text) {
    input = Input.open(if each(false, true) { none } else { "listing" }, '\n')
    var cursor = Cursor.new(), block = Block {}, parser = Parser.new(), scratch = List<u8>()
    while cursor.next(input, block_bytes, edit block) is some(next) {
      checksums = read_block(input, next, edit block)
      _ = parser.parse(edit block, '\n')
      files = parser.files()
      routes = files.map(file => Route {
        hash: hasher.hash(block.text, file.start, file.name - file.start),
      })

      stats = files.map(file => Stats {
        tally: Tally { files: 1 },
        classes: if file.size % 3 == 0 { 0 } else { 255 },
      })

      delivered = Delivered { hasher, text: block.text, files, routes, stats }
      note = delivered.write_note(checksums, Policy { threshold: 9999, top: 1 }, edit scratch)
      wanted.each_in(note, input, checksums, (number, name, size) => {
        expect concat([folders[number], name]) == paths[size].bytes and not seen.has(size)
        seen.add(size)
      })
    }
  }

  for size, path in paths {
    if size % 3 == 0 and folders.has(path[..(path.find_last('/') else -1) + 1]) {
      expect seen.has(size)
    }
  }
}

test "notes lead back to each wanted candidate once" (samples: List<Sample>, block: u8) {
  check_notes(files_of(samples).map(file => file.path), Int(block) + 1)
}

test "candidates are found in blocks on each side of where windows double" {
  check_notes(many_files(8, 400).map(file => file.path), each(128, 129, 4096, 4097))
}

test "candidates are found among paths that share more than a copy can say" {
  check_notes(List.filled_by(20, at => "a/{"x".repeat(245 + at)}"), 9999)
}

test "sizes of every width read back" {
  size = (Int.max_value() >> each(1..=63)) + each(0, 1)
  var out = [u8(0xff); 16], at = 0
  count = put_size(edit out, size)
  expect leb128.read(out, edit at) == u64(size) and at == count
}

test "candidates are found when more folders are wanted than are worth marking" {
  check_notes(many_files(8, 100).map(file => file.path), 500, 8 * filter_size + 1)
}
