import io
import system { FakeDisk, FakeStdin }
import ./input { Cursor }
import ./samples { Sample, files_of, listing_of, many_files }

with Fs, Disk, FileInfo, FileControl = FakeDisk.new()

const folders: List<Text> = ["", "a/", "a/a-/", "public_html/"]

// Each file's size is its position, and every third is a candidate.
fn check_notes(paths: [Text], block_bytes: Size) {
  text = listing_of(List.filled_by(paths.size, size => samples.File { path: paths[size], size }))
  io.save("listing", text)
  hasher = Hasher.new(1)
  var wanted = Wanted.new(hasher), seen = Set<Int>()
  for number, folder in folders { wanted.add(copy folder.bytes, number) }

  with Stdin = FakeStdin.new(text) {
    input = Input.open(if each(false, true) { none } else { "listing" }, '\n')
    var cursor = Cursor.new(), block = Block {}, parser = Parser.new()
    while input.next(edit cursor, block_bytes, edit block) is some(source) {
      if source is :span(from, to) { input.read_span(from, to, edit block) }
      _ = parser.parse(edit block, '\n')
      files = parser.files()
      chosen = List.filled_by(files.size, at => u32(at)).filter(at => files[at].size % 3 == 0)
      note = write_note(hasher, source, block.text, files, chosen)
      wanted.each_in(note, input, source, (number, name, size) => {
        expect concat([folders[number], name]) == paths[size].bytes and not seen.has(size)
        seen.add(size)
      })
    }
  }

  for size, path in paths {
    if size % 3 == 0 and folders.has(path[..(path.find_last('/') else -1) + 1]) {
      expect seen.has(size)
    }
  }
}

test "notes lead back to each wanted candidate once" (samples: List<Sample>, block: u8) {
  check_notes(files_of(samples).map(file => file.path), Int(block) + 1)
}

test "blocks on each side of where windows double" {
  check_notes(many_files(8, 400).map(file => file.path), each(128, 129, 4096, 4097))
}
