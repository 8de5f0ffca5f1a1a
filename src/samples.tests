// Generated listings, and a slow model of their order that's written from SPEC.md alone.
import random

// There are few pieces, so that paths often collide. The punctuation lies on both sides of the
// slash, and the long piece takes more than one of the sort's words.
pub table Piece | text: Str {
  a             | "a"
  folder        | "a/"
  dash_folder   | "a-/"
  dot           | "a."
  space         | " "
  zero          | "0"
  accent        | "é"
  long_folder   | "public_html/"
}

pub data Sample { first: Piece, rest: List<Piece>, size: u8 }
pub data File { path: Text, size: Int }

pub fn File.folder(self) -> Text { @path[..(@path.find_last('/') else -1) + 1] }

pub fn files_of(samples: [Sample]) -> List<File> {
  samples.map(sample => File {
    path: sample.first.text + sample.rest.map(piece => piece.text).join(""),
    size: sample.size,
  })
}

// Generated lists are short, so this is for the tests that need a long one.
pub fn many_files(seed: u8, count: Size) -> List<File> {
  var rng = random.new(seed)
  List.filled_by(count, _ => {
    var path = ""
    for _ in 0..=rng.below(6) { path.add(Piece.all[rng.below(Piece.all.size)].text) }
    File { path, size: rng.below(1 << rng.below(16)) }
  })
}

pub fn listing_of(files: [File]) -> Text {
  files.map(file => "{file.size}\t{file.path}\n").join("")
}

// Compares paths name by name.
pub fn in_path_order(files: [File]) -> List<File> {
  files.sorted_by(file => file.path.split('/').map(name => copy name))
}
