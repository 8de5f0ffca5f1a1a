// Two listings that are compared share one tree. It's given each file's whole path, then a NUL, and
// then a letter for its listing. So a path's entries sort next to each other, and its copies in one
// listing can share an entry.

// Keys don't renumber these letters.
pub table Side | letter: u8 | title: LogLine {
  earlier      | 'e'        | "earlier listing"
  later        | 'l'        | "later listing"
}

pub const mark_bytes = 2

pub inline fn put_marked(edit out: List<u8>, path: [u8], side: Side) {
  out.extend(path)
  out.extend([0, side.letter])
}

// Any other path has no NUL, so it's left whole.
pub fn without_mark(path: [u8]) -> [u8] { path[..path.find_or_end(0)] }

pub inline fn side_of(marked: [u8]) -> Side {
  if marked[marked.size - 1] == Side.earlier.letter { :earlier } else { :later }
}
