// Two listings that are compared share one tree. It's given each file's whole path and then a
// label, which is a NUL and a letter for its listing. So a path's entries sort next to each other,
// and its copies in one listing can share an entry.
import ./keys

pub table Side | letter: u8 | title: LogLine {
  earlier      | 'e'        | "earlier listing"
  later        | 'l'        | "later listing"
}

// Keys don't renumber the letters.
claim every side: Side { keys.encode_byte(side.letter) == side.letter }

pub const label_bytes = 2

pub inline fn put_labeled(edit out: List<u8>, path: [u8], side: Side) {
  claim out == old out + path + [0, side.letter]

  out.extend(path)
  out.extend([0, side.letter])
}

// Any other path has no NUL, so it's left whole.
pub fn without_label(path: [u8]) -> [u8] { path[..path.find_or_end(0)] }

pub inline fn side_of(labeled: [u8]) -> Side {
  letter = labeled[labeled.size - 1]
  if letter == Side.earlier.letter { return :earlier }
  if letter == Side.later.letter {
    :later
  } else {
    panic("a labeled path ends with a side's letter")
  }
}
