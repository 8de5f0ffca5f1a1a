// Prints every file or every folder, for other programs to read. The lines have the listing's form.
import io
import ./keys
import ./lines { Lines }
import ./listing { File }
import ./loading { Loaded }
import ./sorting { Run }
import ./tally { Tally }
import ./totals

fn print(take out: Lines) { out.write_to(piece => io.write_stdout(piece)) }

pub fn print_folders(loaded: Loaded, line_end: u8) {
  (_, total) = totals.fold_folders(
    loaded.tree,
    (),
    Lines.new(line_end),
    (edit out, folder) => out.add(folder.tally.bytes, folder.key),
    (edit _, take out) => print(out),
  )

  loaded.check_total(total)
}

// For a list of files, the tree is given each path, then a NUL, its position and its size. So no
// two are the same, copies of one path keep the listing's order, and a bucket of them can still be
// split.
pub inline fn put_numbered(edit out: List<u8>, text: [u8], file: File, position: Size) {
  out.extend(text[file.start..file.end])
  out.push(0)

  // This is a count of digits, and then the digits, in high bytes, which keys don't renumber.
  digits = u64(position).bit_width().ceil_div(7)
  out.push(u8(0x80 + digits))
  for digit in reverse 0..digits { out.push(u8.wrap(position >> (7 * digit)) | 0x80) }
  out.extend_number(file.size, 10)
}

// One bucket's lines, what they add up to, and the numbered keys of the first and the last.
pub data FileLines { lines: Lines, total: Tally, first: List<u8>, last: List<u8> }

pub fn file_lines(prefix: [u8], run: Run, line_end: u8) -> FileLines {
  var out = Lines.new(line_end), numbered = copy prefix, total = Tally {}, first = List<u8>()
  run.for_each((key, shared, _) => {
    numbered.truncate(prefix.size + shared)
    numbered.extend(key[shared..])
    if total.files == 0 { first = numbered }

    path_end = numbered.find_or_end(0)
    digits = numbered[path_end + 2 + (numbered[path_end + 1] - 0x80)..]
    size = digits.parse_digits(10) else panic("a key ends with a size")
    total.add(Tally { bytes: size, files: 1 })

    // Only the path ./ is tidied to nothing.
    if path_end == 0 { return out.add(size, keys.encode("./")) }
    out.add(size, numbered[..path_end])
  })

  FileLines { lines: out, total, first, last: numbered }
}

data Printed { total: Tally = Tally {}, last: List<u8> = [] }

pub fn print_files(loaded: Loaded, line_end: u8) {
  printed = loaded.tree.fold_sorted(
    Printed {},
    (prefix, run) => file_lines(prefix, run, line_end),
    (edit so_far, take part) => {
      if not so_far.last.less(part.first) { panic("two buckets overlap, or are out of order") }
      so_far = Printed { total: so_far.total.plus(part.total), last: take part.last }
      print(take part.lines)
    },
  )

  loaded.check_total(printed.total)
}
