// Prints every file or every folder, for other programs to read. The lines have the listing's form,
// except that a comparison's have three numbers.
import io
import ./changes { Comparison }
import ./differences
import ./keys
import ./lines { Lines }
import ./loading { Loaded, Pair }
import ./numbering
import ./sorting { Run }
import ./tally { Tally }
import ./totals

pub type Listed = files | folders

// Only the path ./ is tidied to nothing.
const empty_path = keys.encode("./")

fn print(take out: Lines) { out.write_to(piece => io.write_stdout(piece)) }

pub fn print_folders(loaded: Loaded, line_end: u8) {
  (_, total) = totals.fold_folders(
    loaded.tree,
    (),
    Lines.new(line_end),
    (edit out, folder) => out.add(folder.tally.bytes, folder.key),
    (edit _, take out) => print(out),
  )

  loaded.check_total(total)
}

// One bucket's lines, what they add up to, and the numbered keys of the first and the last.
pub data FileLines { lines: Lines, total: Tally, first: List<u8>, last: List<u8> }

pub fn file_lines(prefix: [u8], run: Run, line_end: u8) -> FileLines {
  var out = Lines.new(line_end), numbered = copy prefix, total = Tally {}, first = List<u8>()
  run.for_each((key, shared, _) => {
    numbered.truncate(prefix.size + shared)
    numbered.extend(key[shared..])
    if total.files == 0 { first = numbered }

    (path, size) = numbering.read_numbered(numbered)
    total.add(Tally { bytes: size, files: 1 })
    if path.is_empty() { return out.add(size, empty_path) }
    out.add(size, path)
  })

  FileLines { lines: out, total, first, last: numbered }
}

data Printed { total: Tally = Tally {}, last: List<u8> = [] }

pub fn print_files(loaded: Loaded, line_end: u8) {
  printed = loaded.tree.fold_sorted(
    Printed {},
    (prefix, run) => file_lines(prefix, run, line_end),
    (edit so_far, take part) => {
      if not so_far.last.less(part.first) { panic("two buckets overlap, or are out of order") }
      so_far = Printed { total: so_far.total.plus(part.total), last: take part.last }
      print(take part.lines)
    },
  )

  loaded.check_total(printed.total)
}

// The change, and then the bytes in each listing, or a dash if it lacks the entry.
inline fn put_comparison(edit out: List<u8>, entry: Comparison) {
  change = entry.change().bytes()
  if change < 0 { out.push(keys.encode_byte('-')) }
  out.extend_number(change.abs(), 10)
  for side in [entry.earlier, entry.later] {
    out.push(keys.encode_byte('\t'))
    if side.files == 0 {
      out.push(keys.encode_byte('-'))
    } else {
      out.extend_number(side.bytes, 10)
    }
  }
}

pub fn print_differences(pair: Pair, listed: Listed, line_end: u8) {
  _ = differences.fold(
    pair,
    (),
    Lines.new(line_end),
    (edit out, entry) => {
      if entry.is_folder() != (listed is :folders) { return }
      key = if entry.key.is_empty() { empty_path[..] } else { entry.key }
      out.add_with(key, (edit numbers) => put_comparison(edit numbers, entry.tally))
    },
    (edit _, take out) => print(out),
  )
}
