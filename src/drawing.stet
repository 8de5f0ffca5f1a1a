// Draws a Report as a tree, with columns of numbers beside it.
import printf
import ./changes { Change }
import ./keys
import ./report { Report }
import ./shortlist { Entry, Shortlist }
import ./tally { Ranked, Tally }

// Customers choose the names, so anything that could act on a terminal is written as \xNN.
fn printable(name: [u8]) -> Text {
  var text = "", at = 0
  while at < name.size {
    if name.decode_char(at) is some((char, size))
        and char != '\\'
        and not char.is_unsafe_to_print() {
      text.push_char(char)
      at += size
    } else {
      text.add("\\x{name[at].hex(2)}")
      at += 1
    }
  }

  text
}

fn percentage(weight: u64, total: u64) -> Text {
  if total == 0 { return "-" }
  tenths =
    i128(weight).mul_div(1000, total, :half_up) else panic("no entry is larger than the total")
  "{tenths / 10}.{tenths % 10}%"
}

// The widths of the columns of numbers, which are aligned on the right. The name comes after them.
data Columns { widths: List<Int> }

fn Columns.new(headings: [Text]) -> Columns {
  Columns { widths: headings.map(heading => heading.size) }
}

fn Columns.widen_for(edit self, cells: [Text]) {
  for column, cell in cells { @widths[column] = max(@widths[column], cell.size) }
}

const gap = "  "

// A report may have millions of rows, so each takes just one allocation.
fn Columns.row(self, cells: [Text], name: Str) -> Text {
  var line = ""
  line.reserve(@widths.sum(width => width + gap.size) + name.size + 1)
  for column, cell in cells {
    for _ in cell.size..@widths[column] { line.push(' ') }
    line.add(cell)
    line.add(gap)
  }

  line.add(name)
  line.push('\n')
  line
}

// An opened folder that holds nothing but one subfolder shares its line, as in srv/www/. Returns
// the joined name, and the contents of its last folder.
fn join_lone_folders<T: Ranked>(
  report: Report<T>,
  list: Shortlist<T>,
  entry: Entry<T>,
) -> (Text, Size?) {
  var key = copy list.name_of(entry), contents = entry.contents
  while contents is some(position) {
    inner = report.opened[position]
    [only] = inner.entries else break
    if only.contents is none or inner.remainder.entries > 0 { break }
    key.extend(inner.name_of(only))
    contents = only.contents
  }

  // A path that ends with a slash has no name of its own.
  (if key.is_empty() { "." } else { printable(keys.decode(key)) }, contents)
}

// A folder that's partly drawn.
data Cursor { opened: Size, next: Size = 0, margin_size: Size }

// Passes on each line's numbers, and its name with the branches before it. This keeps its own
// stack, since folders may nest deeper than calls can.
fn for_each_line<T: Ranked, E>(report: Report<T>, visit: fn(T, Str) fails E) {
  visit(report.total, "total")

  var stack: List<Cursor> = [Cursor { opened: report.opened.size - 1, margin_size: 0 }], margin = ""
  while stack.pop() is some(cursor) {
    list = report.opened[cursor.opened]
    margin.truncate(cursor.margin_size)
    if list.entries.get(cursor.next) is some(entry) {
      is_last = cursor.next + 1 == list.entries.size and list.remainder.entries == 0
      (name, contents) = join_lone_folders(report, list, entry)
      visit(entry.tally, "{margin}{if is_last { "└─" } else { "├─" }} {name}")
      stack.push(Cursor { ..cursor, next: cursor.next + 1 })
      if contents is some(opened) {
        margin.add(if is_last { "   " } else { "│  " })
        stack.push(Cursor { opened, margin_size: margin.size })
      }
    } else if list.remainder.entries > 0 {
      // The dots take the place of the branch, so no file's name can pass for a remainder.
      visit(list.remainder.tally, "{margin}└… {list.remainder.entries.with_commas()} more")
    }
  }
}

const size_headings: List<Text> = ["size", "share", "bytes", "files"]

fn size_cells(tally: Tally, total: Tally) -> [Text; 4] {
  [
    printf.format_size(tally.bytes, :binary),
    percentage(tally.weight(), total.weight()),
    tally.bytes.with_commas(),
    tally.files.with_commas(),
  ]
}

// The first two columns have room for any size and share, and the total is the widest in the rest.
pub fn draw<E>(report: Report<Tally>, write: fn(Str) fails E) {
  total = report.total
  var columns = Columns.new(size_headings)
  columns.widen_for(["1023.9 KiB", "100.0%", total.bytes.with_commas(), total.files.with_commas()])

  write(columns.row(size_headings, "name"))
  for_each_line(report, (tally, name) => write(columns.row(size_cells(tally, total), name)))
}

fn sign_of(number: Int) -> Str {
  if number > 0 { "+" } else if number < 0 { "-" } else { "" }
}

const change_headings: List<Text> = ["change", "share", "grown", "freed", "files"]

fn change_cells(change: Change, total: Change) -> [Text; 5] {
  [
    sign_of(change.bytes()) + printf.format_size(change.bytes().abs(), :binary),
    percentage(change.weight(), total.weight()),
    change.grown.with_commas(),
    change.freed.with_commas(),
    sign_of(change.files) + change.files.abs().with_commas(),
  ]
}

// Any line may have the widest cell, since gains and losses cancel in the total.
pub fn draw_changes<E>(report: Report<Change>, write: fn(Str) fails E) {
  total = report.total
  var columns = Columns.new(change_headings)
  for_each_line(report, (change, _) => columns.widen_for(change_cells(change, total)))

  write(columns.row(change_headings, "name"))
  for_each_line(report, (change, name) => write(columns.row(change_cells(change, total), name)))
}
