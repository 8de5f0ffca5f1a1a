// Draws a Report as a tree, with columns of numbers beside it.
import printf
import ./keys
import ./report { Report }
import ./shortlist { Entry, Shortlist }
import ./tally { Amount, Tally }

// Customers choose the names, so anything that could act on a terminal is written as \xNN.
fn printable(name: [u8]) -> Text {
  var text = "", at = 0
  while at < name.size {
    if name.decode_char(at) is some((char, size))
        and char != '\\'
        and not char.is_unsafe_to_print() {
      text.push_char(char)
      at += size
    } else {
      text.add("\\x{name[at].hex(2)}")
      at += 1
    }
  }

  text
}

fn percentage(bytes: Amount, total: Amount) -> Text {
  if total == 0 { return "-" }
  tenths = bytes.mul_div(1000, total, :half_up) else panic("no entry is larger than the total")
  "{tenths / 10}.{tenths % 10}%"
}

data Columns { total_bytes: Amount, bytes_width: Size, files_width: Size }

fn Columns.new(total: Tally) -> Columns {
  Columns {
    total_bytes: total.bytes,
    bytes_width: max("bytes".size, total.bytes.with_commas().size),
    files_width: max("files".size, total.files.with_commas().size),
  }
}

fn Columns.row(self, size: Str, share: Str, bytes: Str, files: Str, name: Str) -> Text {
  exact = "{bytes.pad_start(@bytes_width)}  {files.pad_start(@files_width)}"
  "{size.pad_start(10)}  {share.pad_start(6)}  {exact}  {name}\n"
}

fn Columns.line(self, tally: Tally, name: Str) -> Text {
  size = printf.format_size(tally.bytes, :binary)
  share = percentage(tally.bytes, @total_bytes)
  @row(size, share, tally.bytes.with_commas(), tally.files.with_commas(), name)
}

// An opened folder that holds nothing but one subfolder shares its line, as in srv/www/. Returns
// the joined name, and the contents of its last folder.
fn join_lone_folders(
  report: Report<Tally>,
  list: Shortlist<Tally>,
  entry: Entry<Tally>,
) -> (Text, Size?) {
  var key = copy list.name_of(entry), contents = entry.contents
  while contents is some(position) {
    inner = report.opened[position]
    [only] = inner.entries else break
    if only.contents is none or inner.remainder.entries > 0 { break }
    key.extend(inner.name_of(only))
    contents = only.contents
  }

  // A path that ends with a slash has no name of its own.
  (if key.is_empty() { "." } else { printable(keys.decode(key)) }, contents)
}

// A folder that's partly drawn.
data Cursor { opened: Size, next: Size = 0, margin_size: Size }

// This keeps its own stack, since folders may nest deeper than calls can.
pub fn draw<E>(report: Report<Tally>, write: fn(Str) fails E) {
  columns = Columns.new(report.total)
  write(columns.row("size", "share", "bytes", "files", "name"))
  write(columns.line(report.total, "total"))

  var stack: List<Cursor> = [Cursor { opened: report.opened.size - 1, margin_size: 0 }], margin = ""
  while stack.pop() is some(cursor) {
    list = report.opened[cursor.opened]
    margin.truncate(cursor.margin_size)
    if list.entries.get(cursor.next) is some(entry) {
      is_last = cursor.next + 1 == list.entries.size and list.remainder.entries == 0
      (name, contents) = join_lone_folders(report, list, entry)
      write(columns.line(entry.tally, "{margin}{if is_last { "└─" } else { "├─" }} {name}"))
      stack.push(Cursor { ..cursor, next: cursor.next + 1 })
      if contents is some(opened) {
        margin.add(if is_last { "   " } else { "│  " })
        stack.push(Cursor { opened, margin_size: margin.size })
      }
    } else if list.remainder.entries > 0 {
      // The dots take the place of the branch, so no file's name can pass for a remainder.
      write(
        columns.line(list.remainder.tally, "{margin}└… {list.remainder.entries.with_commas()} more")
      )
    }
  }
}
