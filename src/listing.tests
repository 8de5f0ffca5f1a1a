import sim
import ./spans { margin }

data Parsed { files: List<(List<u8>, Amount)> = [], summary: Summary = Summary {} }

fn block_of(lines: [u8]) -> Block {
  var block = Block {}
  block.make_room(margin + lines.size)
  block.text[margin..margin + lines.size].copy_from(lines)
  block.select(margin, margin + lines.size)
  block
}

fn parse_text(lines: [u8], line_end: u8) -> Parsed {
  var block = block_of(lines), parser = Parser.new()
  summary = parser.parse(edit block, line_end)
  files = parser.files().map(file => {
    path = block.text[file.start..file.end]
    expect file.name - file.start == (path.find_last('/') else -1) + 1
    (copy path, file.size)
  })

  Parsed { files, summary }
}

// The plain version, a line at a time.
fn plain_parse(lines: [u8], line_end: u8) -> Parsed {
  var parsed = Parsed {}
  for index, ended in lines.split_inclusive(line_end) {
    number = index + 1
    parsed.summary.lines = number
    line = ended.strip_suffix([line_end]) else {
      if not ended.has(if line_end == 0 { '\n' } else { 0 }) {
        fail Mistake.bad_line(number, :no_ending)
      }

      fail Mistake.bad_line(number, if line_end == 0 { :unended_newlines } else { :unended_nuls })
    }

    if line.is_empty() { continue }

    size_end = line.find_where(byte => not byte.is_digit()) else line.size
    if size_end == 0 or line.get(size_end) is not some('\t' | ' ') {
      fail Mistake.bad_line(number, :no_size)
    }

    size = line[..size_end].parse_digits(10) else fail Mistake.bad_line(number, :huge_size)
    path = line[size_end + 1..]
    if path.is_empty() { fail Mistake.bad_line(number, :no_path) }
    if path.has(0) { fail Mistake.bad_line(number, :nul_in_path) }
    parsed.summary.add(Summary { total: Tally { bytes: size, files: 1 } })
    parsed.files.push((keys.tidy(path), size))
  }

  parsed
}

type Outcome = parsed(Parsed) | bad(Mistake)

fn outcome_of(parse: fn() -> Parsed fails Mistake) -> Outcome {
  :parsed(parse() catch mistake { return :bad(mistake) })
}

fn check_against_plain(lines: [u8], line_end: u8) {
  expect outcome_of(() => parse_text(lines, line_end))
    == outcome_of(() => plain_parse(lines, line_end))
}

test "generated listings parse as they do a line at a time" (count: u8, null: Bool, damage: u8?) {
  line_end: u8 = if null { 0 } else { '\n' }
  pieces = ["a/", ".b", "c.", " ", "é", "x".repeat(40)[..], "./", "/"][..sim.one_of([6, 8])]
  var lines = List<u8>()
  for _ in 0..count % 24 {
    for _ in 0..=Sim.below(11) { lines.extend_number(Sim.below(10), 10) }
    lines.extend(sim.one_of(["\t", " ", "\t./", " /"]))
    for _ in 0..=Sim.below(8) { lines.extend(sim.one_of(pieces)) }
    lines.grow_by(sim.one_of([1, 1, 2]), line_end)
  }

  if damage is some(byte) and not lines.is_empty() { lines[Sim.below(lines.size)] = byte }
  check_against_plain(lines, line_end)
}

test "any byte may follow any number of digits" {
  for count in 0..=9 {
    for byte in 0..256 {
      check_against_plain(concat(["918273645"[..count], [u8(byte)], " a\n"]), '\n')
    }
  }
}

test "an oddity is found wherever it lies in a row" {
  oddity = each("//", "/./", "\u{0}", "/")
  for before in 0..140 {
    check_against_plain("1 {"a".repeat(before)}{oddity}{"b".repeat(before)}\n", '\n')
  }
}

fn files_in(lines: [u8], line_end: u8 = '\n') -> Text {
  parse_text(lines, line_end).files.map(((path, size)) => "{path.utf8_lossy()}={size}").join(",")
}

test "lines give paths and sizes" {
  expect files_in("") == ""
  expect files_in("5\ta/b\n\n007 c d\n") == "a/b=5,c d=7"
  expect files_in("1\t\ta \r\n") == "\ta \r=1"
  expect files_in("1 a\nb\u{0}2 c\u{0}", 0) == "a\nb=1,c=2"
}

test "a path is tidied in the same way, whatever else is in its block" {
  var path = ""
  for _ in 0..each(1..6) { path.add(each("/", ".", "a")) }
  tidied = keys.tidy(path).utf8_lossy()
  expect files_in("1 {path}\n") == "{tidied}=1"
  expect files_in("1 {path}\n2 b//c\n") == "{tidied}=1,b/c=2"
}

test "a bad line is refused, with its number" {
  expect files_in("1 a\n\nb\n") fails Mistake.bad_line(3, :no_size)
  expect files_in(each("-1 a", "1.5 a", " 1 a", "1") + "\n") fails Mistake.bad_line(_, :no_size)
  expect files_in("1\t\n") fails Mistake.bad_line(_, :no_path)
  expect files_in("1 a\n1 a\u{0}b\n") fails Mistake.bad_line(2, :nul_in_path)
}

test "sizes can add up to the largest Int, and no more" {
  expect files_in("9223372036854775806 a\n1 b\n") succeeds
  expect files_in("9223372036854775807 a\n1 b\n") fails Mistake.total_too_large
  expect files_in("9223372036854775808 a\n") fails Mistake.bad_line(_, :huge_size)
}

test "the summary counts empty lines, but not as files" {
  expect parse_text("5 a\n\n0 b\n2 c\n", '\n').summary
    == Summary { lines: 4, total: Tally { bytes: 7, files: 3 } }
}
