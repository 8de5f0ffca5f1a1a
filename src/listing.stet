// Parses the listing, which has a size, a tab or a space, and a path on each line. It's parsed in
// blocks of whole lines, so that each core can take one.
part proofs/listing

import masks
import ./block { Block }
import ./keys
import ./tally { Amount, Tally }

pub table Problem  | message: LogLine {
  no_size          | "expected a size in bytes, and then a tab or a space"
  huge_size        | "the size is 8 EiB or more"
  no_path          | "the path is missing"
  nul_in_path      | "the path has a NUL in it. If lines end with NULs, pass --null"
  no_ending        | "the line has no ending, so the listing may have been cut off"
  unended_nuls     | "the line has no ending, so the listing may have been cut off. If lines end with NULs, pass --null"
  unended_newlines | "the line has no ending, so the listing may have been cut off. If lines end with newlines, leave --null out"
}

// Why a listing is refused.
pub type Mistake = bad_line(number: Int, problem: Problem) | total_too_large

pub fn Mistake.message(self) -> LogLine {
  match self {
    :bad_line(number, problem) => "line {number}: {problem.message}"
    :total_too_large => "the sizes add up to 8 EiB or more"
  }
}

// The same mistake, with this many more lines before it.
pub fn Mistake.after_lines(self, lines: Int) -> Mistake {
  match self {
    :bad_line(number, problem) => :bad_line(lines + number, problem)
    :total_too_large => self
  }
}

// What a stretch of the listing held.
pub data Summary { lines: Int = 0, total: Tally = Tally {} }

// Every size passes through here, so no later sum of sizes can overflow.
pub inline fn Summary.add(edit self, other: Summary) {
  if other.total.bytes > Int.max_value() - @total.bytes { fail Mistake.total_too_large }
  @lines += other.lines
  @total.add(other.total)
}

// Positions in a block's text. The tidied path is `start..end`, and its folder is `start..name`.
pub data File { line: Size = 0, start: Size = 0, name: Size = 0, end: Size = 0, size: Amount = 0 }

// Its lists only grow, and are reused from block to block.
pub type Parser { ends: List<Size> = [], found: List<File> = [], file_count: Size = 0 }

pub fn Parser.new() -> Parser { Parser {} }

// The files of the last block that was parsed.
pub fn Parser.files(self) -> [File] { @found[..@file_count] }

// Tidies the paths in place. A bad line's number counts from the block's start.
pub fn Parser.parse(edit self, edit block: Block, line_end: u8) -> Summary {
  // Lines that stop short of an ending are never accepted, and no others are called cut off.
  claim if succeeds { not stops_short(old block, line_end) }
  claim if fails Mistake.bad_line(_, :no_ending | :unended_nuls | :unended_newlines) {
    stops_short(old block, line_end)
  }

  last_problem = check_ending(block.text[block.start..block.end], line_end)
  block.text[block.end..block.end + scan_width].fill(' ')
  (lines, is_plain) = scan(block, line_end, edit @ends)
  @found.grow_to(lines, File {})
  total = parse_lines(edit block.text, block.start, @ends[..lines], is_plain, edit @found)
  if last_problem is some(problem) { fail Mistake.bad_line(lines + 1, problem) }
  @file_count = total.files
  Summary { lines, total }
}

spec fn stops_short(block: Block, line_end: u8) -> Bool {
  0 <= block.start < block.end <= block.text.size and block.text[block.end - 1] != line_end
}

// What's wrong with anything that comes after the last ending.
fn check_ending(lines: [u8], line_end: u8) -> Problem? {
  unended = lines[(lines.find_last(line_end) else -1) + 1..]
  if unended.is_empty() { return none }
  if unended.has(0) { return :unended_nuls }
  if unended.has('\n') { :unended_newlines } else { :no_ending }
}

// A row of 64 bytes, and the two after it.
const scan_width = 66

// Finds where the lines end. Returns their count, and whether the block is plain, which means that
// no line has a NUL, "//" or "/./".
simd fn scan(block: Block, line_end: u8, edit ends: List<Size>) -> (Size, Bool) {
  text = block.text[..]
  var lines: Size = 0, oddities: u64 = 0
  for at in block.start..block.end by 64 {
    row = text[at..at + scan_width]
    var endings = masks.bitmask_x64(k => row[k] == line_end)
    dot_folders = masks.bitmask_x64(k => (row[k + 1] == '.') & (row[k + 2] == '/'))
    redundant = dot_folders | masks.bitmask_x64(k => row[k + 1] == '/')
    oddities |= masks.bitmask_x64(k => row[k] == '/') & redundant
    oddities |= masks.bitmask_x64(k => row[k] == 0) & ~endings

    // Most rows have one ending or none, so the first is stored without asking which.
    if lines + 64 > ends.size { ends.grow_by(1024, 0) }
    count = endings.count_ones()
    ends[lines] = at + endings.trailing_zeros()
    for later in 1..count {
      endings = masks.clear_first_set_bit(endings)
      ends[lines + later] = at + endings.trailing_zeros()
    }

    lines += count
  }

  (lines, oddities == 0)
}

simd fn parse_lines(
  edit text: [u8],
  first_line: Size,
  ends: [Size],
  is_plain: Bool,
  edit files: [File],
) -> Tally {
  var total = Tally {}, next_line = first_line
  for index, end in ends {
    line = replace(edit next_line, end + 1)
    var (size, start) = parse_short_size(text, line)
    if start >= end or not is_plain {
      if line == end { continue }
      (size, start) = parse_any_line(edit text, line, end) catch problem {
        fail Mistake.bad_line(index + 1, problem)
      }
    }

    // `find .` starts every path with ./, so that has to be quick too.
    if text[start] == '.' and text[start + 1] == '/' { start += 2 }
    if size > Int.max_value() - total.bytes { fail Mistake.total_too_large }
    files[total.files] = File { line, start, name: find_name(text, start, end), end, size }
    total.add(Tally { bytes: size, files: 1 })
  }

  total
}

// The line has just this size and a blank before `path_start`.
spec fn starts_with_size(text: [u8], line: Int, size: Int, path_start: Int) -> Bool {
  0 <= line < path_start <= text.size
    and text[line..path_start - 1].parse_digits(10) == size
    and text[path_start - 1] is '\t' | ' '
}

const every_byte: u64 = 0x0101_0101_0101_0101

// Reads a size of 1 to 8 digits and the blank after it, all in one word. Returns the size and where
// the path starts, which is the end of the text if the line starts in any other way.
inline fn parse_short_size(text: [u8], line: Size) -> (Amount, Size) {
  claim result == (0, text.size) or starts_with_size(text, line, result.0, result.1)

  head = text[line..line + 9]
  digits = head.load_le64(0) ^ (every_byte * 0x30)
  count = count_digits(digits)
  if count == 0 or head[count] is not '\t' | ' ' { return (0, text.size) }

  prove every k in 0..8 { byte_of(digits, k) == head[k] ^ 0x30 }
  proof digits_spell(text[line..line + count], digits)
  (join_digits(digits, count), line + count + 1)
}

// A word holds a digit in each byte, with the first in the lowest, until a byte is above 9.
inline fn count_digits(digits: u64) -> Int {
  claim starts_with_digits(digits, result)

  (((digits +% every_byte * 0x76) | digits) & (every_byte * 0x80)).trailing_zeros() / 8
}

inline fn join_digits(digits: u64, count: Int) -> Amount {
  proved require count > 0 and starts_with_digits(digits, count)
  claim result == value_of(digits, count)

  // Each product joins neighbors, and what wraps out of the word isn't wanted.
  pairs = (((digits <<% (64 - 8 * count)) *% ((10 << 8) + 1)) >> 8) & 0x00ff_00ff_00ff_00ff
  fours = ((pairs *% ((100 << 16) + 1)) >> 16) & 0x0000_ffff_0000_ffff
  Int((fours *% ((10_000 << 32) + 1)) >> 32)
}

const digit_set = ascii_set("0123456789")

// Returns the size, and where the path starts. Tidying the path moves its start and not its end.
fn parse_any_line(edit text: [u8], line: Size, end: Size) -> (Amount, Size) {
  size_end = text[..end].skip(line, digit_set)
  if size_end == line or text[size_end] is not '\t' | ' ' { fail Problem.no_size }
  size = text[line..size_end].parse_digits(10) else fail Problem.huge_size
  path = text[size_end + 1..end]
  if path.is_empty() { fail Problem.no_path }
  if path.has(0) { fail Problem.nul_in_path }
  if not keys.has_redundant_folder(path) { return (size, size_end + 1) }

  tidied = keys.tidy(path)
  text[end - tidied.size..end].copy_from(tidied)
  (size, end - tidied.size)
}

// Where the last name in `text[start..end]` starts.
inline fn find_name(text: [u8], start: Size, end: Size) -> Size {
  var row_end = end
  loop {
    row = text[row_end - 64..row_end]
    slashes = masks.bitmask_x64(k => row[k] == '/')
    row_end -= slashes.leading_zeros()
    if slashes != 0 or row_end <= start { return max(row_end, start) }
  }
}
