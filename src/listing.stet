// Parses the listing, which has a size, a tab or a space, and a path on each line. It's parsed in
// blocks of whole lines, so that each core can take one.
import ./keys
import ./tally { Amount, Tally }

pub table Problem | message: LogLine {
  no_size         | "expected a size in bytes, and then a tab or a space"
  huge_size       | "the size is 8 EiB or more"
  no_path         | "the path is missing"
  nul_in_path     | "the path has a NUL in it. If lines end with NULs, pass --null"
}

pub data BadLine { number: Int, problem: Problem }
pub data TotalTooLarge {}

// What a stretch of the listing held.
pub data Summary { lines: Int = 0, total: Tally = Tally {} }

// Every size passes through here, so no later sum of sizes can overflow.
pub inline fn Summary.add(edit self, other: Summary) {
  if other.total.bytes > Int.max_value() - @total.bytes { fail TotalTooLarge {} }
  @lines += other.lines
  @total.add(other.total)
}

const digits = ascii_set("0123456789")

// Returns the size, and where the path starts.
inline fn parse_line(line: [u8]) -> (Amount, Int) {
  size_end = line.skip(0, digits)
  if size_end == 0 or line.get(size_end) is not some('\t' | ' ') { fail Problem.no_size }
  size = line[..size_end].parse_digits(10) else fail Problem.huge_size
  if size_end + 1 == line.size { fail Problem.no_path }
  (size, size_end + 1)
}

// Passes on the key and the size of each file. A BadLine's number counts from the block's start.
pub fn each_file(block: [u8], line_end: u8, visit: fn([u8], Amount)) -> Summary {
  // Vector code is far quicker over the whole block than over each short line.
  encoded = keys.encode(block)
  may_have_nul = line_end != 0 and block.has(0)
  may_be_untidy = keys.has_redundant_folder(block)

  var summary = Summary {}, next_line = 0
  while next_line < block.size {
    start = next_line
    end = start + block[start..].find_or_end(line_end)
    next_line = end + 1
    summary.lines += 1
    if start == end { continue }

    (size, path_offset) = parse_line(block[start..end]) catch problem {
      fail BadLine { number: summary.lines, problem }
    }

    path = block[start + path_offset..end]
    if may_have_nul and path.has(0) {
      fail BadLine { number: summary.lines, problem: :nul_in_path }
    }

    summary.add(Summary { total: Tally { bytes: size, files: 1 } })

    if may_be_untidy and keys.has_redundant_folder(path) {
      visit(keys.encode(keys.tidy(path)), size)
    } else {
      // `find .` starts every path with ./, so that has to be quick too.
      tidied = path.strip_prefix("./") else path
      visit(encoded[end - tidied.size..end], size)
    }
  }

  summary
}
