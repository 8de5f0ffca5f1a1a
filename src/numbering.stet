// For a list of files, the tree is given each path, then a NUL, its position and its size. So no
// two are the same, copies of one path keep the listing's order, and a bucket of them can still be
// split.
import ./listing { File }
import ./tally { Amount }

pub inline fn put_numbered(edit out: List<u8>, text: [u8], file: File, position: Size) {
  out.extend(text[file.start..file.end])
  out.push(0)

  // This is a count of digits, and then the digits, in high bytes, which keys don't renumber.
  digits = u64(position).bit_width().ceil_div(7)
  out.push(u8(0x80 + digits))
  for digit in reverse 0..digits { out.push(u8.wrap(position >> (7 * digit)) | 0x80) }
  out.extend_number(file.size, 10)
}

// Returns the key of the path alone, and the file's size.
pub inline fn read_numbered(key: [u8]) -> ([u8], Amount) {
  path_end = key.find_or_end(0)
  digits = key[path_end + 2 + (key[path_end + 1] - 0x80)..]
  (key[..path_end], digits.parse_digits(10) else panic("a key ends with a size"))
}
