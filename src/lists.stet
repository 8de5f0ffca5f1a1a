// Prints every file or every folder, for other programs to read. The lines have the listing's form.
import io
import ./keys
import ./listing { File }
import ./sorting { Run }
import ./totals
import ./tree { Tree }

inline fn put_path(edit out: List<u8>, key: [u8]) {
  for byte in key { out.push(keys.decode_byte(byte)) }
}

fn print(lines: [u8]) {
  if not lines.is_empty() { io.write_stdout(lines) }
}

pub fn print_folders(folders: Tree, line_end: u8) {
  _ = totals.fold_folders(
    folders,
    (),
    List<u8>(),
    (edit out, folder) => {
      out.extend_number(folder.tally.bytes, 10)
      out.push('\t')
      put_path(edit out, folder.key)
      out.push(line_end)
    },
    (edit _, lines) => print(lines),
  )
}

// For a list of files, the tree is given each path, then a NUL, its position and its size. So no
// two are the same, copies of one path keep the listing's order, and a bucket of them can still be
// split.
pub inline fn put_numbered(edit out: List<u8>, text: [u8], file: File, position: Size) {
  out.extend(text[file.start..file.end])
  out.push(0)

  // This is a count of digits, and then the digits, in bytes that are above any of the size's.
  digits = u64(position).bit_width().ceil_div(7)
  out.push(u8(0x80 + digits))
  for digit in reverse 0..digits { out.push(u8.wrap(position >> (7 * digit)) | 0x80) }
  out.extend_number(file.size, 10)
}

pub simd fn file_lines(prefix: [u8], run: Run, line_end: u8) -> List<u8> {
  var out = List<u8>(), numbered = keys.decode(prefix)
  run.for_each((key, shared, _) => {
    numbered.truncate(prefix.size + shared)
    put_path(edit numbered, key[shared..])
    path_end = numbered.find_or_end(0)
    out.extend(numbered[path_end + 2 + (numbered[path_end + 1] - 0x80)..])
    out.push('\t')

    // Only the path ./ is tidied to nothing.
    if path_end == 0 { out.extend("./") } else { out.extend(numbered[..path_end]) }
    out.push(line_end)
  })

  out
}

pub fn print_files(files: Tree, line_end: u8) {
  files.fold_sorted(
    (),
    (prefix, run) => file_lines(prefix, run, line_end),
    (edit _, take lines) => print(lines),
  )
}
