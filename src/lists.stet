// Prints every file or every folder, for other programs to read. The lines have the listing's form.
import io
import ./keys
import ./tree { Tree }
import ./walk { Item, Kind, Walk }

fn put_line(edit out: List<u8>, item: Item, line_end: u8) {
  out.extend_number(item.tally.bytes, 10)
  out.push('\t')

  // Only the path ./ has an empty key.
  if item.key.is_empty() { out.extend("./") } else { out.extend(keys.decode(item.key)) }
  out.push(line_end)
}

pub fn print(files: Tree, kind: Kind, line_end: u8) {
  var ended = files.fold_sorted(Walk.new(), (edit walking, run) => {
    var out = List<u8>()
    run.each_file((shared, tail, size) => {
      walking.step(shared, tail, size, item => if item.kind == kind {
        put_line(edit out, item, line_end)
      })
    })

    io.write_stdout(out)
  })

  var last_lines = List<u8>()
  _ = ended.finish(item => if item.kind == kind { put_line(edit last_lines, item, line_end) })
  io.write_stdout(last_lines)
}
