// foldersizes [LISTING]
import cli
import io
import ./keys
import ./listing { BadLine, TotalTooLarge }
import ./loading { Limits }

// Shows where the space went, from a listing that has a size, a tab and a path on each line.
data Options {
  listing: cli.FileOrDash?,  // standard input if it's left out
  null: Bool,                // lines end with a NUL, so paths may hold newlines
}

Options is cli.Cli { listing as "LISTING", null as "-z --null" }

fn run(options: Options) {
  line_end: u8 = if options.null { 0 } else { '\n' }
  (files, _) = loading.load(io.reader_or_stdin(options.listing?.path()), line_end, Limits {})
  _ = files.fold_sorted(List<u8>(), (edit key, sorted) => {
    var out = List<u8>()
    sorted.each_file((shared, tail, size) => {
      key.truncate(shared)
      key.extend(tail)
      out.extend_number(size, 10)
      out.push('\t')
      out.extend(keys.decode(key))
      out.push(line_end)
    })

    io.write_stdout(out)
  })
}

fn main() -> u8 {
  options = cli.read<Options>("foldersizes") catch e { return cli.report(e) }
  run(options) catch e {
    return match e {
      BadLine(line) => io.report(1, "foldersizes: line {line.number}: {line.problem.message}")
      TotalTooLarge(_) => io.report(1, "foldersizes: the sizes add up to 8 EiB or more")
      io.Error { reason: :closed, .. } => 141  // The reader has gone, as after `| head`.
      io.Error(failure) => io.report(2, "foldersizes: {failure}")
    }
  }

  0
}
