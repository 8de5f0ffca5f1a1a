// foldersizes [LISTING]
import cli
import io
import ./listing { BadLine, TotalTooLarge }
import ./lists
import ./loading { Limits }
import ./walk

table Listed | kind: walk.Kind {
  files      | :file
  folders    | :folder
}

// Shows where the space went, from a listing that has a size, a tab and a path on each line.
data Options {
  listing: cli.FileOrDash?,  // standard input if it's left out
  list: Listed = :files,     // print every file or every folder in order
  null: Bool,                // lines end with a NUL, so paths may hold newlines
}

Options is cli.Cli { listing as "LISTING", list as "--list", null as "-z --null" }

fn run(options: Options) {
  line_end: u8 = if options.null { 0 } else { '\n' }
  (files, _) = loading.load(io.reader_or_stdin(options.listing?.path()), line_end, Limits {})
  lists.print(files, options.list.kind, line_end)
}

fn main() -> u8 {
  options = cli.read<Options>("foldersizes") catch e { return cli.report(e) }
  run(options) catch e {
    return match e {
      BadLine(line) => io.report(1, "foldersizes: line {line.number}: {line.problem.message}")
      TotalTooLarge(_) => io.report(1, "foldersizes: the sizes add up to 8 EiB or more")
      io.Error { reason: :closed, .. } => 141  // The reader has gone, as after `| head`.
      io.Error(failure) => io.report(2, "foldersizes: {failure}")
    }
  }

  0
}
