// foldersizes [--since EARLIER] [LISTING]
import cli
import cores
import io
import settings
import ./differences
import ./drawing
import ./filling { Limits }
import ./input { Input }
import ./lists { Listed }
import ./loading { BadListing }
import ./report
import ./share { Selection, Share }
import ./spill { Spill, SpillFile }
import ./stability
import ./tally { Amount }

fn parse_size(text: Str) -> Amount? { try settings.SizeBase.binary.parse_size(text) }

type SizeText = Text where parse_size(it) is not none, "must be a size, such as 512M"

fn bytes_in(size: SizeText) -> Amount { parse_size(size) else panic("a SizeText is a valid size") }

// Shows where the space went, from a listing that has a size, a tab and a path on each line.
data Options {
  listing: cli.FileOrDash?,  // standard input if it's left out
  since: cli.FileOrDash?,    // show what has changed since this earlier listing
  share: Share = 1,          // open the folders that hold more than this much of the total
  top: Size = 5,             // show at least N entries of an opened folder, if N reach --min-size
  min_size: SizeText = "0",  // make --top pass over entries whose size or change is less than this
  list: Listed?,             // print every file or every folder in order, in place of the report
  memory: SizeText = "2G",   // keep this much of the paths in memory, and the rest in $TMPDIR
  null: Bool,                // lines end with a NUL, so paths may hold newlines
}

Options is cli.Cli {
  listing as "LISTING",
  since as "--since EARLIER",
  share as "-s --share PERCENT",
  top as "-n --top N",
  min_size as "--min-size SIZE",
  list as "--list",
  memory as "-m --memory SIZE",
  null as "-z --null"
}

fn Options.line_end(self) -> u8 {
  if @null { 0 } else { '\n' }
}

fn Options.limits(self) -> Limits { Limits { memory_bytes: bytes_in(@memory) } }

fn Options.selection(self) -> Selection {
  Selection { share: @share, top: @top, min_size: bytes_in(@min_size) }
}

fn run(options: Options) {
  // No output ends well without these checks, or after a failure to load the listing.
  claim if succeeds {
    stability.check_unchanged returned _
      and loading.Loaded.check_total returned _
      and loading.load never failed
  }

  (line_end, limits) = (options.line_end(), options.limits())
  input = Input.open(options.listing?.path(), line_end)
  with SpillFile = Spill.new(io.temp_folder()) {
    match options.list {
      some(:files) => lists.print_files(loading.load(input, :files, limits), line_end)
      some(:folders) => lists.print_folders(loading.load(input, :folders, limits), line_end)
      none => {
        selection = options.selection()
        heaviest = report.build(loading.load(input, :report(selection), limits), input, selection)
        io.with_stdout(write => drawing.draw(heaviest, line => write(line)))
      }
    }
  }
}

type SamePipe {}

fn compare(options: Options, since: cli.FileOrDash) {
  // No comparison ends well unless both listings were loaded, and the walk came to their totals.
  claim if succeeds { loading.load_pair returned _ and differences.fold returned _ }

  line_end = options.line_end()
  earlier = Input.open(since.path(), line_end)
  later = Input.open(options.listing?.path(), line_end)
  if earlier.shares_pipe_with(later) { fail SamePipe {} }
  with SpillFile = Spill.new(io.temp_folder()) {
    pair = loading.load_pair(earlier, later, options.limits())
    match options.list {
      some(listed) => lists.print_differences(pair, listed, line_end)
      none => {
        changes = report.compare(pair, options.selection())
        io.with_stdout(write => drawing.draw_changes(changes, line => write(line)))
      }
    }
  }
}

fn is_stdin(name: Str) -> Bool { name is "-" | "/dev/stdin" | "/dev/fd/0" | "/proc/self/fd/0" }

// `cli` says that any dash may be standard output, but a listing is only ever read.
fn print_help(lines: [LogLine]) {
  for line in lines {
    Console.print("{line}".replace("standard input or output", "standard input"))
  }
}

fn main() -> u8 {
  options = cli.read<Options>("foldersizes", prints_help: false) catch e {
    if e.reason is not :help { return cli.report(e) }
    print_help(e.help)
    return 0
  }

  if options.since is some(since)
      and is_stdin(since.text())
      and is_stdin(options.listing?.text() else "-") {
    return io.report(2, "foldersizes: only one listing can come from standard input")
  }

  cores.use_huge_pages()
  (if options.since is some(since) { compare(options, since) } else { run(options) }) catch e {
    return match e {
      BadListing(bad) => io.report(1, "foldersizes: {bad.message()}")
      SamePipe(_) => io.report(2, "foldersizes: the two listings can't come from one pipe")
      io.Error { reason: :closed, .. } => 141  // The reader has gone, as after `| head`.
      io.Error(failure) => io.report(2, "foldersizes: {failure}")
    }
  }

  0
}
