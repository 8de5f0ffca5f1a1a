import ./keys
import ./samples { File, Sample, files_of, many_files }
import ./tree { Batch }

test threshold {
  1000, 1              => 10
  999, 1               => 9
  5, 0                 => 0
  Int.max_value(), 100 => Int.max_value()
}

fn outline(report: Report, list: Shortlist) -> Text {
  var text = ""
  for entry in list.entries {
    text.add(
      "{keys.decode(list.name_of(entry)).utf8_lossy()}={entry.tally.bytes},{entry.tally.files};"
    )
    if entry.contents is some(at) { text.add("({outline(report, report.opened[at])})") }
  }

  rest = list.remainder
  text + "{rest.entries} more={rest.tally.bytes},{rest.tally.files}"
}

// A slow model of the whole report, which groups the files by their first name, and recurses.
fn model_outline(files: [File], total: Int, percent: Int, top: Int) -> Text {
  var groups = Map<(Text, Bool), List<File>>()
  for file in files {
    (name, below) = file.path.cut('/')
    groups.get_or_insert((name, below is not none), []).push(File { ..file, path: below else "" })
  }

  var entries = List<(Text, Bool, List<File>)>()
  for (name, is_folder), members in groups {
    for part in members.chunks(if is_folder { members.size } else { 1 }) {
      entries.push((name, is_folder, part))
    }
  }

  entries.sort_by(entry => (-entry.2.sum(file => file.size), entry.0[..], entry.1))
  var text = "", folded_entries = 0, folded = List<File>()
  for rank, (name, is_folder, members) in entries {
    bytes = members.sum(file => file.size)
    is_above = bytes * 100 > total * percent
    if rank < top or is_above {
      text.add("{name}{if is_folder { "/" } else { "" }}={bytes},{members.size};")
      if is_folder and is_above { text.add("({model_outline(members, total, percent, top)})") }
    } else {
      folded_entries += 1
      folded.extend(members)
    }
  }

  text + "{folded_entries} more={folded.sum(file => file.size)},{folded.size}"
}

type WholePercent = Int where 0 <= it <= 100
type Top = Int where 0 <= it <= 4

fn check_report(files: [File], percent: WholePercent, top: Top) {
  var loaded = Tree.new(100, 1 << 30, "."), batch = Batch.new()
  for file in files { loaded.route(edit batch, keys.encode(file.path), file.size) }
  loaded.deliver([batch])

  total = Tally { bytes: files.sum(file => file.size), files: files.size }
  report = build(loaded, total, Percent.units(percent * 10_000), top)
  expect outline(report, report.top_level) == model_outline(files, total.bytes, percent, top)
}

test "the report matches the model" (samples: List<Sample>, percent: WholePercent, top: Top) {
  check_report(files_of(samples), percent, top)
}

test "a longer report matches the model" {
  check_report(many_files(6, 400), each(0, 1, 10), each(0, 2))
}

test "a folder at exactly the share stays shut, and one byte more opens it" {
  check_report(
    [File { path: "a/x", size: 25 }, File { path: "b/x", size: 26 }, File { path: "c", size: 49 }],
    25,
    3,
  )
}
