// Turns a block's files into routes, in the form that an output needs, and delivers them to the
// tree. `text` is the block that the files were parsed from.
import ./entries { Stats }
import ./filling { Batch }
import ./listing { File }
import ./numbering
import ./sides { Side }
import ./size_classes
import ./spans { margin }
import ./tally { Tally }
import ./trie { Route }

// For a list of files.
pub fn deliver_numbered(
  edit batch: Batch,
  text: [u8],
  files: [File],
  first_position: Size,
  edit scratch: List<u8>,
) {
  deliver_each(edit batch, files, edit scratch, (edit out, index, file) => {
    numbering.put_numbered(edit out, text, file, first_position + index)
    Stats {}
  })
}

// For a comparison.
pub fn deliver_labeled(
  edit batch: Batch,
  text: [u8],
  files: [File],
  side: Side,
  edit scratch: List<u8>,
) {
  deliver_each(edit batch, files, edit scratch, (edit out, _, file) => {
    sides.put_labeled(edit out, text[file.start..file.end], side)
    Stats { tally: Tally { bytes: file.size, files: 1 } }
  })
}

// Gives each file a route of its own, with the path that `put` writes and the stats that it
// returns.
inline fn deliver_each(
  edit batch: Batch,
  files: [File],
  edit scratch: List<u8>,
  put: fn(edit List<u8>, Size, File) -> Stats,
) {
  scratch.clear()
  batch.fill(files.size, (edit routes, edit stats) => {
    for index, file in files {
      start = scratch.size
      stats[index] = put(edit scratch, index, file)
      routes[index] = Route { start, end: scratch.size }
    }

    files.size
  })

  scratch.grow_by(margin, 0)
  batch.deliver(scratch)
}

// For a list of folders or a report, whose tree leaves out the files' names.
pub fn deliver_folders(edit batch: Batch, text: [u8], files: [File]) {
  batch.fill(
    files.size,
    (edit routes, edit stats) => join_neighbors(text, files, edit routes, edit stats),
  )
  batch.deliver(text)
}

spec fn spells(text: [u8], start: Int, end: Int, path: [u8]) -> Bool {
  0 <= start <= end <= text.size and text[start..end] == path
}

// The first `count` routes give the folder just the bytes and the files that are directly in it.
spec fn counts_files_in(
  folder: [u8],
  text: [u8],
  files: [File],
  routes: [Route],
  stats: [Stats],
  count: Int,
) -> Bool {
  0 <= count <= min(routes.size, stats.size)
    and range_list(0, count).sum(at => if spells(text, routes[at].start, routes[at].end, folder) {
      stats[at].tally.bytes
    } else {
      0
    }) == files.sum(file => if spells(text, file.start, file.name, folder) { file.size } else { 0 })
    and range_list(0, count).sum(at => if spells(text, routes[at].start, routes[at].end, folder) {
      stats[at].tally.files
    } else {
      0
    }) == files.count(file => spells(text, file.start, file.name, folder))
}

// Makes one route for each stretch of files that are in the same folder, and returns their count.
simd fn join_neighbors(
  text: [u8],
  files: [File],
  edit routes: [Route],
  edit stats: [Stats],
) -> Size {
  claim every folder: List<u8> { counts_files_in(folder, text, files, routes, stats, result) }

  var count: Size = 0, last_start: Size = 0, last_length = -1
  for index, File { start, name, size, .. } in files {
    invariant count <= routes.size and count <= stats.size
    invariant if count == 0 {
      last_length == -1
    } else {
      routes[count - 1].start == last_start and routes[count - 1].end == last_start + last_length
    }

    invariant every folder: List<u8> {
      counts_files_in(folder, text, files[..index], routes, stats, count)
    }

    (tally, class) = (Tally { bytes: size, files: 1 }, size_classes.class_of(size))
    if name - start == last_length and spans.are_equal(text, start, text, last_start, last_length) {
      edit joined = stats[count - 1]
      joined.tally.add(tally)
      joined.classes = size_classes.insert(joined.classes, class)
    } else {
      routes[count] = Route { start, end: name }
      stats[count] = Stats { tally, classes: class }
      (count, last_start, last_length) = (count + 1, start, name - start)
    }
  }

  count
}
