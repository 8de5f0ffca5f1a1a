// Checks that a listing held still while it was read. If another program rewrote it meanwhile, its
// blocks would be parts of two listings, with lines lost or doubled between them.
import cores
import unix { Metadata }
import ./checksums { Checksums }
import ./input { Input }

// A ctime that never settles may just be from a stream of chmods, which mustn't hold up the run or
// fail it. A mixture would have to be read the same way this many more times, to pass for that.
const max_rereads = 8

// Fails if the listing is a regular file that has changed since it was opened. `blocks` are all
// those that have been read from it.
pub fn check_unchanged(input: Input, blocks: [Checksums]) {
  // A file passes only with the size and the time that it was opened with. Its ctime has to have
  // settled too, unless the rereads have run out.
  claim if succeeds and input.metadata_at_open() is some(first) and first.kind == :file {
    last Input.metadata_now returned some(latest)
      and latest.size == first.size
      and latest.modified == first.modified
      and (last judge returned :unchanged or judge.calls.size > max_rereads)
  }

  // Every verdict but the last is followed by a matching reading of every block.
  claim if succeeds {
    checksums.check_block.calls.size == max(judge.calls.size - 1, 0) * blocks.size
  }

  claim if succeeds { checksums.check_block never failed }

  // A reading only counts once the file has been judged again, by its metadata at that time.
  claim after checksums.check_block returned _ {
    fails or (Input.metadata_now called and judge called)
  }

  claim before judge(baseline, judged, _) {
    last Input.metadata_now returned some(latest)
      and latest == judged
      and (judge returned _ or input.metadata_at_open() == baseline)
  }

  // A stream leaves no checksums, so reading them again would settle nothing.
  claim if succeeds and input.stored_size() is none { judge never returned :needs_rereading }

  opened = input.metadata_at_open() else return
  if opened.kind != :file { return }

  var previous = opened, rereads = 0
  loop {
    invariant previous.size == opened.size and previous.modified == opened.modified
    invariant judge.calls.size == rereads
    invariant checksums.check_block.calls.size == rereads * blocks.size

    now = input.metadata_now() else fail input.change_error()
    match judge(previous, now, can_reread: input.stored_size() is not none) {
      :unchanged => return
      :changed => fail input.change_error()
      :needs_rereading if rereads == max_rereads => return
      :needs_rereading => _ = cores.map(blocks, block => checksums.check_block(input, block))
    }

    (previous, rereads) = (now, rereads + 1)
  }
}

type Verdict = unchanged | changed | needs_rereading

// A writer can put the modification time back, but not the ctime, which is `changed`. That also
// moves with a rename or a chmod, so only the file's contents can tell those apart.
fn judge(previous: Metadata, now: Metadata, can_reread: Bool) -> Verdict {
  claim result is :changed or (now.size == previous.size and now.modified == previous.modified)
  claim result is not :unchanged or now.changed == previous.changed

  if now.size != previous.size or now.modified != previous.modified { return :changed }
  if now.changed == previous.changed { return :unchanged }
  if can_reread { :needs_rereading } else { :changed }
}
