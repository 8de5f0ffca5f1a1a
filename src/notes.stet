// Holds the blocks' notes of candidates until the report needs them.
import ./checksums { Checksums }
import ./spill { Chain, SpillFile }

// A note is either in `kept` or on disk. `checksums` is none if its block came from a stream.
pub data Note { checksums: Checksums?, kept: List<u8> = [], spilled: Chain = Chain.new() }

pub fn Note.with_bytes<E>(self, use: fn([u8]) fails E) {
  if @spilled.size == 0 { return use(@kept) }
  var bytes = List.filled(@spilled.size, u8(0))
  SpillFile.read(@spilled, edit bytes)
  use(bytes)
}

pub type Shelf { kept: List<Note> = [], spilled: List<Note> = [] }

pub fn Shelf.new() -> Shelf { Shelf {} }

fn Shelf.add(edit self, take note: Note) {
  if note.spilled.size == 0 { @kept.push(note) } else { @spilled.push(note) }
}

fn Shelf.take_kept(edit self) -> Note? { @kept.pop() }

// They're in no particular order.
fn Shelf.take_all(edit self) -> List<Note> {
  @spilled.append(@kept.take())
  @spilled.take()
}

pub locked port Notes = Shelf { add, take_kept, take_all }

// Moves a note to the disk, if any is left in memory, and returns its size.
pub fn spill_one() -> Size? {
  note = try Notes.take_kept()
  Notes.add(Note { checksums: note.checksums, spilled: SpillFile.append(Chain.new(), note.kept) })
  note.kept.size
}
