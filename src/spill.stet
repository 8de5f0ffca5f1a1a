// The temporary file that takes the buckets which don't fit in memory. It has no name, so it goes
// away however the program ends.
//
// A bucket may be spilled many times. Each piece starts with the place of the one before it, so
// memory only has to hold the place of the latest.
import file_changes
import io

const link_bytes = 16

// One bucket's pieces. `size` counts the bytes in all of them, without their links.
pub type Chain { pub readonly size: Size = 0, latest_at: Size = 0, latest_size: Size = 0 }

pub fn Chain.new() -> Chain { Chain {} }

// The file is only created once there's something to write.
pub type Spill { folder: Path, file: io.File? = none, written: Size = 0, unwritten: List<u8> = [] }

pub fn Spill.new(take folder: Path) -> Spill { Spill { folder } }

pub locked port SpillFile = Spill { append, flush, read }

const bytes_per_write = 1 << 20

// Returns the longer chain, which can't be read until after a `flush`.
pub fn Spill.append(edit self, chain: Chain, piece: [u8]) -> Chain fails io.Error {
  latest_at = @written + @unwritten.size
  @unwritten.put_le64(u64(chain.latest_at))
  @unwritten.put_le64(u64(chain.latest_size))
  @unwritten.extend(piece)
  if @unwritten.size >= bytes_per_write { @flush() }
  Chain { size: chain.size + piece.size, latest_at, latest_size: piece.size }
}

pub fn Spill.flush(edit self) fails io.Error {
  if @unwritten.is_empty() { return }
  if @file is none { @file = file_changes.create_unnamed(@folder) }
  @open_file().write_at(@written, @unwritten)
  @written += @unwritten.size
  @unwritten.clear()
}

fn Spill.open_file(self) -> read io.File { @file else panic("the first flush creates the file") }

// A chain's pieces, joined in the order that they were appended.
pub fn Spill.read(self, chain: Chain) -> List<u8> fails io.Error {
  var joined = List.filled(chain.size, u8(0)), rest = chain
  while rest.size > 0 {
    file = @open_file()
    linked =
      file.read_exact(rest.latest_at, link_bytes + rest.latest_size) else fail file.error(:changed)
    start = rest.size - rest.latest_size
    joined[start..rest.size].copy_from(linked[link_bytes..])
    rest = Chain {
      size: start,
      latest_at: Int(linked.load_le64(0)),
      latest_size: Int(linked.load_le64(8)),
    }
  }

  joined
}
