// The temporary file that takes the buckets which don't fit in memory. It has no name, so it goes
// away however the program ends.
//
// A bucket may be spilled many times. Each piece starts with the place of the one before it, so
// memory only has to hold the place of the latest.
import file_changes
import io

const link_bytes = 16

// One bucket's pieces. `size` counts the bytes in all of them, without their links.
pub type Chain { pub readonly size: Size = 0, latest_at: Size = 0, latest_size: Size = 0 }

pub fn Chain.new() -> Chain { Chain {} }

// The file is only created once there's something to write.
pub type Spill { folder: Path, file: io.File? = none, written: Size = 0, unwritten: List<u8> = [] }

pub fn Spill.new(take folder: Path) -> Spill { Spill { folder } }

pub locked port SpillFile = Spill { append, flush, read }

// Small pieces are gathered into writes of this size, and larger ones aren't copied.
const bytes_per_write = 256 << 10

// Returns the longer chain.
pub fn Spill.append(edit self, chain: Chain, piece: [u8]) -> Chain fails io.Error {
  latest_at = @written + @unwritten.size
  @unwritten.put_le64(u64(chain.latest_at))
  @unwritten.put_le64(u64(chain.latest_size))
  if piece.size >= bytes_per_write {
    @flush()
    @open_file().write_at(@written, piece)
    @written += piece.size
  } else {
    @unwritten.extend(piece)
    if @unwritten.size >= bytes_per_write { @flush() }
  }

  Chain { size: chain.size + piece.size, latest_at, latest_size: piece.size }
}

pub fn Spill.flush(edit self) fails io.Error {
  if @unwritten.is_empty() { return }
  if @file is none { @file = file_changes.create_unnamed(@folder) }
  @open_file().write_at(@written, @unwritten)
  @written += @unwritten.size
  @unwritten.clear()
}

fn Spill.open_file(self) -> read io.File { @file else panic("the first flush creates the file") }

// Puts a chain's pieces at the start of `joined`, in the order that they were appended.
pub fn Spill.read(self, chain: Chain, edit joined: [u8]) fails io.Error {
  var rest = chain
  while rest.size > 0 {
    start = rest.size - rest.latest_size
    @read_at(rest.latest_at + link_bytes, edit joined[start..rest.size])
    if start == 0 { return }

    var link = [u8(0); link_bytes]
    @read_at(rest.latest_at, edit link)
    rest = Chain {
      size: start,
      latest_at: Int(link.load_le64(0)),
      latest_size: Int(link.load_le64(8)),
    }
  }
}

// No link or piece is ever partly written.
fn Spill.read_at(self, at: Size, edit bytes: [u8]) {
  if at >= @written {
    return bytes.copy_from(@unwritten[at - @written..][..bytes.size])
  }

  file = @open_file()
  bytes.copy_from(file.read_exact(at, bytes.size) else fail file.error(:changed))
}
