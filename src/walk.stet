// The single ordered walk. Sorted keys keep each folder's descendants together, so the only folders
// that aren't finished are those around the current file, and a stack of their totals is enough.
import ./keys
import ./tally { Amount, Tally }

pub type Kind = file | folder

// A file, or a folder whose contents have all been visited. A folder's key ends with a separator.
pub data Item { kind: Kind, key: [u8], name_start: Size, depth: Size, tally: Tally }

// A folder's key is the first `key_size` bytes of the current file's.
data Frame { key_size: Size, tally: Tally = Tally {} }

// The bottom frame stands for the whole listing.
pub type Walk { key: List<u8>, stack: List<Frame> }

pub fn Walk.new() -> Walk { Walk { key: [], stack: [Frame { key_size: 0 }] } }

// A finished folder's bytes move to its parent, so each byte so far is in exactly one frame.
spec fn Walk.bytes(self) -> Int { @stack.sum(frame => frame.tally.bytes) }

// Takes the next file in order. Its key has exactly `shared` bytes in common with the last one's.
pub inline fn Walk.step<E>(
  edit self,
  shared: Size,
  tail: [u8],
  size: Amount,
  visit: fn(Item) fails E,
) {
  claim if succeeds { @bytes() == (old self).bytes() + size }

  while @stack[@stack.size - 1].key_size > shared { @leave_folder(visit) }

  @key.truncate(shared)
  @key.extend(tail)

  var entered = 0
  while tail[entered..].find(keys.separator) is some(name_size) {
    invariant @bytes() == (old self).bytes()

    entered += name_size + 1
    @stack.push(Frame { key_size: shared + entered })
  }

  @count(:file, @key.size, Tally { bytes: size, files: 1 }, visit)
}

// Visits the folders around the last file, and returns the total of everything.
pub fn Walk.finish<E>(edit self, visit: fn(Item) fails E) -> Tally {
  claim if succeeds { result.bytes == (old self).bytes() }

  while @stack.size > 1 {
    invariant @bytes() == (old self).bytes()

    @leave_folder(visit)
  }

  @stack[0].tally
}

// Finishes the innermost folder.
inline fn Walk.leave_folder<E>(edit self, visit: fn(Item) fails E) {
  claim if succeeds { @bytes() == (old self).bytes() }

  folder = @stack.remove(@stack.size - 1)
  @count(:folder, folder.key_size, folder.tally, visit)
}

// Adds an item to the folder that it's in, and visits it.
inline fn Walk.count<E>(
  edit self,
  kind: Kind,
  key_size: Size,
  tally: Tally,
  visit: fn(Item) fails E,
) {
  depth = @stack.size - 1
  @stack[depth].tally.add(tally)
  visit(Item { kind, key: @key[..key_size], name_start: @stack[depth].key_size, depth, tally })
}
