// The single ordered walk. Sorted keys keep each folder's descendants together, so the only folders
// that aren't finished are those around the current key, and a stack of their totals is enough.
import ./keys
import ./tally { Tally }

// A folder whose contents have all been visited. Its key ends with a separator.
pub data Folder { key: [u8], name_start: Size, depth: Size, tally: Tally }

// A folder's key is the first `key_size` bytes of the current one.
data Frame { key_size: Size, tally: Tally = Tally {} }

// The bottom frame stands for all that's outside the walk, which is `outer_depth` folders.
pub type Walk { pub readonly key: List<u8>, stack: List<Frame>, outer_depth: Size }

// A walk of the folders whose keys are longer than `prefix`, and begin with it.
pub fn Walk.new(prefix: [u8]) -> Walk {
  outside = Frame { key_size: (prefix.find_last(keys.separator) else -1) + 1 }
  Walk { key: prefix, stack: [outside], outer_depth: prefix.count(byte => byte == keys.separator) }
}

// A finished folder's bytes move to its parent, so each byte so far is in exactly one frame.
spec fn Walk.bytes(self) -> Int { @stack.sum(frame => frame.tally.bytes) }

// Counts some files in the innermost folder of the next key, which has exactly `shared` bytes in
// common with the last one.
pub inline fn Walk.step(edit self, shared: Size, tail: [u8], files: Tally, visit: fn(Folder)) {
  claim @bytes() == (old self).bytes() + files.bytes

  while @stack[@stack.size - 1].key_size > shared { @leave_folder(visit) }

  @key.truncate(shared)
  @key.extend(tail)

  var entered = 0
  while tail[entered..].find(keys.separator) is some(name_size) {
    invariant @bytes() == (old self).bytes()

    entered += name_size + 1
    @stack.push(Frame { key_size: shared + entered })
  }

  @stack[@stack.size - 1].tally.add(files)
}

// Visits the folders around the last key, and returns the total of everything.
pub inline fn Walk.finish(edit self, visit: fn(Folder)) -> Tally {
  claim result.bytes == (old self).bytes()

  while @stack.size > 1 { @leave_folder(visit) }

  @stack[0].tally
}

// Adds the innermost folder to the one that it's in, and visits it.
inline fn Walk.leave_folder(edit self, visit: fn(Folder)) {
  claim @bytes() == (old self).bytes()

  Frame { key_size, tally } = @stack.remove(@stack.size - 1)
  parent = @stack.size - 1
  @stack[parent].tally.add(tally)
  visit(Folder {
    key: @key[..key_size],
    name_start: @stack[parent].key_size,
    depth: @outer_depth + parent,
    tally,
  })
}
