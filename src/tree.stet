// The finished burst trie, with its buckets in order of key.
import cores
import ./entries { Layout }
import ./lanes { Contents }
import ./sorting { Run }
import ./spans { margin }
import ./spill { SpillFile }
import ./trie { Trie }
import ./keys

pub data Leaf { bucket: u32, contents: Contents }

pub data Tree { layout: Layout, nodes: Trie, leaves: List<Leaf> }

// A bucket's entries, from the disk and from memory, in one piece with a margin.
pub fn gather(contents: Contents) -> List<u8> {
  var packed = List<u8>()
  packed.reserve_exact(contents.size() + margin)
  packed.grow_by(contents.spilled.size, 0)
  if contents.spilled.size > 0 { SpillFile.read(contents.spilled, edit packed) }
  contents.bucket.gather_into(edit packed)
  packed.grow_by(margin, 0)
  packed
}

// Sorts each bucket and passes it to `digest` with the key of its prefix, on all cores. The keys of
// any other bucket part from its own by the byte after that. Passes the results to `add` in order.
pub fn Tree.fold_sorted<S: Owned, R: Copy + Owned, E: Copy>(
  self,
  take initial: S,
  digest: concurrent fn([u8], Run) -> R,
  add: concurrent fn(edit S, take R) fails E,
) -> S {
  cores.fold(
    @leaves,
    :in_order,
    initial,
    leaf => digest(
      keys.encode(@nodes.prefix_of(leaf.bucket)),
      sorting.sort(@layout, gather(leaf.contents)),
    ),
    (edit state, take digested) => add(edit state, digested),
  )
}
