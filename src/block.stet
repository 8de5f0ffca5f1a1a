// A stretch of the listing in a buffer with a margin on each side, so that vector code can load a
// whole row wherever a line starts or ends.
import ./spans { margin }

// `text[start..end]` is lines, each with its ending unless the listing stops short of that. The
// rest of `text` may hold anything.
pub data Block { text: List<u8> = [], start: Size = 0, end: Size = 0 }

// Buffers are reused, so this seldom has anything to do.
pub fn Block.make_room(edit self, end: Size) { @text.grow_to(end + 1 + margin, 0) }

pub fn Block.select(edit self, start: Size, end: Size) { (@start, @end) = (start, end) }
