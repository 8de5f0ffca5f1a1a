// What a Walk claims, and why each of its moves keeps that true.
part of walk

pub spec fn total_is_right<T: Sum>(folder: Counted<T>, given: [Counted<T>]) -> Bool {
  every which: Int {
    folder.tally.number(which) == total_below(given, folder.key, which)
  }
}

pub spec fn totals_are_right<T: Sum>(visited: [Counted<T>], given: [Counted<T>]) -> Bool {
  every folder in visited { total_is_right(folder, given) }
}

pub spec fn are_in_order<T: Sum>(visited: [Counted<T>]) -> Bool {
  every later in 0..visited.size {
    every earlier in 0..later { comes_before(visited[earlier].key, visited[later].key) }
  }
}

// Each folder of a given key has been visited, unless it ends in the prefix or is still `around`.
pub spec fn none_is_missed<T: Sum>(
  visited: [Counted<T>],
  given: [Counted<T>],
  prefix_size: Size,
  around: [u8],
) -> Bool {
  every item in given {
    every at in prefix_size..item.key.size {
      if item.key[at] == keys.separator { is_seen(item.key[..at + 1], visited, around) }
    }
  }
}

spec fn is_seen<T: Sum>(folder: [u8], visited: [Counted<T>], around: [u8]) -> Bool {
  folder.is_prefix_of(around) or any seen in visited { seen.key == folder }
}

spec fn frames_fit<T: Sum>(stack: [Frame<T>], key: [u8], prefix_size: Size, reach: Int) -> Bool {
  stack.size > 0
    and stack[0].key_size <= prefix_size <= reach <= key.size
    and (every at in 1..stack.size {
      prefix_size < stack[at].key_size <= reach and key[stack[at].key_size - 1] == keys.separator
    })
    and (every inner in 0..stack.size {
      every outer in 0..inner { stack[outer].key_size < stack[inner].key_size }
    })
    and every at in prefix_size..reach { key[at] != keys.separator or has_frame(stack, at + 1) }
}

spec fn has_frame<T: Sum>(stack: [Frame<T>], key_size: Int) -> Bool {
  any frame in stack { frame.key_size == key_size }
}

// All that's below a frame's folder, or nothing if the stack isn't that high.
spec fn below_frame<T: Sum>(
  stack: [Frame<T>],
  at: Int,
  key: [u8],
  given: [Counted<T>],
  which: Int,
) -> Int {
  frame = stack.get(at) else return 0
  total_below(given, key[..min(frame.key_size, key.size)], which)
}

// A frame has all that's below its folder, apart from the subfolder that isn't finished.
spec fn frame_adds_up<T: Sum>(stack: [Frame<T>], at: Int, key: [u8], given: [Counted<T>]) -> Bool {
  stack.get(at) is some(frame) and every which: Int {
    frame.tally.number(which) + below_frame(stack, at + 1, key, given, which)
      == below_frame(stack, at, key, given, which)
  }
}

spec fn frames_add_up<T: Sum>(stack: [Frame<T>], key: [u8], given: [Counted<T>]) -> Bool {
  every at in 0..stack.size { frame_adds_up(stack, at, key, given) }
}

spec fn are_between<T: Sum>(items: [Counted<T>], lowest: [u8]?, highest: [u8]) -> Bool {
  low = lowest else return items.size == 0
  every item in items { not item.key.less(low) and not highest.less(item.key) }
}

spec fn lowest_fits(lowest: [u8]?, key: [u8], prefix_size: Size, reach: Int) -> Bool {
  low = lowest else return reach == prefix_size
  prefix_size <= key.size
    and key[..prefix_size].is_prefix_of(low)
    and low.size <= prefix_size + 1
    and not key.less(low)
}

// No visited folder is still on the stack.
spec fn are_left<T: Sum>(visited: [Counted<T>], key: [u8], prefix_size: Int, reach: Int) -> Bool {
  every folder in visited {
    folder.key.size > prefix_size and (folder.key.size > reach or not folder.key.is_prefix_of(key))
  }
}

spec fn has_entered<T: Sum>(
  stack: [Frame<T>],
  before: [Frame<T>],
  shared: Int,
  tail: [u8],
  files: T,
) -> Bool {
  stack.size >= before.size
    and (every at in 0..before.size { stack[at].key_size == before[at].key_size })
    and (every at in before.size..stack.size {
      shared < stack[at].key_size <= shared + tail.size
        and tail[stack[at].key_size - shared - 1] == keys.separator
    })
    and (every inner in before.size..stack.size {
      every outer in before.size..inner { stack[outer].key_size < stack[inner].key_size }
    })
    and (every at in 0..tail.size {
      tail[at] != keys.separator or has_frame(stack, shared + at + 1)
    })
    and every at in 0..stack.size {
      every which: Int {
        had = if at < before.size { before[at].tally.number(which) } else { 0 }
        added = if at == stack.size - 1 { files.number(which) } else { 0 }
        stack[at].tally.number(which) == had + added
      }
    }
}

// In the walk's order, all that comes between a folder's descendant and itself is in that folder.
pub proof fn visited_descendants_are_together(descendant: [u8], between: [u8], folder: [u8]) {
  require comes_before(descendant, between), comes_before(between, folder)
  require folder.is_prefix_of(descendant)
  claim folder.is_prefix_of(between)
}

proof fn prefix_is_lower(prefix: [u8], key: [u8]) {
  claim if prefix.is_prefix_of(key) { not key.less(prefix) }
}

proof fn cut_key_is_lower(key: [u8], size: Int) {
  require size >= 0
  claim not key.less(key[..min(size, key.size)])

  prefix_is_lower(key[..min(size, key.size)], key)
}

proof fn cut_key_stays_above(low: [u8], key: [u8], size: Int) {
  require not key.less(low), low.size <= size <= key.size
  claim not key[..size].less(low)
}

// Once the walk has turned away from a folder, no later key is in it.
proof fn left_for_good(folder: [u8], last: [u8], next: [u8], shared: Int, later: [u8]) {
  require keys.follows(last, next, shared), not last.less(folder), not later.less(next)
  require folder.size > shared or not folder.is_prefix_of(last)
  claim not folder.is_prefix_of(later) and folder.less(later)

  keys.following_is_byte_order(last, next, shared)
  if folder.is_prefix_of(later) { keys.descendants_are_together(folder, folder, last, later) }
}

// No earlier key is in a folder that the walk turns to.
proof fn not_seen_before<T: Sum>(
  folder: [u8],
  last: [u8],
  next: [u8],
  shared: Int,
  given: [Counted<T>],
) {
  require keys.follows(last, next, shared), not folder.less(next), folder.size > shared
  require every item in given { not last.less(item.key) }
  claim every which: Int { total_below(given, folder, which) == 0 }

  keys.following_is_byte_order(last, next, shared)
  prove every item in given { not folder.is_prefix_of(item.key) } by {
    prefix_is_lower(folder, item.key)
  }
}

proof fn all_are_below<T: Sum>(given: [Counted<T>], lowest: [u8], highest: [u8], folder: [u8]) {
  require are_between(given, lowest, highest),
    folder.is_prefix_of(lowest),
    folder.is_prefix_of(highest)
  claim every which: Int {
    total_below(given, folder, which) == given.sum(item => item.tally.number(which))
  }
}

proof fn bottom_frame_has_all<T: Sum>(walk: Walk<T>) {
  require walk.stack.size == 1
  claim is_total_of(walk.stack[0].tally, walk.given)
  claim none_is_missed(walk.visited, walk.given, walk.prefix_size, [])

  if walk.lowest is some(lowest) {
    all_are_below(walk.given, lowest, walk.key, walk.key[..walk.stack[0].key_size])
  }
}

// The walk has left its innermost folder, and now has `stack`.
proof fn leaving<T: Sum>(walk: Walk<T>, stack: [Frame<T>], folder: Counted<T>) {
  spec top = walk.stack.size - 1

  require top > 0, stack.size == top, identical(stack[..top - 1], walk.stack[..top - 1])
  require folder.key == walk.key[..walk.stack[top].key_size]
  require identical(folder.tally, walk.stack[top].tally)
  require stack[top - 1].key_size == walk.stack[top - 1].key_size
  require every which: Int {
    stack[top - 1].tally.number(which)
      == walk.stack[top - 1].tally.number(which) + folder.tally.number(which)
  }

  spec visited = walk.visited + [folder]
  spec reach = folder.key.size - 1
  claim frames_fit(stack, walk.key, walk.prefix_size, reach)
  claim frames_add_up(stack, walk.key, walk.given)
  claim are_between(visited, walk.lowest, walk.key)
  claim are_left(visited, walk.key, walk.prefix_size, reach)
  claim totals_are_right(visited, walk.given)
  claim are_in_order(visited)
  claim none_is_missed(visited, walk.given, walk.prefix_size, walk.key[..reach])

  prove frame_adds_up(walk.stack, top, walk.key, walk.given)

  if walk.lowest is some(lowest) { cut_key_stays_above(lowest, walk.key, folder.key.size) }
}

// The walk has been given `added`, whose keys go from `next` to `key`, and agree on `reach` bytes.
// Their folders that are longer than that are in `inner`.
proof fn moving_on<T: Sum>(
  walk: Walk<T>,
  shared: Size,
  next: [u8],
  key: [u8],
  reach: Size,
  stack: [Frame<T>],
  files: T,
  added: [Counted<T>],
  inner: [Counted<T>],
) {
  require walk.stack[walk.stack.size - 1].key_size <= shared,
    walk.prefix_size <= shared <= walk.reach
  require keys.follows(walk.key, next, shared)
  require shared <= reach <= key.size, key[..reach].is_prefix_of(next), not key.less(next)
  require has_entered(stack, walk.stack, shared, key[shared..reach], files)
  require is_total_of(files, added)
  require are_between(added, next, key),
    are_between(inner, next, key),
    are_left(inner, key, reach, reach)
  require totals_are_right(inner, added),
    are_in_order(inner),
    none_is_missed(inner, added, reach, [])

  spec given = walk.given + added
  spec visited = walk.visited + inner
  claim not next.less(walk.key) and key[..shared] == walk.key[..shared]
  claim frames_fit(stack, key, walk.prefix_size, reach)
  claim frames_add_up(stack, key, given)
  claim are_left(visited, key, walk.prefix_size, reach)
  claim totals_are_right(visited, given)
  claim are_in_order(visited)
  claim none_is_missed(visited, given, walk.prefix_size, key[..reach])

  keys.following_is_byte_order(walk.key, next, shared)
  prove key[..shared] == walk.key[..shared]

  // Each frame's folder gains all of the added files, and a new frame's had none before.
  prove every at in 0..stack.size {
    every which: Int {
      below_frame(stack, at, key, given, which)
        == below_frame(walk.stack, at, walk.key, walk.given, which) + files.number(which)
    }
  } by {
    folder = key[..stack[at].key_size]
    all_are_below(added, next, key, folder)
    if at >= walk.stack.size {
      // The walk has only now turned to this folder.
      not_seen_before(folder, walk.key, folder, shared, walk.given)
    }
  }

  // No added file is in a folder that was visited before, and no earlier file is in an inner one.
  prove every folder in walk.visited {
    total_is_right(folder, given) and not folder.key.is_prefix_of(key)
  } by {
    // The walk turned away from it before it came to the last key.
    left_for_good(folder.key, walk.key, next, shared, key)

    // The same goes for each key on the way to that one.
    prove every item in added { not folder.key.is_prefix_of(item.key) } by {
      left_for_good(folder.key, walk.key, next, shared, item.key)
    }
  }

  prove every folder in inner { total_is_right(folder, given) } by {
    not_seen_before(folder.key, walk.key, next, shared, walk.given)
  }

  prove every earlier in walk.visited {
    every later in inner { comes_before(earlier.key, later.key) }
  }

  // The folders that the walk turned away from were all visited, and the added keys' outer ones are
  // on the stack.
  prove every at in shared..walk.reach { walk.key[at] != keys.separator }
  prove none_is_missed(walk.visited, walk.given, walk.prefix_size, key[..reach])
  prove every item in added { key[..reach].is_prefix_of(item.key) } by {
    keys.descendants_are_together(key[..reach], next, item.key, key)
  }
}
