// The single ordered walk. Sorted keys keep each folder's descendants together, so the only folders
// that aren't finished are those around the current key, and a stack of their totals is enough.
part proofs/walk

import ./keys
import ./tally { Sum }

// A folder whose contents have all been visited, or a file. A folder's name ends with a separator.
// `prefix_size` is that of the walk.
pub data Visit<T> { key: [u8], prefix_size: Size, name_start: Size, depth: Size, tally: T }

pub inline fn Visit.is_folder(self) -> Bool { keys.names_folder(@key[@name_start..]) }

// A folder's key is the first `key_size` bytes of the current one.
data Frame<T> { key_size: Size, tally: T }

// For proofs: some files that a walk was given, or a folder that it visited.
pub spec data Counted<T> { key: List<u8>, tally: T }

// One number's sum over all the files that are anywhere below a folder.
pub spec fn total_below<T: Sum>(given: [Counted<T>], folder: [u8], which: Int) -> Int {
  given.sum(item => if folder.is_prefix_of(item.key) { item.tally.number(which) } else { 0 })
}

pub spec fn is_total_of<T: Sum>(total: T, given: [Counted<T>]) -> Bool {
  every which: Int {
    total.number(which) == given.sum(item => item.tally.number(which))
  }
}

// Folders go in order of key, except that each comes after its own descendants.
pub spec fn comes_before(earlier: [u8], later: [u8]) -> Bool {
  not earlier.is_prefix_of(later) and (later.is_prefix_of(earlier) or earlier.less(later))
}

// All its keys begin with the same `prefix_size` bytes. The stack has a frame for each folder that
// ends after those, and within `reach` bytes. The bottom frame stands for all that's outside the
// walk, which is `outer_depth` folders.
pub type Walk<T: Sum> {
  pub readonly key: List<u8>,
  prefix_size: Size,
  reach: Size,
  stack: List<Frame<T>>,
  outer_depth: Size,
  lowest: List<u8>? = none,  // the first key, up to the byte after the prefix
  pub readonly given: ProofOnly<List<Counted<T>>> = proof_only([]),
  pub readonly visited: ProofOnly<List<Counted<T>>> = proof_only([]),
}
  claim frames_fit(@stack, @key, @prefix_size, @reach)
  claim frames_add_up(@stack, @key, @given)
  claim are_between(@given, @lowest, @key) and are_between(@visited, @lowest, @key)
  claim lowest_fits(@lowest, @key, @prefix_size, @reach)
  claim are_left(@visited, @key, @prefix_size, @reach)
  // A folder's total stays right as more files are given, so none of them is in a visited folder.
  claim totals_are_right(@visited, @given)
  claim are_in_order(@visited)
  claim none_is_missed(@visited, @given, @prefix_size, @key[..@reach])

// A walk of the folders whose keys are longer than `prefix`, and begin with it.
pub fn Walk.new(prefix: [u8]) -> Walk<T> {
  claim result.key == prefix and result.given == []

  Walk {
    key: prefix,
    prefix_size: prefix.size,
    reach: prefix.size,
    stack: [Frame { key_size: (prefix.find_last(keys.separator) else -1) + 1, tally: T.zero() }],
    outer_depth: prefix.count(byte => byte == keys.separator),
  }
}

// Whether the next key can have exactly `shared` bytes in common with this one, and then `tail`.
pub inline fn Walk.can_go_to(self, shared: Size, tail: [u8]) -> Bool {
  @prefix_size <= shared <= @reach
    and (shared == @key.size or (tail.size > 0 and @key[shared] < tail[0]))
}

// Counts some files in the innermost folder of the next key.
pub inline fn Walk.step(edit self, shared: Size, tail: [u8], files: T, visit: fn(Visit<T>)) {
  require @can_go_to(shared, tail)
  claim @key == (old @key)[..shared] + tail
  claim @given == old @given + [Counted { key: @key, tally: files }]

  @leave_folders(shared, visit)

  spec before = self
  @key.truncate(shared)
  @key.extend(tail)
  @reach = @key.size
  if @lowest is none { @lowest = @key.first_items(@prefix_size + 1) }
  enter_folders(edit @stack, shared, tail, files)

  spec added = [Counted { key: @key, tally: files }]
  @given = proof_only(@given + added)
  proof moving_on(before, shared, @key, @key, @reach, @stack, files, added, [])
}

// The key of the last step, taken as a file's.
pub inline fn Walk.file(self, tally: T) -> Visit<T> {
  parent = @stack.size - 1
  Visit {
    key: @key,
    prefix_size: @prefix_size,
    name_start: @stack[parent].key_size,
    depth: @outer_depth + parent,
    tally,
  }
}

// Visits the folders around the last key, and returns the total of everything.
pub inline fn Walk.finish(edit self, visit: fn(Visit<T>)) -> T {
  claim @given == old @given
  claim is_total_of(result, @given)

  // Every folder has been visited once, after its descendants, with the total of all below it.
  claim none_is_missed(@visited, @given, @prefix_size, [])
  claim are_in_order(@visited) and totals_are_right(@visited, @given)

  @leave_folders(@prefix_size, visit)
  proof bottom_frame_has_all(self)
  @stack[0].tally
}

// Goes on past a finished walk, as if it had taken each of that one's steps. The folders that are
// visited are those that end before it.
pub fn Walk.join(edit self, inner: Walk<T>, visit: fn(Visit<T>)) {
  require inner.stack.size == 1 and @prefix_size == 0
  claim @given == old @given + inner.given

  lowest = inner.lowest else return
  shared = lowest.common_prefix(@key).size
  if shared > inner.prefix_size or not @can_go_to(shared, lowest[shared..]) {
    panic("two stretches of the walk overlap, or are out of order")
  }

  @leave_folders(shared, visit)

  spec before = self
  @key = inner.key
  @reach = inner.prefix_size
  if @lowest is none { @lowest = lowest.first_items(1) }
  enter_folders(edit @stack, shared, inner.key[shared..@reach], inner.stack[0].tally)

  @given = proof_only(@given + inner.given)
  @visited = proof_only(@visited + inner.visited)
  proof cut_key_is_lower(lowest, 1)
  proof bottom_frame_has_all(inner)
  proof moving_on(
    before,
    shared,
    lowest,
    @key,
    @reach,
    @stack,
    inner.stack[0].tally,
    inner.given,
    inner.visited,
  )
}

// Visits the folders whose keys are longer than `shared`.
inline fn Walk.leave_folders(edit self, shared: Size, visit: fn(Visit<T>)) {
  proved require @prefix_size <= shared <= @reach
  claim @stack[@stack.size - 1].key_size <= shared <= @reach
  claim @given == old @given and @key == old @key and @lowest == old @lowest

  while @stack[@stack.size - 1].key_size > shared { @leave_folder(visit) }
}

// Adds the innermost folder to the one that it's in, and visits it.
inline fn Walk.leave_folder(edit self, visit: fn(Visit<T>)) {
  proved require @stack.size > 1
  claim @reach == (old @stack)[old @stack.size - 1].key_size - 1

  Frame { key_size, tally } = @stack.remove(@stack.size - 1)
  parent = @stack.size - 1
  @stack[parent].tally = @stack[parent].tally.plus(tally)
  @reach = key_size - 1
  folder = Visit {
    key: @key[..key_size],
    prefix_size: @prefix_size,
    name_start: @stack[parent].key_size,
    depth: @outer_depth + parent,
    tally,
  }

  visit(folder)
  spec seen = Counted { key: folder.key, tally: folder.tally }
  @visited = proof_only(@visited + [seen])
  proof leaving(old self, @stack, seen)
}

// Adds a frame for each folder that ends in `tail`, and counts the files in the innermost one.
inline fn enter_folders<T: Sum>(edit stack: List<Frame<T>>, shared: Size, tail: [u8], files: T) {
  proved require stack.size > 0
  claim has_entered(stack, old stack, shared, tail, files)

  var entered = 0
  while tail[entered..].find(keys.separator) is some(name_size) {
    invariant 0 <= entered <= tail.size
      and has_entered(stack, old stack, shared, tail[..entered], T.zero())

    entered += name_size + 1
    stack.push(Frame { key_size: shared + entered, tally: T.zero() })
  }

  edit innermost = stack[stack.size - 1]
  innermost.tally = innermost.tally.plus(files)
}
