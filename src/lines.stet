// A list's lines, on their way from the core that made them to the output. Their text can be
// thousands of times as large as their bucket, since each repeats the folders above it. So only the
// first are spelled out at once, and the rest as they're written.
import leb128
import ./keys
import ./tally { Amount }

// A shortened line is the count of bytes that its key shares with the one before it, in LEB128, the
// rest of its key, and its numbers. The last two each end with `keys.end`.
pub type Lines {
  line_end: u8,
  piece_bytes: Size,
  spelled: List<u8> = [],
  shortened: List<u8> = [],
  last_shortened: List<u8> = [],
}

// An ordinary bucket's lines fit in one piece.
pub fn Lines.new(line_end: u8, piece_bytes: Size = 4 << 20) -> Lines {
  Lines { line_end, piece_bytes }
}

pub inline fn Lines.add(edit self, size: Amount, key: [u8]) {
  @add_with(key, (edit out) => out.extend_number(size, 10))
}

// Lines are put together in the bytes of keys, and decoded all at once. Digits are the same in
// both, and `put_numbers` has to encode anything else.
pub inline fn Lines.add_with(edit self, key: [u8], put_numbers: fn(edit List<u8>)) {
  if @spelled.size < @piece_bytes { return @spell(key, put_numbers) }
  @shorten(key)
  put_numbers(edit @shortened)
  @shortened.push(keys.end)
}

inline fn Lines.spell(edit self, key: [u8], put_numbers: fn(edit List<u8>)) {
  put_numbers(edit @spelled)
  @spelled.push(keys.encode_byte('\t'))
  @spelled.extend(key)
  @spelled.push(keys.encode_byte(@line_end))
}

fn Lines.shorten(edit self, key: [u8]) {
  shared = key.common_prefix(@last_shortened).size
  leb128.put(edit @shortened, u64(shared))
  @shortened.extend(key[shared..])
  @shortened.push(keys.end)
  @last_shortened.truncate(shared)
  @last_shortened.extend(key[shared..])
}

// Passes on the text, in pieces that are at most a line longer than `piece_bytes`.
pub fn Lines.write_to<E>(take self, write: fn([u8]) fails E) {
  shortened = @shortened.take()
  var at = 0, key = List<u8>()
  while at < shortened.size {
    if @spelled.size >= @piece_bytes { @flush(write) }
    key.truncate(read_number(shortened, edit at))
    (tail, _) = shortened[at..].cut(keys.end)
    (numbers, _) = shortened[at + tail.size + 1..].cut(keys.end)
    key.extend(tail)
    at += tail.size + numbers.size + 2
    @spell(key, (edit out) => out.extend(numbers))
  }

  @flush(write)
}

fn read_number(shortened: [u8], edit at: Int) -> Amount {
  Int(leb128.read(shortened, edit at) else panic("shortened lines are whole"))
}

fn Lines.flush<E>(edit self, write: fn([u8]) fails E) {
  if @spelled.is_empty() { return }
  keys.decode_in_place(edit @spelled)
  write(@spelled)
  @spelled.clear()
}
