// A key is a path whose bytes are renumbered so that the slash comes before every other one. Plain
// byte order on keys is then name-by-name order on paths, which puts a/z before a-b and a.txt.
//
// No path has a NUL, so no key has a 0, and the sort and the tree use 0 for "the key ends here".

pub const end: u8 = 0
pub const separator: u8 = 1

pub inline fn encode_byte(byte: u8) -> u8 {
  if byte == '/' { separator } else if 0 < byte < '/' { byte + 1 } else { byte }
}

pub inline fn decode_byte(byte: u8) -> u8 {
  if byte == separator { '/' } else if separator < byte <= '/' { byte - 1 } else { byte }
}

// Only a NUL could be mistaken for the end of a key, and only a slash for a separator.
claim every byte: u8 { (encode_byte(byte) == end) == (byte == 0) }
claim every byte: u8 { (encode_byte(byte) == separator) == (byte == '/') }

// The slash comes before all that a name can hold, and the bytes of names keep their order.
claim every byte: u8 {
  byte == 0 or byte == '/' or encode_byte('/') < encode_byte(byte)
}

claim every a: u8, b: u8 {
  a == '/' or b == '/' or (a < b) == (encode_byte(a) < encode_byte(b))
}

claim every byte: u8 { decode_byte(encode_byte(byte)) == byte }

pub inline fn names_folder(name: [u8]) -> Bool { name.last() == separator }

pub simd fn encode(path: [u8]) -> List<u8> { path.map(byte => encode_byte(byte)) }

pub simd fn decode(key: [u8]) -> List<u8> { key.map(byte => decode_byte(byte)) }

pub simd fn decode_in_place(edit key: [u8]) {
  for edit byte in key { byte = decode_byte(byte) }
}

pub proof fn decoding_undoes_encoding(path: [u8]) { claim decode(encode(path)) == path }

// `key` has exactly `shared` bytes in common with `earlier`, and doesn't sort before it.
pub spec fn follows(earlier: [u8], key: [u8], shared: Int) -> Bool {
  0 <= shared <= min(earlier.size, key.size)
    and earlier[..shared] == key[..shared]
    and (shared == earlier.size or (shared < key.size and earlier[shared] < key[shared]))
}

pub proof fn following_is_byte_order(earlier: [u8], key: [u8], shared: Int) {
  require follows(earlier, key, shared)
  claim not key.less(earlier)
}

// Whatever sorts between two keys in a folder is in that folder too.
pub proof fn descendants_are_together(folder: [u8], first: [u8], middle: [u8], last: [u8]) {
  require folder.is_prefix_of(first), folder.is_prefix_of(last)
  require not middle.less(first), not last.less(middle)
  claim folder.is_prefix_of(middle)
}

// Whether the text has "//" or "/./".
pub simd fn has_redundant_folder(text: [u8]) -> Bool {
  var found = u8(text.ends_with("//"))
  for at in 0..text.size - 2 {
    is_dot_folder = (text[at + 1] == '.') & (text[at + 2] == '/')
    found |= u8((text[at] == '/') & ((text[at + 1] == '/') | is_dot_folder))
  }

  found != 0
}

// Drops the folders that are named "" or ".", so that a//b and ./a/b are both a/b. A leading slash
// stays, as a top folder with an empty name.
pub fn tidy(path: [u8]) -> List<u8> {
  (folders, some(file_name)) = path.cut_last('/') else return copy path
  var tidied = List<u8>()
  if path.starts_with("/") { tidied.push('/') }
  for name in folders.split('/') {
    if name.is_empty() or name == ".".bytes { continue }
    tidied.extend(name)
    tidied.push('/')
  }

  tidied.extend(file_name)
  tidied
}
