// Files packed end to end in a list of bytes, with no pointers, so that a bucket is one piece of
// memory. A record is a header and then a key, or the part of one that the tree doesn't hold.
//
// The header is the key's length in 2 bytes and the file's size in 4. If either doesn't fit, it's
// `wide_marker` and then 8 bytes for each.
import ./tally { Amount }

const wide_marker = 0xffff
const header_bytes = 6
const wide_header_bytes = 18

// The record's key is at `start..end`, and the next record is at `end`.
pub data Record { start: Size, end: Size, size: Amount }

pub inline fn put(edit packed: List<u8>, key: [u8], size: Amount) {
  if key.size < wide_marker and size < 1 << 32 {
    header = (u64(key.size) | (u64(size) << 16)).le_bytes()
    packed.extend(header[..header_bytes])
  } else {
    packed.put_le16(wide_marker)
    packed.put_le64(u64(key.size))
    packed.put_le64(u64(size))
  }

  packed.extend(key)
}

pub inline fn read_at(packed: [u8], at: Size) -> Record {
  length = packed.load_le16(at)
  if length != wide_marker {
    start = at + header_bytes
    Record { start, end: start + length, size: packed.load_le32(at + 2) }
  } else {
    start = at + wide_header_bytes
    Record {
      start,
      end: start + Int(packed.load_le64(at + 2)),
      size: Int(packed.load_le64(at + 10)),
    }
  }
}

pub inline fn for_each(packed: [u8], visit: fn(Record)) {
  var at: Size = 0
  while at < packed.size {
    record = read_at(packed, at)
    visit(record)
    at = record.end
  }
}
