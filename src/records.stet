// Files packed end to end in a list of bytes, with no pointers, so that a bucket is one piece of
// memory. A record is a header and then a key, or the part of one that the tree doesn't hold.
//
// The header is the file's size in 4 bytes and the key's length in 2. If either doesn't fit, the
// length is `wide_marker`, and the real length and size follow in 8 bytes each.
import ./tally { Amount }

const wide_marker = 0xffff
const header_bytes = 6
const wide_header_bytes = header_bytes + 16

// The record's key is at `start..end`, and the next record is at `end`.
pub data Record { start: Size, end: Size, size: Amount }

pub inline fn put(edit packed: List<u8>, key: [u8], size: Amount) {
  if key.size < wide_marker and size < 1 << 32 {
    var header = [u8(0); header_bytes]
    header.store_le32(0, u32(size))
    header.store_le16(4, u16(key.size))
    packed.extend(header)
  } else {
    packed.put_le32(0)
    packed.put_le16(wide_marker)
    packed.put_le64(u64(key.size))
    packed.put_le64(u64(size))
  }

  packed.extend(key)
}

pub inline fn read_at(packed: [u8], at: Size) -> Record {
  length = packed.load_le16(at + 4)
  if length != wide_marker {
    start = at + header_bytes
    Record { start, end: start + length, size: packed.load_le32(at) }
  } else {
    start = at + wide_header_bytes
    Record {
      start,
      end: start + Int(packed.load_le64(at + header_bytes)),
      size: Int(packed.load_le64(at + header_bytes + 8)),
    }
  }
}

pub inline fn for_each(packed: [u8], visit: fn(Record)) {
  var at: Size = 0
  while at < packed.size {
    record = read_at(packed, at)
    visit(record)
    at = record.end
  }
}
