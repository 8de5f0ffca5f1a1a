// Why the classes never rule out one of a folder's largest files.
part of size_classes

spec fn reaching(sizes: [Amount], class: Int) -> Int {
  sizes.count(size => class_of(size) >= class)
}

// The classes promise no more than these sizes bear out: the third is reached by three, and so on.
pub spec fn is_borne_out(classes: Classes, sizes: [Amount]) -> Bool {
  is_descending(classes) and every k in 0..8 {
    byte_of(classes, k) == 0 or reaching(sizes, byte_of(classes, k)) > k
  }
}

pub proof fn inserting_promises_no_more(classes: Classes, sizes: [Amount], size: Amount) {
  require is_borne_out(classes, sizes)
  claim is_borne_out(insert(classes, class_of(size)), sizes + [size])

  inserted = insert(classes, class_of(size))
  prove every k in 0..8 {
    byte_of(inserted, k) == 0 or reaching(sizes + [size], byte_of(inserted, k)) > k
  } by {
    class = byte_of(inserted, k)
    prove reaching(sizes + [size], class) == reaching(sizes, class) + Int(class_of(size) >= class)
    if k > 0 {
      prove reaching(sizes, class) >= reaching(sizes, byte_of(classes, k - 1))
    }
  }
}

pub proof fn top_floor_spares_the_largest(
  classes: Classes,
  sizes: [Amount],
  top: Size,
  size: Amount,
) {
  require is_borne_out(classes, sizes), size < top_floor(classes, top)
  claim sizes.count(other => other > size) >= top

  if 1 <= top <= most {
    class = byte_of(classes, top - 1)
    below_least_size(size, u8(class))
    prove every other in sizes {
      if class_of(other) >= class { other > size }
    } by {
      if other <= size { classes_keep_order(other, size) }
    }
  }
}

pub proof fn classes_keep_order(smaller: Amount, larger: Amount) {
  require smaller <= larger
  claim class_of(smaller) <= class_of(larger) by bits
}

proof fn below_least_size(size: Amount, class: u8) {
  require size < least_sizes[class]
  claim class_of(size) < class

  classes_keep_order(size, least_sizes[class] - 1)
  prove class_of(least_sizes[class] - 1) < class
}

// The lowest `count` bytes stay.
proof fn moves_down(classes: Classes, class: u8, staying: u64, count: Int, inserted: u64) {
  require 0 <= count <= 8, staying == (1 << (8 * count)) - 1
  require inserted == (classes & staying) | ((staying +% 1) *% class) | ((classes & ~staying) <<% 8)
  claim every k in 0..8 {
    byte_of(inserted, k)
      == if k < count {
        byte_of(classes, k)
      } else if k == count {
        class
      } else {
        byte_of(classes, k - 1)
      }
  }
}

spec fn low_byte_count(mask: u64) -> Int {
  claim if is_descending(mask) and (every k in 0..8 { byte_of(mask, k) is 0 | 0xff }) {
    0 <= result <= 8
      and mask == (1 << (8 * result)) - 1
      and every k in 0..8 { (byte_of(mask, k) != 0) == (k < result) }
  }

  mask.bit_width() / 8
}
