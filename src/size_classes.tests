test "a larger size never has a lower class" {
  sizes = List
    .filled_by(63, bits => (1 << bits) - 1)
    .flat_map(low => List.filled_by(17, step => low + (low + 1) / 16 * step))
  expect (sizes + List.filled_by(300, size => size)).sorted()
    .map(size => class_of(size))
    .is_sorted()
  expect class_of((15 << 30) - 1) == 254 and class_of(Int.max_value()) == 255
}

test "the word holds the highest classes in order" (all: List<u8>) {
  var classes: Classes = 0
  for class in all { classes = insert(classes, class) }

  highest = all.sorted().reversed()
  for top in 1..=8 {
    expect class_of(top_floor(classes, top)) == (highest.get(top - 1) else 0)
  }

  expect top_floor(classes, 9) == 0
}

test "any two classes are put in order" {
  for a in 0..256 {
    for b in 0..256 { expect insert(u64(a), u8(b)) == max(a, b) + 256 * min(a, b) }
  }
}

test "a floor is the least size of its class" {
  for class in 1..256 {
    least = top_floor(u64(class), 1)
    expect class_of(least) == class and class_of(least - 1) == class - 1
  }
}
