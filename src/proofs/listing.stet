// Why a size that's read in one word is the one that its digits spell.
part of listing

spec fn starts_with_digits(digits: u64, count: Int) -> Bool {
  0 <= count <= 8 and every k in 0..8 { k >= count or byte_of(digits, k) <= 9 }
}

spec fn value_of(digits: u64, count: Int) -> Int {
  if 1 <= count <= 8 {
    value_of(digits, count - 1) * 10 + byte_of(digits, count - 1)
  } else {
    0
  }
}

proof fn digits_spell(text: [u8], digits: u64) {
  require starts_with_digits(digits, text.size)
  require every k in 0..text.size { byte_of(digits, k) == text[k] ^ 0x30 }
  claim every byte in text { digit_of(byte) < 10 }
  claim value_of_digits(text, 10) == value_of(digits, text.size)

  if text.size > 0 { digits_spell(text[..text.size - 1], digits) }
}
