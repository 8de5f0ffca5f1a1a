expect printable("café 1.txt") == "café 1.txt"
expect printable("a\n\u{1b}[2J\\") == `a\x0a\x1b[2J\x5c`
expect printable([0xff, 'a', 0xc3]) == `\xffa\xc3`
expect printable("\u{202e}") == `\xe2\x80\xae`

test percentage {
  0, 0                                       => "-"
  2, 3                                       => "66.7%"
  u64(Int.max_value()), u64(Int.max_value()) => "100.0%"
  u64(Int.max_value()), u64.max_value()      => "50.0%"
}
