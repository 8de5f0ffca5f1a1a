test threshold {
  1000, 1                   => 10
  999, 1                    => 9
  5, 0                      => 0
  u64(Int.max_value()), 100 => Int.max_value()
  u64.max_value(), 50       => Int.max_value()
}
