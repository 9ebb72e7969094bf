fn allows(bytes: Size, percent: Percent, text_size: Size, kept_size: Size) -> Bool {
  Threshold { bytes, percent }.allows_trim(text_size, kept_size)
}

test allows {
  0, 0, 10, 9            => true
  0, 0, 10, 10           => false
  4, 0, 10, 6            => true
  5, 0, 10, 6            => false
  0, 40, 10, 6           => true
  0, 41, 10, 6           => false
  0, 34, 3, 2            => false
  4, 41, 10, 6           => false
  5, 40, 10, 6           => false
  0, 99, 1 << 56, 1      => true
  0, 100, 1 << 56, 1     => false
  1 << 56, 0, 1 << 56, 1 => false
}
