test "a changed byte or a wrong number is noticed" (number: u32, at: u16, flip: u8) {
  var page = blank()
  seal(number, edit page)
  expect is_intact(number, page)
  expect not is_intact(Int(number) + 1, page)

  page[Int(at) % size] ^= flip
  expect is_intact(number, page) == (flip == 0)
}

expect not is_intact(0, blank())
