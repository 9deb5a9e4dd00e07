fn number_of(whole: Int) -> Number {
  Number(false, "{whole}".bytes.map(byte => Digit(byte - '0')), 0)
}

test "long multiplication agrees with integer arithmetic" (left: u32, right: u16) {
  expect share_of(number_of(left), number_of(right)) == number_of(Int(left) * Int(right))
}
