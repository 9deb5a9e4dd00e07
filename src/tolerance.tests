fn number_of(whole: Int) -> Number {
  Number(false, "{whole}".bytes.map(byte => Digit(byte - '0')), 0)
}

test "long multiplication agrees with integer arithmetic" (left: u32, right: u16) {
  expect share_of(number_of(left), number_of(right)) == number_of(Int(left) * Int(right))
}

type Place = Int where -6 <= it <= 6

test "a share drops only the zeros beyond the value's last place" (
  value: u32,
  value_place: Place,
  is_negative: Bool,
  share: u16,
  share_place: Place,
) {
  var exact = Int(value) * Int(share), place = value_place + share_place
  for _ in share_place..0 {
    if exact > 0 and exact % 10 == 0 { (exact, place) = (exact / 10, place + 1) }
  }

  signed = Number(is_negative, number_of(value).digits, value_place)
  part = share_of(signed, number_of(share).shifted(share_place))
  expect part.digits == number_of(exact).digits and not part.is_negative
  if exact > 0 { expect part.place == place }
}
