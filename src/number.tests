test "leading zeros aren't significant, and trailing ones are" {
  expect Number(false, [0, 0, 5, 0], -3).digits == [5, 0]
  expect Number(false, [0, 0, 5, 0], -3).magnitude() == -2
}

test "plain text has every significant digit, and no others" {
  expect Number(false, [1, 5, 0], 0).plain_text() == "150"
  expect Number(false, [1, 5, 0], -2).plain_text() == "1.50"
  expect Number(true, [1, 5, 0], -3).plain_text() == "−0.150"
  expect Number(false, [1, 5, 0], -2).shifted(-3).plain_text() == "0.00150"
  expect not Number(false, [5], 2).can_be_plain()
}

test "zero keeps its decimals, and has no sign" {
  expect Number(true, [0, 0, 0], -2).plain_text() == "0.00"
  expect Number(false, [0], 3).plain_text() == "0"
}
