test "leading zeros aren't significant, and trailing ones are" {
  expect Number(false, [0, 0, 5, 0], -3).digits == [5, 0]
  expect Number(false, [0, 0, 5, 0], -3).magnitude() == -2
}

test "decimal text has every significant digit, and no others" {
  expect Number(false, [1, 5, 0], 0).decimal_text() == "150"
  expect Number(false, [1, 5, 0], -2).decimal_text() == "1.50"
  expect Number(true, [1, 5, 0], -3).decimal_text() == "−0.150"
  expect Number(false, [1, 5, 0], -2).shifted(-3).decimal_text() == "0.00150"
  expect not Number(false, [5], 2).fits_decimal_text()
}

test "zero keeps its decimals, and has no sign" {
  expect Number(true, [0, 0, 0], -2).decimal_text() == "0.00"
  expect Number(false, [0], 3).decimal_text() == "0"
}
