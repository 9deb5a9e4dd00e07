import ./typeset { typeset }

test "of the flags that fit a range, the earliest in the judge's list wins" {
  expect typeset("1e3 Hz-25") fails :dash_after_power
  expect typeset("10^14 Hz-15") fails :dash_after_power
  expect typeset("(2-3e14 W) s") fails :doubtful_power_of_ten
  expect typeset("1 ns-1200 g/mm") fails :grating
  expect typeset("1200 g/mm--5") fails :grating
}

test "of the flags that fit an uncertainty, the earliest in the judge's list wins" {
  expect typeset("1.5e3 +- 2 % cm-1") fails :unit_after_ratio
  expect typeset(each("1.5e-3 +- 2%", "1.5 +- 2e1 %")) fails :doubtful_share
  expect typeset(each("(1.5e-3 +- 2%)", "1.5e3 +- 0 W")) fails :power_on_value_alone
  expect typeset("1.5 +- 0e3 W") fails :doubtful_power_of_ten
  expect typeset("5 J +- 0 W") fails :different_units
  expect typeset("5 +- 0 J, typical") fails :bad_uncertainty
}
