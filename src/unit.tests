fn factor(prefix: Prefix, base: Base, power: Power = 1) -> Factor { Factor { prefix, base, power } }

test "a prefix is raised to its unit's power" {
  expect Unit([factor(:milli, :metre)]).scale() == -3
  expect Unit([factor(:milli, :metre, 2)]).scale() == -6
  expect Unit([factor(:centi, :metre, -1)]).scale() == 2
  expect Unit([factor(:milli, :joule), factor(:centi, :metre, -2)]).scale() == 1
  expect Unit([]).scale() == 0
}

test "units are alike if only their prefixes differ" {
  fluence = Unit([factor(:milli, :joule), factor(:centi, :metre, -2)])
  expect fluence.is_like(Unit([factor(:milli, :metre, -2), factor(:unprefixed, :joule)]))
  expect not fluence.is_like(Unit([factor(:milli, :joule), factor(:centi, :metre, -3)]))
  expect not fluence.is_like(Unit([factor(:milli, :watt), factor(:centi, :metre, -2)]))
  expect not fluence.is_like(Unit([factor(:milli, :joule)]))
}

test "the prefixes ascend" { expect Prefix.all.map(prefix => prefix.exponent).is_sorted() }
