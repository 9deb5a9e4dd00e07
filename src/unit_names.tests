fn means(word: Str, prefix: Prefix, base: Base) -> Bool {
  look_up(word) == Factor { prefix, base, power: 1 }
}

// Otherwise a new unit could take over a symbol that's in use, as "in" with prefixes would "min".
test "every symbol, with every prefix that it takes, means itself" {
  for base in Base.all {
    for prefix in Prefix.all {
      if prefix == :unprefixed or base.takes_prefix() {
        expect means("{prefix.symbol}{base.symbol}", prefix, base)
      }
    }
  }
}

test "other spellings" {
  expect means(each("um", "micron", "microns", "micrometers", "Micrometre"), :micro, :metre)
  expect means(each("fsec", "femtosecond", "femtoseconds"), :femto, :second)
  expect means(each("kOhm", "kohms", "kiloohm"), :kilo, :ohm)
  expect means(each("deg", "degrees"), :unprefixed, :degree)
  expect means(each("degC", "℃", "Celsius"), :unprefixed, :celsius)
  expect means("inches", :unprefixed, :inch)
}

test "a near miss isn't guessed at" {
  expect look_up(each("", "k", "u", "mj", "KHz", "fS", "Nm", "kdB", "mmm", "C", "kilo")) is none
}
