fn means(word: Str, prefix: Prefix, base: Base) -> Bool {
  look_up(word) == Factor { prefix, base, power: 1 }
}

// Otherwise a new unit could take over a symbol that's in use, as "in" with prefixes would "min".
test "every symbol, with every prefix that it takes, means itself" {
  for base in Base.all {
    for prefix in Prefix.all {
      if prefix == :unprefixed or base.takes_prefix() {
        expect means("{prefix.symbol}{base.symbol}", prefix, base)
      }
    }
  }
}

test "other spellings" {
  expect means(each("um", "micron", "microns", "micrometers", "Micrometre"), :micro, :metre)
  expect means(each("fsec", "femtosecond", "femtoseconds"), :femto, :second)
  expect means(each("kOhm", "kohms", "kiloohm"), :kilo, :ohm)
  expect means(each("deg", "degrees"), :unprefixed, :degree)
  expect means(each("degC", "℃", "Celsius"), :unprefixed, :celsius)
  expect means(each("degF", "℉"), :unprefixed, :fahrenheit)
  expect means("inches", :unprefixed, :inch)
  expect means("hr", :unprefixed, :hour)
  expect means("ml", :milli, :litre)
  expect means("mtorr", :milli, :torr)
}

test "a near miss isn't guessed at" {
  expect look_up(each("", "k", "u", "mj", "KHz", "fS", "Nm", "kdB", "mmm", "C", "kilo")) is none
}

// A prefix's name and its exponent share a row of the table, so nothing else would notice a swap.
test "each prefix's name stands for its power of ten" {
  below = "milli micro nano pico femto atto zepto yocto ronto quecto"
  above = "kilo mega giga tera peta exa zetta yotta ronna quetta"
  for (names, step) in [(below, -3), (above, 3), ("deci centi", -1), ("deca hecto", 1)] {
    for at, name in names.words().list() {
      expect (name, look_up("{name}watts")?.prefix.exponent) == (name, step * (at + 1))
    }
  }
}

test "each unit's name stands for its symbol" {
  names = "second metre meter gram joule electronvolt watt hertz volt ampere ohm farad tesla "
    + "kelvin newton pascal bar torr litre liter mole radian steradian "
    + "degree celsius fahrenheit minute hour inch angstrom decibel percent"
  expect names.words().map(name => look_up(name)?.base.symbol else "?").join(" ")
    == "s m m g J eV W Hz V A Ω F T K N Pa bar Torr L L mol rad sr ° °C °F min h in Å dB %"
}
