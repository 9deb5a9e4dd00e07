// SI prefixes, the units that they go on, and products of those units.

// In ascending order.
pub table Prefix | symbol: Str | exponent: Int {
  quecto         | "q"         | -30
  ronto          | "r"         | -27
  yocto          | "y"         | -24
  zepto          | "z"         | -21
  atto           | "a"         | -18
  femto          | "f"         | -15
  pico           | "p"         | -12
  nano           | "n"         | -9
  micro          | "µ"         | -6
  milli          | "m"         | -3
  centi          | "c"         | -2
  deci           | "d"         | -1
  unprefixed     | ""          | 0
  deca           | "da"        | 1
  hecto          | "h"         | 2
  kilo           | "k"         | 3
  mega           | "M"         | 6
  giga           | "G"         | 9
  tera           | "T"         | 12
  peta           | "P"         | 15
  exa            | "E"         | 18
  zetta          | "Z"         | 21
  yotta          | "Y"         | 24
  ronna          | "R"         | 27
  quetta         | "Q"         | 30
}

// The house style uses the prefixes from `smallest` to `largest`, so it never writes kiloseconds.
// The coulomb is left out on purpose: "1200 C" is far likelier to be a temperature than a charge.
pub table Base      | symbol: Str | smallest: Prefix = :unprefixed | largest: Prefix = :unprefixed {
  second            | "s"         | :atto                          | :unprefixed
  metre             | "m"         | :pico                          | :kilo
  gram              | "g"         | :pico                          | :kilo
  joule             | "J"         | :atto                          | :giga
  electronvolt      | "eV"        | :micro                         | :tera
  watt              | "W"         | :femto                         | :peta
  hertz             | "Hz"        | :milli                         | :peta
  volt              | "V"         | :pico                          | :tera
  ampere            | "A"         | :femto                         | :mega
  ohm               | "Ω"         | :micro                         | :giga
  farad             | "F"         | :femto                         | :unprefixed
  tesla             | "T"         | :pico                          | :unprefixed
  kelvin            | "K"         | :nano                          | :unprefixed
  newton            | "N"         | :pico                          | :mega
  pascal            | "Pa"        | :nano                          | :giga
  bar               | "bar"       | :milli                         | :unprefixed
  torr              | "Torr"      | :milli                         | :unprefixed
  litre             | "L"         | :pico                          | :unprefixed
  mole              | "mol"       | :pico                          | :unprefixed
  radian            | "rad"       | :nano                          | :unprefixed
  steradian         | "sr"        | :micro                         | :unprefixed
  degree            | "°"
  celsius           | "°C"
  fahrenheit        | "°F"
  minute            | "min"
  hour              | "h"
  inch              | "in"
  angstrom          | "Å"
  decibel           | "dB"
  decibel_milliwatt | "dBm"
  decibel_carrier   | "dBc"
  percent           | "%"
  ppm               | "ppm"
  ppb               | "ppb"
}

pub fn Base.takes_prefix(self) -> Bool { @smallest != @largest }

// The ratios, with the power of ten that each stands for.
pub table ratio_exponent(base: Base) -> Int? {
  :percent => -2
  :ppm     => -6
  :ppb     => -9
  else     => none
}

pub fn Base.is_ratio(self) -> Bool { ratio_exponent(self) is not none }

pub type Power = Int where -9 <= it <= 9 and it != 0

// The power covers the prefix too: a mm² is (10⁻³ m)².
pub data Factor { prefix: Prefix, base: Base, power: Power }

// A pure number has no factors.
pub data Unit { factors: List<Factor> }

// Puts the numerator first, so that "cm^-2 W" and "W/cm^2" are the same unit.
pub fn Unit.new(factors: [Factor]) -> Unit {
  Unit { factors: factors.sorted_by(factor => factor.power < 0) }
}

pub fn Unit.is_empty(self) -> Bool { @factors.is_empty() }

// The power of ten that all the prefixes come to. It's 1 for mJ/cm², which is 10 J/m².
pub fn Unit.scale(self) -> Int {
  @factors.sum(factor => factor.prefix.exponent * factor.power)
}

// Whether the two differ only in their prefixes.
pub fn Unit.is_like(self, other: Unit) -> Bool {
  @factors.size == other.factors.size and every at in 0..@factors.size {
    @factors[at].base == other.factors[at].base and @factors[at].power == other.factors[at].power
  }
}

// A level doesn't start at zero, so 2 % of one in dBm isn't 2 % of the power. Noise in dBc/Hz or
// dB/Hz is a level too, but a loss in dB/km and a drift in °C/h aren't.
pub fn Unit.is_level(self) -> Bool {
  if @sole_base() is some(:celsius | :fahrenheit | :decibel) { return true }

  has_hertz = @factors.any(factor => factor.base == :hertz)
  @bases_above_slash().any(base => {
    base is :decibel_milliwatt | :decibel_carrier or (base == :decibel and has_hertz)
  })
}

pub fn Unit.is_ratio(self) -> Bool { @sole_base() is some(base) and base.is_ratio() }

pub fn Unit.sole_base(self) -> Base? {
  [factor] = @factors else return none
  if factor.power == 1 { factor.base } else { none }
}

pub fn Unit.bases_above_slash(self) -> List<Base> {
  @factors.filter(factor => factor.power > 0).map(factor => factor.base)
}
