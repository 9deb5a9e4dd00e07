import ./helpers { dashes, every_last_unit, shown, shown_or_refused }
import ./spelling
import ./typeset { typeset }
import ./unit { Base, Prefix }

// Returns each factor with its power, and then a bar and any text that's left.
fn read(typed: Str) -> Text {
  text = spelling.normalize(typed)
  var input = scan.new(text)
  factors = read_unit(edit input).factors
  shown = factors.map(f => "{f.prefix.symbol}{f.base.symbol}:{f.power}").join(" ")
  if input.is_at_end() { shown } else { "{shown}|{input.rest}" }
}

fn read_or_refused(typed: Str) -> Text {
  read(typed) catch _ { "refused" }
}

test "a compound unit can be typed in many ways" {
  typed = each(
    "mJ/cm^2",
    " mJ / cm2",
    "mJ/cm²",
    "mJ cm-2",
    "mJ·cm⁻²",
    "mJ*cm**-2",
    "cm^(-2) mJ",
    "mJ/(cm2)",
  )
  expect read(typed) == "mJ:1 cm:-2"
}

test "several divisors" {
  expect read(each("ps/nm/km", "ps/(nm km)", "ps/(nm*km)", "ps nm-1 km-1", "ps nm-1*km^-1"))
    == "ps:1 nm:-1 km:-1"
  expect read(each("/cm", " 1/cm", "cm-1")) == "cm:-1"
}

test "a degree sign may be apart from its scale" {
  expect read(each("°C", "° C", "deg C", "degrees Celsius")) == "°C:1"
  expect read("nm/deg F") == "nm:1 °F:-1"
}

test "the middle of a range is left" {
  expect read(" to 5") == "| to 5"
  expect read("ns to 5") == "ns:1| to 5"
  expect read("ns-2 ns") == "ns:1|-2 ns"
  expect read("ns-2.5") == "ns:1|-2.5"
  expect read("ns-2e-3 ns") == "ns:1|-2e-3 ns"
  expect read("ns-20") == "ns:1|-20"
  expect read("s-2 min") == "s:1|-2 min"
  expect read("W/m-2 W/m") == "W:1 m:-1|-2 W/m"
  expect read("cm-1-5 cm-1") == "cm:-1|-5 cm-1"
  expect read("cm-1..5") == "cm:-1|..5"
}

test "a unit that's wrong or could mean two things is refused" {
  expect read("furlong") fails Problem.unknown_unit("furlong")
  expect typeset("1200 C") fails Problem.unknown_unit("C")
  expect read(each("W/", "W*", "W/2")) fails :no_unit
  expect read(each("m^0", "m^10", "m^", "Hz^0.5", "Hz^(1/2)")) fails :bad_power
  expect read(each("W/m-2", "W/(m K)-1", "cm-1.")) fails :doubtful_hyphen
  expect read("J/(kg K") fails :unclosed_bracket
  expect read(each("J/kg K", "J/kg*K", "J/(kg) K")) fails :product_after_slash
  expect read("m W") fails Problem.doubtful_product("m")
  expect read("mJ min") fails Problem.doubtful_product("min")
  expect read("T W") fails Problem.doubtful_product("T")
  expect read("m m^2") fails Problem.doubtful_product("m")
  expect read("W/(m K)") == "W:1 m:-1 K:-1"
  expect read("m2 K") == "m:2 K:1"
  expect read("m*W") == "m:1 W:1"
  expect read("m s-1") == "m:1 s:-1"
}

// A unit's power

test "a digit right after a unit is its power, even where that's unlikely" {
  expect shown("3V3") == "3 V³"
  expect shown("0 V-5") == "0 V⁻⁵"
  expect shown("5 deg2 s") == "5°²·s"
}

test "what may be a unit's power isn't taken for the end of a range" {
  typed = each("500 mJ/cm-2", "9.8 m/s-2", "1.4 W/(m K)-1", "3000 cm-1.")
  expect shown_or_refused(typed) == "refused"
}

test "a hyphen and one digit that end a mark are a power above a slash, or else refused" {
  (dash, digit, stop) = (each(dashes), each(0..=9), each("", "."))
  for last in every_last_unit() {
    typed = "5 {last}{dash}{digit}{stop}"
    is_power = not last.contains("/") and digit > 0 and stop == ""
    expect (typed, shown_or_refused(typed))
      == (typed, if is_power { shown("5 {last}^-{digit}") } else { "refused" })
  }
}

// A space after a ratio or a degree

test "a ratio or a degree that's followed by a space and a unit is refused" {
  ratio = each("100 +- 2% mJ", "80 +- 10 ppm MHz", "75 ± 2 percent W")
  expect typeset(ratio) fails :unit_after_ratio

  degree = each("300 deg K", "300 degrees Kelvin", "300 ° K", "1.4 W/(m deg K)", "10 pm/deg K")
  expect typeset(degree) fails :unit_after_degree
}

test "a ratio or a degree that can mean only one thing is read" {
  expect shown("100 mJ +- 2%") == "(100 ± 2) mJ"
  expect shown("25 deg C") == "25 °C"
  expect shown("100 cm-1 +- 2%") == "(100 ± 2) cm⁻¹"
  expect shown("10 ppm K-1") == "10 ppm/K"
  expect shown(each("10 +- 2 ppm/K", "(10 +- 2) ppm K-1")) == "(10 ± 2) ppm/K"
  expect shown("5 deg s-1") == "5°/s"
  expect shown("0.5 %/K") == "0.5 %/K"
  expect shown("20 ppm*m") == "20 ppm·m"
  expect shown("1.5 mm mrad") == "1.5 mm·mrad"
}

const ratios_and_degrees = [
  "%", "percent", "Percent", "ppm", "PPM", "ppb", "°", "º", "˚", "deg", "degree", "Degrees",
]

// Every unit's symbol, with and without a prefix. F is left out, since "deg F" is one unit.
fn every_symbol() -> List<Text> {
  bare = Base.all.filter(base => base != :farad).map(base => "{base.symbol}")
  bare + Base.all.filter(base => base.takes_prefix()).map(base => "k{base.symbol}")
}

test "only a sign or a negative power joins a unit on to a ratio or a degree" {
  (before, after) = each(("", ""), ("mm ", " Hz⁻¹"), ("m*", "/s"), ("W/(", ")"), ("W/(m ", "*Hz)"))
  space = each(" ", "\u{a0}", "\u{2009}", " \n ")
  for first in ratios_and_degrees {
    for second in every_symbol() + ["Kelvin", "celsius", "deg C"] {
      for power in ["", "1", "^+2", "²", "^-1", "⁻²"] {
        signed = read("{before}{first}*{second}{power}{after}")
        spaced = "{before}{first}{space}{second}{power}{after}"
        expect (spaced, read_or_refused(spaced))
          == (spaced, if power is "^-1" | "⁻²" { signed } else { "refused" })
      }
    }
  }
}

test "after any other unit, or after a power, a space multiplies" {
  others = every_symbol().filter(symbol => symbol is not "%" | "ppm" | "ppb" | "°")
  for first in others + ["deg C", "° F", "deg2", "deg^1", "%²", "ppm^-1"] {
    expect read("{first} MHz") == read("{first}*MHz")
  }
}

// An English word after a unit

test "an abbreviation after a unit isn't multiplied into it" {
  expect shown_or_refused(each("50 nm PV", "35 fs TL", "80 MHz ML", "2 mm ET")) == "refused"
}

const capitals = "ABCDEFGHIJKLMNOPQRSTUVWXYZ"

// Whether the house style could print this word as a unit.
fn is_house_unit(word: Str) -> Bool {
  Base.all.any(base => Prefix.all.any(prefix => {
    word == "{prefix.symbol}{base.symbol}"
      and base.smallest.exponent <= prefix.exponent <= base.largest.exponent
  }))
}

test "a space multiplies by a word in capitals only if the house style has that unit" {
  (before, after) = each(("nm", ""), ("mm2", ""), ("J*s", "/K"))
  for first in capitals.chars {
    for second in capitals.chars {
      for word in ["{first}", "{first}{second}", "{first}{second}L"] {
        spaced = "{before} {word}{after}"
        expect (spaced, read_or_refused(spaced))
          == (spaced, if is_house_unit(word) { read("{before}*{word}{after}") } else { "refused" })
      }
    }
  }
}

// A stray space after a prefix

test "a stray space between a prefix and a unit's name is refused" {
  typed = each("1500 m Joules", "5 m Watts", "2 T hertz", "35 m seconds", "5 N m seconds")
  expect shown_or_refused(typed) == "refused"
}

test "a unit's name is read after anything that can't be a stray prefix" {
  expect shown("1500 millijoules") == "1.500 J"
  expect shown("5 N metres") == "5 N·m"
  expect shown("1.4 W/(m kelvin)") == "1.4 W/(m·K)"
  expect shown("1500 m*Joules") == "1.500 km·J"
}

// The names that a unit which takes prefixes goes by.
fn names_of(base: Base) -> List<Text> {
  name = base.name
  american = name.replace("tre", "ter")
  ["{name}", "{american}s", name.upper_ascii(), "{name[..1].upper_ascii()}{name[1..]}s"]
}

test "after a prefix's symbol and a space, a unit's name is read or refused as its symbol is" {
  (before, after) = each(("", ""), ("N ", "2"), ("N*", "/s"), ("", "-1"), ("", "⁻²"), ("W/(", ")"))
  space = each(" ", "\u{a0}", " \n ", "^1 ", "2 ", "*")
  for prefix in Prefix.all.filter(prefix => prefix != :unprefixed) {
    for base in Base.all.filter(base => base.takes_prefix()) {
      start = "{before}{prefix.symbol}{space}"
      as_symbol = read_or_refused("{start}{base.symbol}{after}")
      for name in names_of(base) {
        typed = "{start}{name}{after}"
        expect (typed, read_or_refused(typed)) == (typed, as_symbol)
      }
    }
  }
}

test "a space multiplies by a unit's name wherever what's before it can't be its prefix" {
  for first in ["N", "dB", "bar", "mm", "hr", "metres", "second"] {
    for name in Base.all.filter(base => base.takes_prefix()).flat_map(base => names_of(base)) {
      expect read("{first} {name}") == read("{first}*{name}")
    }
  }

  for first in ["m", "h", "T"] {
    for name in ["millijoules", "microns", "attoseconds", "inches", "minutes", "hours", "degrees"] {
      expect read("{first} {name}") == read("{first}*{name}")
    }
  }
}

// Which flag wins

test "of the flags that fit a space between two units, the earliest in the list wins" {
  expect read("% min") fails :unit_after_ratio
  expect read("deg PV") fails :unit_after_degree
  expect read("m in") fails Problem.doubtful_product("in")
  expect read("dB m") fails Problem.doubtful_product("dB")
  expect read("m Ohms") fails Problem.doubtful_product("m")
  expect read("m Joules") fails Problem.stray_prefix("m", "J")
}

test "a typed power of 1 joins a unit on to a ratio or a degree, but not to a stray prefix" {
  expect read("%^1 W") == "%:1 W:1"
  expect read("m^1 W") fails Problem.doubtful_product("m")
  expect read("m^1 Watts") fails Problem.stray_prefix("m", "W")
}
