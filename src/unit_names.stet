// Finds the unit that a word stands for. Symbols are case-sensitive, since mJ isn't MJ.
import ./unit { Base, Factor, Prefix }

// Returns the word's unit, to the power of 1.
pub fn look_up(word: Str) -> Factor? {
  by_symbol(word) else by_name(word.lower_ascii().trim_suffix("s"))
}

fn by_symbol(word: Str) -> Factor? {
  if base_of_symbol(word) is some(base) { return Factor { prefix: :unprefixed, base, power: 1 } }
  if word.strip_prefix("u") is some(rest) { return prefixed(:micro, try base_of_symbol(rest)) }

  for prefix in Prefix.all {
    rest = word.strip_prefix(prefix.symbol) else continue
    if base_of_symbol(rest) is some(base) { return prefixed(prefix, base) }
  }

  none
}

// The name is in lower case and in the singular, as in "femtosecond".
fn by_name(name: Str) -> Factor? {
  if name == "micron" { return prefixed(:micro, :metre) }
  if base_of_name(name) is some(base) { return Factor { prefix: :unprefixed, base, power: 1 } }

  for prefix in Prefix.all {
    rest = name.strip_prefix(prefix.name) else continue
    if base_of_name(rest) is some(base) { return prefixed(prefix, base) }
  }

  none
}

fn prefixed(prefix: Prefix, base: Base) -> Factor? {
  if base.takes_prefix() { Factor { prefix, base, power: 1 } } else { none }
}

fn base_of_symbol(symbol: Str) -> Base? {
  match symbol {
    "sec" => :second
    "ohm" | "Ohm" | "ohms" | "Ohms" => :ohm
    "torr" => :torr
    "l" => :litre
    "deg" => :degree
    "degC" | "℃" => :celsius
    "degF" | "℉" => :fahrenheit
    "hr" => :hour
    else => Base.all.first_where(base => base.symbol == symbol)
  }
}

fn base_of_name(name: Str) -> Base? {
  match name {
    "meter" => :metre
    "liter" => :litre
    "inche" => :inch
    "celsiu" => :celsius
    else => Base.from_name(name)
  }
}
