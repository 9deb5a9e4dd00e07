import random
import ./helpers { shown, shown_or_refused }

const fragments = [
  "0", "1", "5", "99", "250", ".", "e", "-", " ", " ", "±", " to ", "(", ")", "x10^", "^", "²", "⁻",
  "/", "*", "m", "fs", "J", "cm", "%", "°", "C", "dB",
]

// Most of these can't be read, which mustn't cause a panic either.
test "the house style reads back unchanged, from any jumble that can be read" (seed: u64) {
  var rng = random.new(seed)
  for _ in 0..2000 {
    var typed = "{rng.below(20)}"
    for _ in 0..rng.below(8) { typed.add(fragments[rng.below(fragments.size)]) }
    written = typeset(typed) catch _ { continue }
    if has_power_past_999(written) {
      expect typeset(written) fails :exponent_too_large
    } else if written.bytes.all(byte => byte.is_digit()) {
      expect typeset(written) fails :only_digits
      expect (typed, typeset(" {written}")) == (typed, written)
    } else if looks_like_pasted_power(written) {
      expect typeset(written) fails :pasted_power
      expect (typed, typeset(written.replace("–", " to "))) == (typed, written)
    } else {
      expect (typed, typeset(written)) == (typed, written)
    }
  }
}

fn looks_like_pasted_power(written: Str) -> Bool {
  end = written.strip_prefix("10–") else return false
  end.get(0) is some('1'..='9') and end.get(1) is not some('0'..='9' | '.')
}

fn has_power_past_999(written: Str) -> Bool {
  written.char_list()
    .split_where(char => not "⁰¹²³⁴⁵⁶⁷⁸⁹".char_list().has(char))
    .any(run => run.size > 3)
}

// The known limits, which README.md lists

test "what can't be told from a range, or from amperes, is read as one" {
  expect shown("10-19 cm2") == "10–19 cm²"
  expect shown("25.4 - 0.1 mm") == "25.4–0.1 mm"
  expect shown("6328 A") == "6.328 kA"
}

test "some marks that were likely meant another way are read" {
  expect shown("4.7 K Ohm") == "4.7 K·Ω"
  expect shown("5 J/cm^-2") == "5 J·cm²"
  expect shown("60 dB uV -> dB mV") == "0.060 dB·mV"
}

test "some marks that can mean only one thing are flagged" {
  expect shown_or_refused(each("200 nm-2 500 nm", "1.4 W m-1 deg C-1")) == "refused"
  wrap = each("\r\n", "\n  ")
  expect shown_or_refused(each("12{wrap}500 W", "3000{wrap}1/cm")) == "refused"
}
