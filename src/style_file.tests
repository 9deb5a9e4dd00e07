import random
import ./reader

test "spaces, blank lines, comments, Windows line ends and a byte-order mark are ignored" {
  text = "\u{feff}  nm \r\n\r\n \t\n  # furlongs\r\n\u{a0}J/cm2\t"
  expect read(text) == read("nm\nJ/cm2\n") and read(text).size == 2
  expect read(each("", "\u{feff}", "\u{feff}# nm")) == []
}

test "a bare carriage return doesn't end a line" { expect read("# Lengths\rnm\r") == [] }

test "a unit is typed in any way that a mark allows" {
  expect read(each("1/cm", "/cm", "cm⁻¹", "centimetres^-1")) == read("cm-1")
}

test "the first line of any other form is refused" {
  expect read("# Lengths\nmm\n\nfurlongs\nleagues") fails BadLine {
    line: 4,
    problem: :unknown_unit("furlongs"),
  }

  expect read(each("nm # wavelengths", "nm, um", "um -> nm", "(nm)")) fails BadLine {
    line: 1,
    problem: :no_rule,
  }
}

test "limits are joined as a range is in a mark" {
  typed =
    each("200 - 3000nm", "200–3000 nm", "200 to 3 000 nanometres", "200..3000 nm", "200…3000 nm")
  expect read(typed) == read("200-3000 nm")
  expect read(".5-2 1/cm") == read("0.5 to 2 cm-1")
  expect read("1-2eV") == read("1 to 2 eV")
}

fn problem_with(line: Str) -> Problem? {
  _ = read(line) catch bad { return bad.problem }
  none
}

test "a limit has no sign or power of ten" {
  signed = ["-5-5 V", "+1-5 V", "1 to +5 V", "−0 to 5 V", "1--5 V"]
  for line in signed[..] + ["1e12-1e22 W/cm2", "1-5E0 V", "1 to 10^3 V", "1 to 5 × 10³ V"] {
    expect (line, problem_with(line)) == (line, :sign_or_power_on_limit)
  }
}

test "the first limit is smaller than the second" {
  expect problem_with(each("3000-200 nm", "2-2.0 nm", "0-0 nm")) == :limits_out_of_order
  expect problem_with(each("0-0.001 nm", "9-10 nm", "2-2.000000000000000000001 nm")) is none
}

test "there are two limits, and then one unit" {
  line =
    each("200 nm", "200-3000", "200 nm-3000 nm", "(200-3000) nm", "1-2-3 m", "1 -2 m", "1 ± 2 m")
  expect problem_with(line) == :no_rule
  expect problem_with("200- nm") == :no_number
  expect problem_with("200-3,000 nm") == :comma
}

const fragments = [
  "0", "1", "25", "000", ".", "e", "-", "+", " ", " ", " to ", "(", "^", "²", "/", "*", "m", "µs",
  "%",
]

// Most of these are refused, which mustn't cause a panic either.
test "any jumble that's read as a line with limits is a range in a mark too" (seed: u64) {
  var rng = random.new(seed)
  for _ in 0..2000 {
    var line = "{rng.below(3)}{["-", "", "."][rng.below(3)]}"
    for _ in 0..rng.below(6) { line.add(fragments[rng.below(fragments.size)]) }
    rules = read(line) catch _ { continue }
    limits = rules[0].limits else continue

    quantity = reader.read(line)
    expect (line, quantity.unit) == (line, rules[0].unit)
    expect quantity.amount is :range(from, to)
      and to == limits.high
      and from.digits == limits.low.digits
  }
}
