// Reads and writes raised digits and signs, as in 10⁻¹².
import ./numerals { raised }

const superscript_digits: List<Char> = "⁰¹²³⁴⁵⁶⁷⁸⁹".char_list()

pub fn write(number: Int) -> Text {
  claim result.bytes == raised(number)

  var text = ""
  for byte in "{number}".bytes {
    text.push_char(if byte == '-' { '⁻' } else { superscript_digits[byte - '0'] })
  }

  text
}

// Returns none if it isn't a superscript.
pub fn lowered(char: Char) -> Char? {
  if char == '⁻' { return '-' }
  if char == '⁺' { return '+' }
  Char('0' + u8(try superscript_digits.find(char)))
}
