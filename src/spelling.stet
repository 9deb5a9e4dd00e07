// Keyboards, word processors and PDFs each have their own minus, space and µ. This module picks one
// of each, so that the readers only need to know that one.
import ./numerals { raised }

const superscript_digits: List<Char> = "⁰¹²³⁴⁵⁶⁷⁸⁹".char_list()

pub fn normalize(typed: Str) -> Text {
  var text = "", is_raised = false
  for char in typed.replace("**", "^").chars {
    lowered = from_superscript(char)

    // The braces keep a digit that follows 10³ out of its power.
    if lowered is not none and not is_raised { text.add("^\{") }
    if lowered is none and is_raised { text.add("}") }
    is_raised = lowered is not none
    text.push_char(lowered else usual_form(char))
  }

  if is_raised { text.add("}") }

  text
}

pub fn superscript(number: Int) -> Text {
  claim result.bytes == raised(number)

  var text = ""
  for byte in "{number}".bytes {
    text.push_char(if byte == '-' { '⁻' } else { superscript_digits[byte - '0'] })
  }

  text
}

fn from_superscript(char: Char) -> Char? {
  if char == '⁻' { return '-' }
  if char == '⁺' { return '+' }
  Char('0' + u8(try superscript_digits.find(char)))
}

fn usual_form(char: Char) -> Char {
  match char {
    '−' | '–' | '—' | '\u{2010}' | '\u{2011}' => '-'  // The last two are hyphens.
    '×' | '·' | '⋅' => '*'
    '\u{3bc}' => 'µ'   // Greek mu
    '\u{2126}' => 'Ω'  // the ohm sign
    '\u{212b}' => 'Å'  // the angstrom sign
    'º' | '˚' => '°'
    else => if char.is_space() { ' ' } else { char }
  }
}
