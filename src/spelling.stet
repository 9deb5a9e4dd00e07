// Keyboards, word processors and PDFs each have their own minus, space and µ. This module picks one
// of each, so that the readers only need to know that one.
import ./superscripts

pub fn normalize(typed: Str) -> Text {
  var text = "", is_raised = false
  for char in typed.replace("**", "^").chars {
    lowered = superscripts.lowered(char)

    // The braces keep a digit that follows 10³ out of its power.
    if lowered is not none and not is_raised { text.add("^\{") }
    if lowered is none and is_raised { text.add("}") }
    is_raised = lowered is not none
    text.push_char(lowered else usual_form(char))
  }

  if is_raised { text.add("}") }

  text
}

fn usual_form(char: Char) -> Char {
  match char {
    '−' | '–' | '—' | '\u{2010}' | '\u{2011}' => '-'  // The last two are hyphens.
    '×' | '·' | '⋅' => '*'
    '\u{3bc}' => 'µ'   // Greek mu
    '\u{2126}' => 'Ω'  // the ohm sign
    '\u{212b}' => 'Å'  // the angstrom sign
    'º' | '˚' => '°'
    else => if char.is_space() { ' ' } else { char }
  }
}
