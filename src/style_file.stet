// Reads a style file, whose lines choose units for a whole note.
import ./problem { Problem }
import ./spelling
import ./unit_choice { Rule }
import ./unit_reader { read_lone_unit }

// Lines count from 1.
pub data BadLine { line: Int, problem: Problem }

// Returns a rule for each line that isn't blank or a comment, in order.
pub fn read(text: Str) -> List<Rule> {
  var rules = List<Rule>()
  for index, line in text.lines() {
    normalized = spelling.normalize(line)
    typed = normalized.trim()
    if typed.is_empty() or typed.starts_with("#") { continue }
    rule = read_rule(typed) catch problem { fail BadLine { line: index + 1, problem } }
    rules.push(rule)
  }

  rules
}

fn read_rule(typed: Str) -> Rule {
  Rule { unit: read_lone_unit(typed) else fail Problem.no_rule }
}
