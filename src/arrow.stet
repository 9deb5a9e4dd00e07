// Reads the arrow that may end a mark, as in "1.064 um -> nm".
import ./problem { Problem }
import ./spelling
import ./unit { Unit }
import ./unit_reader { read_lone_unit }

// Returns what's before the first arrow, and what's after it if there is one.
pub fn cut(typed: Str) -> (Str, Str?) {
  claim (result.1 is not none) == (typed.contains("->") or typed.contains("→"))
  claim if result.1 is some(after) {
    typed == "{result.0}->{after}" or typed == "{result.0}→{after}"
  } else {
    typed == result.0
  }

  (before, after) = typed.cut_text("->")
  if before.contains("→") { typed.cut_text("→") } else { (before, after) }
}

pub fn unit_after(typed: Str) -> Unit {
  read_lone_unit(spelling.normalize(typed)) else fail Problem.no_unit_after_arrow
}
