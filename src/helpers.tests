// What several files of tests share. A rule's tests are beside the module that has the rule.
import ./rounding { Cap }
import ./style_file
import ./typeset { typeset }
import ./unit { Base }

pub const dashes = ["-", "−", "–", "—", "\u{2010}", "\u{2011}"]

// What a mark prints, with ordinary spaces so that the cases are easy to read.
pub fn shown(typed: Str, style: Str = "", cap: Cap? = none) -> Text {
  typeset(typed, style_file.read(style), cap).replace("\u{a0}", " ")
}

pub fn shown_or_refused(typed: Str) -> Text {
  shown(typed) catch _ { "refused" }
}

// Every unit as the last of a compound one, in each place that it can be.
pub fn every_last_unit() -> List<Text> {
  places = [("", ""), ("J*", ""), ("/", ""), ("1/", ""), ("J/", ""), ("J/s/", ""), ("J/(s*", ")")]
  places.flat_map(((before, after)) => Base.all.map(base => "{before}{base.symbol}{after}"))
}

// Every way to give two ends their units, brackets and an arrow.
pub fn marks_of(first: Str, sign: Str, second: Str) -> List<Text> {
  ends = "{first}{sign}{second}"
  marks: List<Text> = [
    ends,
    "{ends} mm",
    "({ends}) mm",
    "({ends})e3 mm",
    "{first} J/mm{sign}{second}",
    "{first} J/mm{sign}{second} J/um",
  ]

  marks + ["{ends} mm -> um", "({ends}) mm→um", "{first} J/mm{sign}{second} -> J/m"]
}
