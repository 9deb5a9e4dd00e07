// measures [--style STYLE] [--digits N] [FILE]
//
// Prints the note in the house style, and flags the marks that it couldn't read on standard error.
import cli
import io
import system
import ./note { Flag, typeset_note }
import ./rounding { Cap }
import ./style_file { BadLine }
import ./unit_choice { Rule }

// Typesets the quantities that are marked in a note, such as [[1500 fs]].
data Options {
  style: cli.File?,       // a file that chooses units, in lines such as W/cm2 or 200-3000 nm
  digits: Cap?,           // round longer values to N significant digits
  file: cli.FileOrDash?,  // the note, in UTF-8 (default: standard input)
}

Options is cli.Cli {
  style as "--style STYLE", digits as "--digits N", file as "FILE"
}

// A flag quotes this much of its mark, which may have run on for pages.
const quoted_chars = 60

fn main() -> u8 {
  // What's typeset is what was read, and any note in UTF-8 is.
  claim cli.report called
    or read_style failed _
    or io.reader_or_stdin failed _
    or io.Reader.read_all called
  claim before typeset_note(note, _, _) {
    any io.Reader.read_all returned bytes { note.bytes == bytes }
  }

  claim after io.Reader.read_all returned bytes { not is_utf8(bytes) or typeset_note called }

  // It's typeset by the style that was read. If that can't be read, nothing is printed.
  claim every cli.read<Options> returned options {
    (options.style is not none) == (read_style called)
  }

  claim before typeset_note(_, rules, _) {
    (last read_style returned found and found == rules)
      or (read_style never called and rules.size == 0)
  }

  claim if read_style failed _ { result == 2 and io.printed() == "".bytes }

  // It's capped as the command line says.
  claim before typeset_note(_, _, cap) {
    last cli.read<Options> returned options and cap == options.digits
  }

  // Unless the output fails, it's just the typeset note, and each flag gets a line.
  claim (result == 3) == (io.with_stdout failed _)
  claim every typeset_note returned typeset {
    result == 3 or (io.printed() == typeset.text.bytes and result == Int(typeset.flags.size > 0))
  }

  claim every typeset_note returned typeset {
    result == 3 or Log.line.calls.size == typeset.flags.size
  }

  options = cli.read<Options>("measures") catch e { return cli.report(e) }
  var rules = List<Rule>()
  if options.style is some(style) {
    rules = read_style(style) catch e {
      return match e {
        io.Error(reason) => io.report(2, "measures: {reason}")
        BadLine(bad) => io.report(2, system.unquoted_line(bad_line_text(style.text(), bad)))
      }
    }
  }

  file = options.file?.file()
  name = file?.text() else "<stdin>"
  bytes = io.reader_or_stdin(file?.path()).read_all() catch e {
    return io.report(2, "measures: {e}")
  }

  typed = bytes.utf8() else return io.report(2, "measures: the note isn't in UTF-8")
  typeset = typeset_note(typed, rules, options.digits)
  io.with_stdout(add => add(typeset.text)) catch e {
    return io.report(3, "measures: the output is incomplete: {e}")
  }

  for done, flag in typeset.flags {
    invariant Log.line.calls.size == done

    Log.line(system.unquoted_line(flag_text(name, flag)))
  }

  if typeset.flags.is_empty() { 0 } else { 1 }
}

fn read_style(style: cli.File) -> List<Rule> { style_file.read(io.read_text(style.path())) }

fn bad_line_text(name: Str, bad: BadLine) -> Text { "{name}:{bad.line}: {bad.problem.message()}" }

// Begins with FILE:LINE:COLUMN, which editors can jump to.
fn flag_text(name: Str, flag: Flag) -> Text {
  start = flag.mark.first_chars(quoted_chars)
  quoted = start.words().list().join(" ") + if start.size < flag.mark.size { "…" } else { "" }
  "{name}:{flag.position.line}:{flag.position.column}: {quoted}: {flag.problem.message()}"
}
