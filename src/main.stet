// measures [FILE]
//
// Prints the note in the house style, and flags the marks that it couldn't read on standard error.
import cli
import io
import system
import ./note { Flag, typeset_note }

// Typesets the quantities that are marked in a note, such as [[1500 fs]].
data Options {
  file: cli.FileOrDash?,  // the note, in UTF-8 (default: standard input)
}

Options is cli.Cli { file as "FILE" }

// A flag quotes this much of its mark, which may have run on for pages.
const quoted_chars = 60

fn main() -> u8 {
  options = cli.read<Options>("measures") catch e { return cli.report(e) }
  file = options.file?.file()
  name = file?.text() else "<stdin>"
  bytes = io.reader_or_stdin(file?.path()).read_all() catch e {
    return io.report(2, "measures: {e}")
  }

  typed = bytes.utf8() else return io.report(2, "measures: the note isn't in UTF-8")
  typeset = typeset_note(typed)
  io.with_stdout(add => add(typeset.text)) catch e {
    return io.report(3, "measures: the output is incomplete: {e}")
  }

  for flag in typeset.flags { Log.line(system.unquoted_line(flag_text(name, flag))) }

  if typeset.flags.is_empty() { 0 } else { 1 }
}

// Begins with FILE:LINE:COLUMN, which editors can jump to.
fn flag_text(name: Str, flag: Flag) -> Text {
  start = flag.mark.first_chars(quoted_chars)
  quoted = start.words().list().join(" ") + if start.size < flag.mark.size { "…" } else { "" }
  "{name}:{flag.position.line}:{flag.position.column}: {quoted}: {flag.problem.message()}"
}
