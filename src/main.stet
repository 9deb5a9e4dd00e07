// measures [FILE]
//
// Prints the note in the house style, and flags the marks that it couldn't read on standard error.
import cli
import io
import system
import ./note { Flag, typeset_note }

// Typesets the quantities that are marked in a note, such as [[1500 fs]].
data Options {
  file: cli.FileOrDash?,  // the note, in UTF-8 (default: standard input)
}

Options is cli.Cli { file as "FILE" }

// A flag quotes this much of its mark, which may have run on for pages.
const quoted_chars = 60

fn main() -> u8 {
  // What's typeset is what was read, and any note in UTF-8 is.
  claim cli.report called or io.reader_or_stdin failed _ or io.Reader.read_all called
  claim before typeset_note(note) {
    any io.Reader.read_all returned bytes { note.bytes == bytes }
  }

  claim after io.Reader.read_all returned bytes { not is_utf8(bytes) or typeset_note called }

  // Unless the output fails, it's just the typeset note, and each flag gets a line.
  claim (result == 3) == (io.with_stdout failed _)
  claim every typeset_note returned typeset {
    result == 3 or (io.printed() == typeset.text.bytes and result == Int(typeset.flags.size > 0))
  }

  claim every typeset_note returned typeset {
    result == 3 or Log.line.calls.size == typeset.flags.size
  }

  options = cli.read<Options>("measures") catch e { return cli.report(e) }
  file = options.file?.file()
  name = file?.text() else "<stdin>"
  bytes = io.reader_or_stdin(file?.path()).read_all() catch e {
    return io.report(2, "measures: {e}")
  }

  typed = bytes.utf8() else return io.report(2, "measures: the note isn't in UTF-8")
  typeset = typeset_note(typed)
  io.with_stdout(add => add(typeset.text)) catch e {
    return io.report(3, "measures: the output is incomplete: {e}")
  }

  for done, flag in typeset.flags {
    invariant Log.line.calls.size == done

    Log.line(system.unquoted_line(flag_text(name, flag)))
  }

  if typeset.flags.is_empty() { 0 } else { 1 }
}

// Begins with FILE:LINE:COLUMN, which editors can jump to.
fn flag_text(name: Str, flag: Flag) -> Text {
  start = flag.mark.first_chars(quoted_chars)
  quoted = start.words().list().join(" ") + if start.size < flag.mark.size { "…" } else { "" }
  "{name}:{flag.position.line}:{flag.position.column}: {quoted}: {flag.problem.message()}"
}
