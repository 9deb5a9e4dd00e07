// These tests run the real main on a simulated machine.
import server/scenarios { CommandResult, run_command, start_command, write_file }

fn with_tool(scene: fn()) {
  scenarios.run(main, autostart: false, files: [("note", "A [[1500 fs]] pulse.\n")], scene)
}

test "the note comes from a file or from standard input" with scenarios {
  with_tool(() => {
    expect run_command("note") == CommandResult { stdout: "A 1.500\u{a0}ps pulse.\n" }
    expect run_command("", input: "[[2um]]") == CommandResult { stdout: "2\u{a0}µm" }
    expect run_command("-", input: "") == CommandResult {}
    expect run_command("--help").stdout.contains("usage")
  })
}

test "flags go to standard error, and the whole note is still printed" with scenarios {
  with_tool(() => {
    write_file("draft", "[[1,5 J]] [[2 J]]\n  [[3\n furlongs]]\n")
    expect run_command("draft") == CommandResult {
      exit_code: 1,
      stdout: "[[1,5 J]] 2\u{a0}J\n  [[3\n furlongs]]\n",
      stderr: "draft:1:1: [[1,5 J]]: a comma could be a decimal point or a thousands separator\n"
        + "draft:2:3: [[3 furlongs]]: unknown unit \"furlongs\"\n",
    }
  })
}

// Marks, and the message of the flag that they get.
const flag_messages: List<(List<Text>, Text)> = [
  ([""], "expected a number"),
  (["007"], "digits alone may be a citation or code, so type a whole number without a mark"),
  (
    ["2-3e14 W/cm2", "1.5 +- 0.2e3 W"],
    "if the power of ten is for both numbers, put them in brackets",
  ),
  (
    ["1.5e-3 +- 0.2 J"],
    "type a shared power of ten as (1.5 +- 0.2)e-3, or give both a unit or both a power",
  ),
  (
    ["10^14-15 W/cm2", "10^14 Hz-15"],
    `give each end its power of ten, as in 10^14-10^15, or join them with "to"`,
  ),
  (["10−6 mbar"], "type a power of ten as 10^-6, or a range as 10 to 6"),
  (
    ["400--700 nm", "400 -- 700 nm"],
    `type a range with one dash or "to", as in 400-700 nm or -20 to -10 degC`,
  ),
  (
    ["1500 cm-\n1"],
    `type a range with "to", a tolerance with +- or a power as in cm^-1, `
      + "and keep a fractional power outside the mark",
  ),
  (
    ["1.45 +- 2%"],
    "type a share as a number, as in 1.45 +- 0.03, or use brackets, as in (1 +- 2) %",
  ),
  (["100 +- 2% mJ"], "type a tolerance last, as in 100 mJ +- 2%, or a product with a *"),
  (["300 deg K"], "type a temperature as 300 K or 25 degC, or a product with a *"),
  (["5 m W"], `if "m" is a unit of its own here, join it on with a *`),
  (["1500 m Joules"], `type mJ, or m*J if "m" is a unit of its own here`),
  (["2 T*Hz -> T hertz"], `type THz, or T*Hz if "T" is a unit of its own here`),
  (
    ["-140 dBc/Hz to -110 dBc/kHz", "-30 dBm/nm +- 1 dBm/pm"],
    "a level in decibels doesn't scale with its prefixes, so give both numbers the same ones",
  ),
  (["800 nm -> THz"], "the two units differ by more than their prefixes"),
  (["1.5 -> nm"], "the quantity before the arrow has no unit"),
  (["800 nm ->"], "expected one unit after the arrow, and nothing else"),
  (["-140 dBc/Hz -> dBc/kHz"], "a level in decibels can't change its prefixes"),
]

test "a flag says where its mark is, and what's wrong or how to retype it" with scenarios {
  with_tool(() => {
    (marks, message) = each(flag_messages)
    (arguments, name) = each(("", "<stdin>"), ("note.txt", "note.txt"))
    for typed in marks {
      note = "Pulses of [[1500 fs]]\nat [[{typed}]] and [[1.064 um -> nm]].\n"
      write_file("note.txt", note)
      expect run_command(arguments, input: if arguments == "" { note } else { "" })
        == CommandResult {
          exit_code: 1,
          stdout: "Pulses of 1.500\u{a0}ps\nat [[{typed}]] and 1064\u{a0}nm.\n",
          stderr: "{name}:2:4: [[{typed.replace("\n", " ")}]]: {message}\n",
        }
    }
  })
}

test "a note with doubtful marks of several kinds, under a style and a cap" with scenarios {
  with_tool(() => {
    write_file("house.txt", "200-3000 nm\ng/mm\nW/cm2\n")
    flagged = "[[400--700 nm]]\n[[1200 g/mm]]\n[[10^14-15 W/cm2]]\n"
    note = flagged + "[[1.2345 kg/m]]\n[[1064.23 +- 0.12 nm]]\n"
    run = run_command("--style house.txt --digits 3", input: note)
    expect run.exit_code == 1
    expect run.stderr.lines().map(line => copy line.cut(' ').0)
      == ["<stdin>:1:1:", "<stdin>:2:1:", "<stdin>:3:1:"]
    expect run.stdout.replace("\u{a0}", " ") == flagged + "1.23 g/mm\n(1064.23 ± 0.12) nm\n"
  })
}

test "two flags on one line each have their own column" with scenarios {
  with_tool(() => {
    run = run_command("", input: "x[[007]] [[]]\n")
    expect (run.exit_code, run.stdout) == (1, "x[[007]] [[]]\n")
    expect run.stderr.lines().map(line => copy line.cut(' ').0) == ["<stdin>:1:2:", "<stdin>:1:10:"]
  })
}

test "a flag quotes only the start of a long mark" with scenarios {
  with_tool(() => {
    expect run_command("", input: "[[{"é".repeat(100)}]]").stderr
      == "<stdin>:1:1: [[{"é".repeat(58)}…: expected a number\n"
  })
}

test "a note that can't be read prints nothing" with scenarios {
  with_tool(() => {
    expect run_command("x")
      == CommandResult { exit_code: 2, stderr: "measures: \"x\": no such file or folder\n" }
    write_file("latin1", concat(["[[5 ", [0xb5], "m]]"]))
    expect run_command("latin1")
      == CommandResult { exit_code: 2, stderr: "measures: the note isn't in UTF-8\n" }
  })
}

test "a style chooses units for a note, from a file or from standard input" with scenarios {
  with_tool(() => {
    write_file("house.txt", "fs\n")
    expect run_command(each("--style house.txt note", "note --style house.txt"))
      == CommandResult { stdout: "A 1500\u{a0}fs pulse.\n" }
    expect run_command("--style house.txt", input: "[[0.250 ps]]")
      == CommandResult { stdout: "250\u{a0}fs" }
  })
}

test "a laser company's style" with scenarios {
  with_tool(() => {
    write_file(
      "house.txt",
      "# Wavelengths\n200-3000 nm\n\n# Intensities\n1 to 999 GW/cm2\nW/cm2\nJ/cm2\nmbar\n",
    )
    write_file(
      "note.txt",
      """
        Pump at [[976 nm]], seed at [[1.030 um]], signal at [[1.55 um]], mirror [[25.4 mm]].
        From [[5e9 W/cm2]] up to [[0.1 PW/cm2]], at [[120 mJ/cm2]] and [[1e-9 bar]].
        Pulses of [[1500 fs]] at [[1030 nm -> um]].
        """,
    )

    run = run_command("--style house.txt note.txt")
    expect (run.exit_code, run.stderr) == (0, "")
    expect run.stdout.replace("\u{a0}", " ") == """
      Pump at 976 nm, seed at 1030 nm, signal at 1.55 µm, mirror 25.4 mm.
      From 5 GW/cm² up to 1 × 10¹⁴ W/cm², at 0.120 J/cm² and 1 × 10⁻⁶ mbar.
      Pulses of 1.500 ps at 1.030 µm.
      """
  })
}

test "a mark is still flagged under a style" with scenarios {
  with_tool(() => {
    write_file("house.txt", "\u{feff}  200-3000 nm \r\n  # noise\r\ndBc/kHz\r\n")
    expect run_command("--style house.txt", input: "[[3.000e-6 m]]\n[[1,064 nm]]")
      == CommandResult {
        exit_code: 1,
        stdout: "3000\u{a0}nm\n[[1,064 nm]]",
        stderr: "<stdin>:2:1: [[1,064 nm]]: a comma could be a decimal point or a thousands separator\n",
      }
  })
}

test "a grating is flagged even under a style that chooses g/mm" with scenarios {
  with_tool(() => {
    write_file("house.txt", "g/mm\n")
    expect run_command("--style house.txt", input: "[[1200 g/mm]] [[1.2 kg/m]] [[1200 mm-1]]")
      == CommandResult {
        exit_code: 1,
        stdout: "[[1200 g/mm]] 1.2\u{a0}g/mm 1200\u{a0}mm⁻¹",
        stderr: "<stdin>:1:1: [[1200 g/mm]]: "
          + "type a grating as 1200 mm-1, or a mass or volume as 1200 kg/m or 1200 kL/m\n",
      }
  })
}

test "a style's bad line is reported with its number and the reason" with scenarios {
  with_tool(() => {
    (style, report) = each(
      (
        "# Lengths\nmm\n\n3000-200 nm\nfurlongs\n",
        "4: the first limit has to be smaller than the second",
      ),
      ("200-3000 nm\n1e12-1e22 W/cm2\n", "2: a limit can't have a sign or a power of ten"),
      ("200-3000 nm\nm joules\n", `2: type mJ, or m*J if "m" is a unit of its own here`),
      ("200 nm", "1: expected one unit, or two limits and then one unit, as in 200-3000 nm"),
    )

    write_file("house.txt", style)
    expect run_command("--style house.txt", input: "At [[800 nm]].\n")
      == CommandResult { exit_code: 2, stderr: "house.txt:{report}\n" }
  })
}

test "a style that can't be read prints nothing" with scenarios {
  with_tool(() => {
    expect run_command("--style missing.txt note") == CommandResult {
      exit_code: 2,
      stderr: "measures: \"missing.txt\": no such file or folder\n",
    }

    write_file("latin1", concat([[0xb5], "m"]))
    expect run_command("--style latin1 note")
      == CommandResult { exit_code: 2, stderr: "measures: \"latin1\": it isn't UTF-8 text\n" }

    write_file("house.txt", "mm\nfurlongs\nleagues\n")
    expect run_command("--style ./house.txt note")
      == CommandResult { exit_code: 2, stderr: "./house.txt:2: unknown unit \"furlongs\"\n" }
  })
}

test "a cap rounds the numbers in marks, and no others" with scenarios {
  with_tool(() => {
    expect run_command("--digits 3", input: "Run 20481 gave [[0.123456789 J/cm2]].\n")
      == CommandResult { stdout: "Run 20481 gave 123\u{a0}mJ/cm².\n" }
    expect run_command("--digits 2 note") == CommandResult { stdout: "A 1.5\u{a0}ps pulse.\n" }
    expect run_command("--digits 15", input: "[[3.14159265358979323]]")
      == CommandResult { stdout: "3.14159265358979" }
    expect run_command("", input: "[[0.123456789 J/cm2]]")
      == CommandResult { stdout: "123.456789\u{a0}mJ/cm²" }
  })
}

test "a style and an arrow work on the capped numbers" with scenarios {
  with_tool(() => {
    write_file("house.txt", "200-3000 nm\nW/cm2\n")
    note = "[[1064 nm]]\n[[0.53215 um]]\n[[1.23456e14 W/cm2]]\n[[1.064 um -> nm]]\n[[1,234.5678 W]]"
    run = run_command("--style house.txt --digits 3", input: note)
    expect run.exit_code == 1 and run.stderr.starts_with("<stdin>:5:1:")
    expect run.stdout.replace("\u{a0}", " ")
      == "1.06 µm\n532 nm\n1.23 × 10¹⁴ W/cm²\n1.06 × 10³ nm\n[[1,234.5678 W]]"
  })
}

test "a cap that isn't a whole number from 2 to 15 prints nothing" with scenarios {
  with_tool(() => {
    cap = each("1", "16", "0", "-3", "2.5", "3x", "three", "99999999999999999999", "")
    run = run_command("note --digits {cap}")
    expect (run.exit_code, run.stdout) == (2, "")
    expect run.stderr.contains("--digits")
  })
}

test "a reader that goes away ends the tool with 141" with scenarios {
  with_tool(() => {
    process = start_command("note")
    process.close_output()
    expect process.wait_for_exit(1m) == 141
  })
}
