// These tests run the real main on a simulated machine.
import server/scenarios { CommandResult, run_command, start_command }

const script = """
  recording voix = "voix/édito.wav" 1:00
  segment édito = voix from 10s fade in 3s
  show matin = édito from 1s to 21s volume 80%
  """

fn with_tool(scene: fn()) {
  scenarios.run(main, autostart: false, files: [("in", script), ("bad", "show a =\n  b")], scene)
}

fn refused(exit_code: u8, message: Str) -> CommandResult {
  CommandResult { exit_code, stderr: "{message}\n" }
}

test "the show is listed, from a file or standard input" with scenarios {
  stdout = """
    matin lasts 0:20.000
       START       END    OFFSET  SOURCE
    0:00.000  0:20.000  0:11.000  voix/édito.wav
    0:00.000  0:20.000              × volume 80%
    0:00.000  0:02.000              × linear fade from 1/3 to 1

    """
  with_tool(() => {
    expect run_command("in") == CommandResult { stdout }
    expect run_command("", input: script) == CommandResult { stdout }

    from_windows = "\u{feff}" + script.replace("\n", "\r\n")
    expect run_command("", input: from_windows) == CommandResult { stdout }
  })
}

test "a comment ends at a carriage return" with scenarios {
  input = "recording a = \"a.wav\" 1:00\rshow b = a  # le début\r  to 10s\r"
  with_tool(() => {
    expect run_command("", input: input).stdout.starts_with("b lasts 0:10.000\n")
  })
}

// Each ends in a different way: in a comment, in an open quote, or in neither.
const lines: List<Text> = [
  "from 1s",
  "fade out 2s  # doux",
  "# volume\u{a0}0%\t«\u{202f}muet\u{202f}»",
  "to 2min",
  `recording c = "c.wav`,
  `" 1s`,
]

// All that Unicode says must end a line.
const line_ends: List<Text> = [
  "\n",
  "\r\n",
  "\r",
  "\u{b}",
  "\u{c}",
  "\u{85}",
  "\u{2028}",
  "\u{2029}",
]

test "how its lines end changes neither a script's list nor its mistake" (choices: List<(u8, u8)>)
    with scenarios {
  var plain = `recording a = "a.wav" 1:00 show b = a`
  var mixed = copy plain
  for (line_end, line) in choices {
    plain += "\n" + lines[line % lines.size]
    mixed += line_ends[line_end % line_ends.size] + lines[line % lines.size]
  }

  with_tool(() => {
    expect run_command("", input: mixed) == run_command("", input: plain)
  })
}

const example: [u8] = embed "../examples/matinale.radio"
const example_list: [u8] = embed "../examples/matinale.txt"

test "the example in README.md" with scenarios {
  with_tool(() => {
    expect run_command("", input: example) == CommandResult { stdout: example_list.utf8_lossy() }
  })
}

test "the list as JSON" with scenarios {
  stdout = `{"name":"matin","length_ms":20000,"excerpts":[`
    + `{"start_ms":0,"length_ms":20000,"recording":"voix","file":"voix/édito.wav",`
    + `"offset_ms":11000,"curves":[{"type":"volume","start_ms":0,"length_ms":20000,"percent":80},`
    + `{"type":"fade","start_ms":0,"length_ms":2000,"shape":"linear",`
    + `"from":1000,"to":3000,"out_of":3000}]}]}`
    + "\n"
  with_tool(() => { expect run_command("in --json") == CommandResult { stdout } })
}

test "a file name is exact in JSON, and can't break the table" with scenarios {
  input = "recording a = \"C:\\son\t1.wav\" 1s show b = a"
  with_tool(() => {
    expect run_command("--json", input: input).stdout.contains(`"file":"C:\\son\t1.wav"`)
    expect run_command("", input: input).stdout.ends_with("  C:\\son\u{fffd}1.wav\n")
  })
}

test "a segment can be listed alone" with scenarios {
  with_tool(() => {
    expect run_command("in --segment édito").stdout.starts_with("édito lasts 0:50.000\n")
    expect run_command("in -s e\u{301}dito") == run_command("in --segment édito")
  })
}

test "a file that was typed in French on Windows" with scenarios {
  typed = "\u{feff}show matin = sequence \{ j, édito }  # le début\r\n"
    + "segment édito = voix from 1,5s to 1:02.250 fade in 3s equal-power from 1s volume 80\u{202f}%\r\n"
    + "recording voix = \"voix/édito.wav\" 2min\r\n"
    + "recording j = \"j.wav\" 6s\r\n"
  stdout = """
    édito lasts 0:59.750
       START       END    OFFSET  SOURCE
    0:00.000  0:59.750  0:02.500  voix/édito.wav
    0:00.000  0:59.750              × volume 80%
    0:00.000  0:02.000              × equal-power fade from 1/3 to 1

    """
  scenarios.run(main, autostart: false, files: [("matin.radio", typed)], () => {
    expect run_command("--segment édito matin.radio") == CommandResult { stdout }
  })
}

test "each way to be refused" with scenarios {
  with_tool(() => {
    expect run_command("bad") == refused(1, "bad:2:3: there's no recording or segment named `b`")
    expect run_command("") == refused(1, "stdin: there's no show, so define one or use --segment")
    expect run_command("in -s soir") == refused(1, "in: there's no segment named `soir`")
    expect run_command("x") == refused(2, "playout: \"x\": no such file or folder")
    expect run_command("", input: [0xe9])
      == refused(2, "stdin: the script has to be saved as UTF-8")
    expect run_command("--loud").exit_code == 2
  })
}

test "a reader that goes away ends the tool with 141" with scenarios {
  with_tool(() => {
    process = start_command("in")
    process.close_output()
    expect process.wait_for_exit(1m) == 141
  })
}
