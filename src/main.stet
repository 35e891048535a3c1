// playout [--json] [--segment NAME] [SCRIPT]
//
// Only this module reads or writes anything. It prints nothing on standard output unless the whole
// script compiles.
import cli
import io
import system
import ./compiler { NothingToPlay }
import ./json_list
import ./problem { Problem }
import ./syntax { max_nesting }
import ./text_list

const exit_rejected: u8 = 1
const exit_unreadable: u8 = 2
const exit_output_lost: u8 = 3

// Compiles a script of radio edits into a flat playout list.
data Options {
  script: cli.File?,  // the script, or standard input if there's none
  segment: Text?,     // compile this segment in place of the show
  json: Bool,         // write JSON in place of a table
}

Options is cli.Cli { script as "SCRIPT", segment as "-s --segment NAME" }

// CR LF comes before CR, so that it counts as one.
const other_line_ends: List<Text> = [
  "\r\n",
  "\r",
  "\u{b}",
  "\u{c}",
  "\u{85}",
  "\u{2028}",
  "\u{2029}",
]

// Makes every line end a LF, which is all that comments, quotes and line numbers look for.
fn read_script(file: cli.File?) -> Text? {
  bytes = io.reader_or_stdin(file?.path()).read_all()
  var text: Text = (try bytes.utf8()).trim_prefix("\u{feff}")
  for line_end in other_line_ends { text = text.replace(line_end, "\n") }
  text
}

// Prints the message on standard error, with any control characters escaped, and returns the code.
fn report(exit_code: u8, message: Str) -> u8 {
  io.report(exit_code, "{system.unquoted_line(message)}")
}

fn main() -> u8 {
  options = cli.read<Options>("playout") catch e { return cli.report(e) }
  source: Text = if options.script is some(file) { file.text() } else { "stdin" }
  contents = read_script(options.script) catch e { return report(exit_unreadable, "playout: {e}") }
  text =
    contents else return report(exit_unreadable, "{source}: the script has to be saved as UTF-8")

  playout = compiler.compile(text, options.segment) catch e {
    return report(exit_rejected, match e {
      Problem(problem) => problem.report(source, text)
      TooDeep(_) => "{source}: the script nests more than {max_nesting.with_commas()} levels deep"
      NothingToPlay(:no_show) => "{source}: there's no show, so define one or use --segment"
      NothingToPlay(:no_segment(name)) => "{source}: there's no segment named `{name}`"
    })
  }

  list = if options.json { json_list.render(playout) } else { text_list.render(playout) }
  io.with_stdout(add => add(list)) catch e {
    return report(exit_output_lost, "playout: the list is incomplete: {e}")
  }

  0
}
