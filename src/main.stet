import cli
import io
import printf
import ./markup
import ./meeting
import ./problem { Problem }
import ./report
import ./tracing

// Prints the resolutions that a meeting adopted, in their final wording.
data Options {
  file: cli.FileOrDash,  // the minutes, or - for standard input
  show_trace: Bool,      // first show how each motion changed, line by line
}

Options is cli.Cli { file as "FILE", show_trace as "-t --trace" }

fn read_minutes(file: cli.FileOrDash) -> List<u8> {
  input = io.reader_or_stdin(file.path())
  input.read_all()
}

fn print_problem(file: cli.FileOrDash, found: Problem) {
  name = if file.path() is none { "<stdin>" } else { printf.replace_control_chars(file.text()) }
  io.print_error("{name}:{found.line}: {found.severity.name}: {found.message}")
}

fn main() -> u8 {
  options = cli.read<Options>("minutes") catch e { return cli.report(e) }
  minutes = read_minutes(options.file) catch e { return io.report(2, "minutes: {e}") }
  outcome = meeting.hold(markup.parse(minutes))
  for found in outcome.problems { print_problem(options.file, found) }

  var blocks: List<Text> = if options.show_trace { outcome.motions.map(tracing.render) } else { [] }
  blocks.push(report.render(outcome))
  io.write_stdout(blocks.join("\n")) catch e {
    if e.reason is :closed { return 141 }  // The reader has had enough, as with `| head`.
    return io.report(3, "minutes: output was lost: {e}")
  }

  if outcome.error_count() > 0 { 1 } else { 0 }
}
