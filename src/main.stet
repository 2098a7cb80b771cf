import cli
import io
import printf
import ./markup
import ./meeting
import ./problem { Problem, has_error }
import ./report
import ./tracing

// Prints the resolutions that a meeting adopted, in their final wording.
data Options {
  file: cli.FileOrDash,  // the minutes, or - for standard input
  show_trace: Bool,      // first show how each motion changed, line by line
}

Options is cli.Cli { file as "FILE", show_trace as "-t --trace" }

fn read_minutes(file: cli.FileOrDash) -> List<u8> {
  input = io.reader_or_stdin(file.path())
  input.read_all()
}

fn print_problem(file: cli.FileOrDash, found: Problem) {
  name = if file.path() is none { "<stdin>" } else { printf.replace_control_chars(file.text()) }
  io.print_error("{name}:{found.line}: {found.severity.name}: {found.message}")
}

spec fn is_output(output: [u8], outcome: meeting.Outcome, show_trace: Bool) -> Bool {
  if show_trace {
    output == (outcome.motions.map(tracing.render) + [report.render(outcome)]).join("\n")
  } else {
    output == report.render(outcome).bytes
  }
}

pub fn main() -> u8 {
  claim never uses Stdout except [io.write_stdout, cli.read, cli.report]
  claim io.write_stdout.calls.size <= 1

  // What's printed is the report on the file that was named, after the traces if they're asked for.
  claim before io.write_stdout(output) {
    last cli.read<Options>(_, _, _, _, _) returned options
      and last read_minutes(file) returned minutes
      and identical(file, options.file)
      and is_output(output, meeting.hold(markup.parse(minutes)), options.show_trace)
  }

  // Minutes that were read only end in success if they have no error, and the report was written.
  claim result != 0 or read_minutes never called or io.write_stdout returned _
  claim every meeting.hold(_) returned outcome { result != 0 or not has_error(outcome.problems) }

  options = cli.read<Options>("minutes") catch e { return cli.report(e) }
  minutes = read_minutes(options.file) catch e { return io.report(2, "minutes: {e}") }
  outcome = meeting.hold(markup.parse(minutes))
  for found in outcome.problems { print_problem(options.file, found) }

  var blocks: List<Text> = if options.show_trace { outcome.motions.map(tracing.render) } else { [] }
  blocks.push(report.render(outcome))
  io.write_stdout(blocks.join("\n")) catch e {
    if e.reason is :closed { return 141 }  // The reader has had enough, as with `| head`.
    return io.report(3, "minutes: output was lost: {e}")
  }

  if outcome.error_count() > 0 { 1 } else { 0 }
}
