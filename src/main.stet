import cli
import io
import system
import ./comparison
import ./description
import ./gates
import ./plan
import ./report

// Finds the smallest dam release that gets a wetland its target flow. FILE describes the river, and
// standard input is read if there's none. Exits with 1 if the target can't be reached.
data Options {
  file: cli.FileOrDash?,
  exact: Bool,  // print exact fractions in place of rounded figures
}

Options is cli.Cli { file as "FILE" }

const out_of_reach: u8 = 1
const bad_input: u8 = 2
const output_lost: u8 = 3

fn complain(exit_code: u8, message: Str) -> u8 {
  io.report(exit_code, "wetland: {system.unquoted_line(message)}")
}

fn main() -> u8 {
  options = cli.read<Options>("wetland") catch e { return cli.report(e) }
  input = io.reader_or_stdin(options.file?.path()).read_all() catch e {
    return complain(bad_input, "{e}")
  }

  text = input.utf8() else return complain(bad_input, "the description isn't UTF-8 text")
  river = description.read(text) catch e { return complain(bad_input, e.message) }
  answer = plan.make(river)
  advice = gates.advise(river, answer)
  compared = comparison.make(river, answer)
  precision: report.Precision = if options.exact { :exact } else { :rounded }
  output = report.write(river, answer, advice, compared, precision)
  io.with_stdout(add => add(output)) catch e {
    return complain(output_lost, "the output is incomplete: {e}")
  }

  if answer.verdict is :reached { 0 } else { out_of_reach }
}
