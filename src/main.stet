// fence FILE [--budget DOLLARS] [--tries N]
//
// Exits with 1 if it refuses the farm, with 2 for a wrong command line or a file that can't be
// read, and with 3 if its output was lost.
import cli
import io
import system
import ./advice
import ./farm { Dollars }
import ./farm_file
import ./plan
import ./repairs
import ./report
import ./survey

// Reports what a cow would feel in each paddock of an electric fence.
data Options {
  file: cli.FileOrDash,  // the farm, or - for standard input
  budget: Dollars?,      // also rank the repairs, and pick the best for this much
  tries: Tries?,         // try every choice of repairs if there are at most N, or else search
}

type Tries = Int where it >= 1

Options is cli.Cli {
  file as "FILE", budget as "--budget DOLLARS", tries as "--tries N"
}

fn answer(text: Str, budget: Dollars? = none, tries: Tries? = none) -> Text {
  farm = farm_file.parse(text)
  repairs.check_wiring(farm)
  today = survey.of(farm)
  var output = report.of(farm, today)
  if budget is some(dollars) {
    output += "\n" + advice.of(farm, today.findings, dollars, tries else plan.usual_tries(farm))
  }

  output
}

fn stop(exit_code: u8, message: Str) -> u8 {
  io.report(exit_code, "fence: {system.unquoted_line(message)}")
}

fn main() -> u8 {
  options = cli.read<Options>("fence") catch e { return cli.report(e) }
  bytes = io.reader_or_stdin(options.file.path()).read_all() catch e { return stop(2, "{e}") }
  text = bytes.utf8() else return stop(1, "refused: the file isn't UTF-8 text")
  output = answer(text, options.budget, options.tries) catch e { return stop(1, "refused: {e}") }
  io.with_stdout(add => add(output)) catch e { return stop(3, "the output is incomplete: {e}") }
  0
}
