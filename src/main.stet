// fence FILE [--budget DOLLARS] [--tries N]
//
// Exits with 1 if it refuses the farm, with 2 for a wrong command line or a file that can't be
// read, and with 3 if its output was lost.
import cli
import io
import system
import ./advice
import ./farm { Dollars, Farm }
import ./farm_file
import ./fit
import ./plan
import ./readings
import ./report
import ./safety
import ./scaling
import ./survey { Survey }

// Reports what a cow would feel in each paddock of an electric fence.
data Options {
  file: cli.FileOrDash,  // the farm, or - for standard input
  budget: Dollars?,      // also rank the repairs, and pick the best for this much
  tries: Tries?,         // try every choice of repairs if there are at most N, or else search
}

type Tries = Int where it >= 1

Options is cli.Cli {
  file as "FILE", budget as "--budget DOLLARS", tries as "--tries N"
}

pub fn answer(text: Str, budget: Dollars? = none, tries: Tries? = none) -> Text {
  // Energizers that are joined, or that one repair would join, get no report, with or without a
  // budget. Nor does a reading that's at fault. Every other farm gets one.
  claim succeeds
    == (farm_file.parse(text) returns farm
      and safety.has_no_join_after_any_one(farm)
      and (farm.readings.is_empty() or readings.check(farm) succeeds))

  // Apart from the readings' table, it's all about the scaled farm, which has no readings.
  claim if succeeds {
    farm_file.parse(text) returns typed
      and scaling.of(typed) returns scaled
      and survey.of(scaled.farm) returns today
      and result
        == report.target(scaled.farm)
          + report.readings(scaled.farm, fit.rows(typed.readings, scaled, today))
          + fence_and_advice(scaled.farm, today, budget, tries)
  }

  // A farm without readings gets no table, and is reported as it was typed.
  claim if succeeds and farm_file.parse(text) returns farm and farm.readings.is_empty() {
    survey.of(farm) returns today
      and result == report.target(farm) + fence_and_advice(farm, today, budget, tries)
  }

  typed = farm_file.parse(text)
  safety.check_wiring(typed)
  scaled = scaling.of(typed)
  proof safety.same_wiring_same_joins(typed, scaled.farm)
  today = survey.of(scaled.farm)
  report.target(scaled.farm)
    + report.readings(scaled.farm, fit.rows(typed.readings, scaled, today))
    + fence_and_advice(scaled.farm, today, budget, tries)
}

fn fence_and_advice(farm: Farm, today: Survey, budget: Dollars?, tries: Tries?) -> Text {
  claim if safety.has_no_join_after_any_one(farm) { succeeds }

  // It's the report on that farm as it is today, and then the advice for that budget.
  claim if succeeds {
    match budget {
      none => result == report.fence(farm, today)
      some(dollars) => result
        == report.fence(farm, today)
          + "\n"
          + advice.of(farm, today.findings, dollars, tries else plan.usual_tries(farm))
    }
  }

  var output = report.fence(farm, today)
  if budget is some(dollars) {
    output += "\n" + advice.of(farm, today.findings, dollars, tries else plan.usual_tries(farm))
  }

  output
}

fn stop(exit_code: u8, message: Str) -> u8 {
  io.report(exit_code, "fence: {system.unquoted_line(message)}")
}

fn main() -> u8 {
  // It only writes an answer, and all of it if it exits with 0.
  claim before io.with_stdout { answer returned _ }
  claim every answer returned output {
    if result == 0 { io.printed() == output.bytes }
  }

  claim if answer failed _ { result == 1 and io.printed() == "".bytes }

  options = cli.read<Options>("fence") catch e { return cli.report(e) }
  bytes = io.reader_or_stdin(options.file.path()).read_all() catch e { return stop(2, "{e}") }
  text = bytes.utf8() else return stop(1, "refused: the file isn't UTF-8 text")
  output = answer(text, options.budget, options.tries) catch e { return stop(1, "refused: {e}") }
  io.with_stdout(add => add(output)) catch e { return stop(3, "the output is incomplete: {e}") }
  0
}
