// staffing PLAN [--days N] [--seed N]

import cli
import io
import system
import unix { Terminal }
import ./plan
import ./report
import ./search
import ./staffing { Step }
import ./trials { DayCount, Trials }

// Simulates a call center, and adds shifts until enough calls are answered promptly.
// Exits with 0 if the roster meets the target and any promises, and with 1 if it's failing.
data Options {
  plan: cli.FileOrDash,  // a JSON file of topics, shifts and the target, or - for standard input
  days: DayCount = 100,  // how many days each roster is tested on
  seed: Int = 1,         // another seed gives other callers
}

Options is cli.Cli { plan as "PLAN" }

table Exit    | code: u8 {
  passing     | 0
  failing     | 1
  bad_input   | 2
  lost_output | 3
}

fn stop(exit: Exit, message: Str) -> u8 {
  io.report(exit.code, "staffing: {system.unquoted_line(message)}")
}

// A large plan can take minutes, so someone at a terminal is shown that it's moving.
fn show_progress(steps: [Step], elapsed: Duration) {
  if elapsed > 2s and Terminal.is_terminal(:error) and steps.last() is some(step) {
    io.print_error("step {steps.size}: {report.share(step.total, 1)} answered promptly")
  }
}

fn main() -> u8 {
  // A report is for the plan that was read, and has its own roster's results on the days asked for.
  claim before report.render(reported, days, staffed) {
    last plan.parse returned read
      and identical(reported, read)
      and any cli.read<Options>(_, _, _, _, _) returned asked {
        days.seed == asked.seed and days.days == asked.days
      }
      and identical(staffed.results, days.measure(reported, staffed.roster))
  }

  // The current roster's results are its own too, and are for those same days.
  claim before report.render(reported, days, staffed) {
    identical(staffed.current_results, days.measure(reported, reported.current_roster()))
  }

  // The final roster is the one that the search chose for that plan.
  claim before report.render(reported, _, staffed) {
    last search.staff(searched, _, _) returned chosen
      and identical(searched, reported)
      and identical(chosen, staffed)
  }

  // Once a report is written, it's all that was printed, and the exit code agrees with its label.
  claim not (io.write_stdout returned _) or any report.render(_, _, _) returned text {
    io.printed() == text.bytes and result == if text.starts_with("PASSING") { 0 } else { 1 }
  }

  // Without a report, the exit code can't be taken for a verdict, unless it's the 0 of --help.
  claim result >= 2 or io.write_stdout returned _ or cli.read<Options> failed _

  options = cli.read<Options>("staffing") catch e { return cli.report(e) }
  source = io.reader_or_stdin(options.plan.path()).read_all() catch e {
    return stop(:bad_input, "{options.plan.text()}: {e.reason}")
  }

  given = plan.parse(source) catch e {
    return stop(:bad_input, "{options.plan.text()}: {e.message}")
  }

  trials = Trials { seed: options.seed, days: options.days }
  started = Clock.monotonic()
  staffing = search.staff(given, trials, steps => show_progress(steps, Clock.monotonic() - started))
  if staffing.results.whole_day.total.calls == 0 {
    return stop(:bad_input, "nobody called in {trials.days} days, so try a larger --days")
  }

  io.write_stdout(report.render(given, trials, staffing)) catch e {
    return stop(:lost_output, "the report is incomplete: {e.reason}")
  }

  if staffing.results.meets(given) { Exit.passing.code } else { Exit.failing.code }
}
