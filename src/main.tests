// These tests run the real main on a simulated machine.
import unix { FakeStderr, Stderr }
import server/scenarios { CommandResult, run_command }
import ./samples

const weekday: [u8] = embed "../examples/weekday.json"

// The owner's plans, each in NAME.json. Unless it's refused, its whole report is in NAME.txt.
const cases = embed "cases/"

const small = """
  \{
    "opens": "23:30",
    "target": \{ "percent": 80, "within_seconds": 20 },
    "topics": [
      \{
        "name": "billing", "calls": [12, 6], "handling_seconds": 180, "patience_seconds": 60,
        "call_back": \{ "percent": 30, "after_seconds": 300 }
      }
    ],
    "shifts": [\{ "name": "night", "hours": ["22:00-06:00"], "topics": ["billing"], "available": 9 }]
  }
  """

fn with_tool(scene: fn()) {
  files: [(Str, [u8])] = [("weekday.json", weekday), ("small.json", small)]
  scenarios.run(main, autostart: false, files: files, scene)
}

fn case_file(name: Str) -> Text {
  (_, bytes) = cases.first_where(file => file.0 == name) else panic("no such case")
  bytes.utf8() else panic("a case is text")
}

fn expect_case(name: Str, options: Str, exit_code: Int) {
  with_tool(() => {
    expect run_command("- {options}", input: case_file("{name}.json"))
      == CommandResult { exit_code, stdout: case_file("{name}.txt") }
  })
}

fn refusal(message: Str) -> CommandResult {
  CommandResult { exit_code: 2, stderr: "staffing: {message}\n" }
}

fn expect_refusal(name: Str, options: Str, message: Str) {
  with_tool(() => {
    expect run_command("- {options}", input: case_file("{name}.json")) == refusal(message)
  })
}

test "a roster that meets the target exits with 0" with scenarios {
  with_tool(() => {
    run = run_command("small.json --days 5")
    expect run.exit_code == 0 and run.stderr == "" and run.stdout.starts_with("PASSING")
    expect run.stdout.contains("\n23:30 ") and run.stdout.contains("\n00:00 ")
  })
}

test "a roster that misses it is labeled, and exits with 1" with scenarios {
  with_tool(() => {
    run = run_command("- --days 5", input: small.replace(`"available": 9`, `"available": 1`))
    expect run.exit_code == 1 and run.stderr == "" and run.stdout.starts_with("FAILING")
  })
}

test "further shifts that don't lead to a pass aren't reported" with scenarios {
  expect_case("further_shifts_fail", "--days 5 --seed 6", 1)
}

test "an agent whom later ones made needless is taken off" with scenarios {
  expect_case(each("made_needless", "three_to_two", "with_call_backs"), "--days 20", 0)
}

test "an agent stays if only the report days could do without them" with scenarios {
  expect_case("lucky", "--days 20", 0)
}

test "agents who only shortened waits are taken off, but not a topic's last" with scenarios {
  expect_case("only_shortened_waits", "--days 10 --seed 2", 0)
}

test "an agent stays if the others who know a topic go home before its calls" with scenarios {
  expect_case("last_on_duty", "", 0)
}

test "an agent stays to cover a break, but not a half hour that expects no calls" with scenarios {
  expect_case("break_cover", "--days 20", 0)
}

test "nobody is taken off a failing roster" with scenarios {
  expect_case("failing", "--days 10 --seed 2", 1)
}

test "shifts are added until the promises are kept, and spare agents go" with scenarios {
  expect_case(each("promise_each_half_hour", "promise_one_topic", "promises_three"), "--days 20", 0)
}

test "a promise is kept on a quiet line" with scenarios {
  expect_case("promise_quiet_line", "--days 5", 0)
}

test "a promise that can't be kept fails, with each half hour named" with scenarios {
  expect_case("promise_missed", "--days 20", 1)
}

test "a promised half hour that expects calls but had none is untested, and kept" with scenarios {
  expect_case("promise_untested", "", 0)
}

test "untested rows join a promise's others, unless no calls are expected" with scenarios {
  expect_case("promises_untested_and_missed", "--days 10", 1)
}

test "a roster that keeps its promises but misses the target fails" with scenarios {
  expect_case("promises_kept_target_missed", "--days 20", 1)
}

test "a roster that meets the target but misses a promise exits with 1" with scenarios {
  promises = `"promises": [{"name": "all", "percent": 100}], "shifts"`
  input = small.replace(`"available": 9`, `"available": 3`).replace(`"shifts"`, promises)
  with_tool(() => {
    run = run_command("- --days 20", input: input)
    expect run.exit_code == 1 and run.stdout.starts_with("FAILING: 9")
  })
}

test "an empty list of promises changes nothing" with scenarios {
  expect_case("promises_empty", "--days 20", 0)
}

test "a promise on an unknown topic is bad input" with scenarios {
  message = `-: promise "quick sales" has the unknown topic "refunds"`
  expect_refusal("promise_unknown_topic", "", message)
}

test "shifts are added to a current roster that misses the target or a promise" with scenarios {
  name = each("current_too_few", "current_misses_promise", "current_with_spare")
  expect_case(name, "--days 20", 0)
}

test "nothing is added to a current roster that passes" with scenarios {
  expect_case("current_passes", "--days 20", 0)
}

test "a failing roster keeps every current agent" with scenarios {
  expect_case(each("current_no_more", "current_idle_desk"), "--days 20", 1)
}

test "a current roster of nobody changes nothing" with scenarios {
  expect_case("current_all_zero", "--days 20", 0)
}

test "a negative number of current agents is bad input" with scenarios {
  message = `-: "shifts[1].current": must be at least 0, and not too large`
  expect_refusal("current_negative", "--days 20", message)
}

test "a plan may have 10,000 current agents" with scenarios {
  expect_case("current_most", "--days 2", 1)
}

test "more current agents than that is bad input" with scenarios {
  input = case_file("current_most.json").replace("4000", each("4001", "72057594037927936"))
  with_tool(() => {
    expect run_command("- --days 2", input: input)
      == refusal(`-: "shifts[1].current": takes the plan over the limit of 10,000 current agents`)
  })
}

test "calls that come in a rush get a range that's wide enough to warn" with scenarios {
  expect_case("rush", "--days 20 --seed 7", 0)
}

test "each topic's and promise's range goes by its own busiest half hour" with scenarios {
  expect_case("rush_with_promises", "--days 10", 0)
}

test "the lines and the shifts may run past midnight" with scenarios {
  expect_case("past_midnight", "--days 10 --seed 3", 0)
}

test "a topic that expects calls keeps someone who knows it, whatever their hours" with scenarios {
  expect_case("known_but_off_duty", "--days 10", 0)
}

test "a topic that no shift knows only shows in the table of topics" with scenarios {
  expect_case("topic_without_shift", "--days 10", 1)
}

test "with nobody available, the roster is empty and fails" with scenarios {
  expect_case("nobody_available", "--days 5", 1)
}

test "calls on just one day give a verdict, but no ranges" with scenarios {
  expect_case("calls_on_one_day", "--days 2 --seed 4", 0)
}

test "if nobody calls, there's no verdict" with scenarios {
  expect_refusal("nobody_called", "--days 5", "nobody called in 5 days, so try a larger --days")
}

test "more current agents than are available is bad input" with scenarios {
  message = `-: shift "desk" has 3 current agents, but only 2 available`
  expect_refusal("current_above_available", "--days 5", message)
}

test "hours that overlap after midnight are bad input" with scenarios {
  message = `-: shift "night" has hours that overlap: 22:00-06:00 and 05:30-07:00`
  expect_refusal("overlapping_hours", "--days 5", message)
}

test "the seed decides the callers" with scenarios {
  with_tool(() => {
    first = run_command("small.json --days 5 --seed 7")
    expect run_command("small.json --days 5 --seed 7") == first
    expect run_command("small.json --days 5 --seed 8").stdout.lines()[0] != first.stdout.lines()[0]
  })
}

test "it plays 100 days with seed 1, unless it's told otherwise" with scenarios {
  with_tool(() => {
    expect run_command("small.json").stdout.contains("\nIn 100 days (seed 1) ")
    expect run_command("small.json --days 3 --seed 9").stdout.contains("\nIn 3 days (seed 9) ")
  })
}

test "progress is only shown on a terminal, after two seconds" with Stderr = FakeStderr.new() {
  (elapsed, is_terminal, lines) = each((3s, true, 1), (3s, false, 0), (2s, true, 0))
  Terminal.is_terminal.answer_next(is_terminal)
  show_progress([Step { shift: 0, total: samples.tally_of(3, 1) }], elapsed)
  expect Stderr.bytes.utf8() == "step 1: 75.0% answered promptly\n".repeat(lines)
}

test "the example plan is valid" { expect plan.parse(weekday).periods == 20 }

test "bad input exits with 2, and prints no report" with scenarios {
  with_tool(() => {
    expect run_command("none.json") == refusal("none.json: no such file or folder")
    expect run_command("-", input: small.replace(`["billing"]`, `["sales"]`))
      == refusal(`-: shift "night" has the unknown topic "sales"`)
    expect run_command("- --days 5", input: small.replace("[12, 6]", "[1e-30]"))
      == refusal("nobody called in 5 days, so try a larger --days")

    run = run_command(each("", "-", "small.json --days 1", "small.json --seed x", "--nope"))
    expect run.exit_code == 2 and run.stdout == ""
  })
}

const digits = ascii_set("0123456789")

// A plan that has every field, with a # before each number.
const all_numbers = """
  \{
    "opens": "09:00",
    "target": \{ "percent": #80, "within_seconds": #20 },
    "topics": [
      \{
        "name": "help", "calls": [#12], "handling_seconds": #180, "patience_seconds": #60,
        "call_back": \{ "percent": #30, "after_seconds": #300 }
      }
    ],
    "shifts": [
      \{ "name": "day", "hours": ["09:00-09:30"], "topics": ["help"], "available": #9, "current": #1 }
    ],
    "promises": [\{ "name": "quick", "percent": #70, "within_seconds": #40 }]
  }
  """

test "whichever two of a plan's numbers are huge, it gets a report or a refusal" with scenarios {
  huge = each("1000000000000", "72057594037927936", "9223372036854775807")
  pieces = all_numbers.split('#').list()
  with_tool(() => {
    for second in 1..pieces.size {
      for first in 1..=second {
        input = List
          .filled_by(pieces.size, at => {
            piece = pieces[at]
            if at == first or at == second {
              huge + piece[piece.skip(0, digits)..]
            } else {
              Text(piece)
            }
          })
          .join("")

        run = run_command("- --days 2", input: input)
        expect match run.exit_code {
          0 => run.stdout.starts_with("PASSING")
          1 => run.stdout.starts_with("FAILING")
          2 => run.stdout == "" and run.stderr.starts_with("staffing: -: ")
          else => false
        }
      }
    }
  })
}
