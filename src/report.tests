import ./plan { Percent, Shift }
import ./samples { plan_of, shift, tally_of, topic }

fn morning(shifts: [Shift]) -> Plan {
  plan_of([topic("billing", [20.0, 0.0, 10.0], 180.0, 60.0)], shifts)
}

fn report_on(plan: Plan) -> Text {
  trials = Trials { seed: 1, days: 20 }
  render(plan, trials, search.staff(plan, trials, _ => {}))
}

// Returns the words of the last line that starts this way.
fn row(report: Str, start: Str) -> List<Text> {
  line = report.lines().last_where(line => line.starts_with(start)) else panic("no such line")
  line.words().map(word => Text(word))
}

test "a share is rounded down" {
  expect share(tally_of(79_999, 20_001), 2) == "79.99%"
  expect share(tally_of(79_999, 20_001), 1) == "79.9%"
  expect share(tally_of(1, 0), 2) == "100.00%" and share(tally_of(0, 0), 2) == "-"
}

test "a range is rounded outward" {
  expect share_range(Range { low: 0.79999, high: 0.80001 }) == "79.9-80.1%"
  expect share_range(Range { low: 0.0, high: 1.0 }) == "0.0-100.0%"
}

test "an agent counts for the part of a period that they work" {
  plan = morning([shift("07:00-08:45", [0], 9), shift("08:30-12:00", [0], 9)])
  expect List.filled_by(3, period => agents_on_duty(plan, [3, 1], period)) == [3.0, 2.5, 1.0]
}

test "a row has daily counts, the share and the wait, with their ranges" {
  var service = Service { total: tally_of(30, 10) }
  for prompt in [14.0, 16.0] { service.prompt.add_day(prompt, 20) }
  for waited in [100.0, 102.0] { service.wait_seconds.add_day(waited, 20) }
  expect service_cells(service, Target { percent: 80, within_seconds: 20 }, 2)
    == ["20.0", "15.0", "5.0", "0.0", "75.0%", "11.3-98.7%", "5.0 s", "4.4-5.9 s", "low"]
}

test "a roster that meets the target passes, and every period has a row" {
  report = report_on(morning([shift("08:00-09:30", [0], 9)]))
  expect report.starts_with("PASSING: 8") and not report.contains("FAILING")
  expect row(report, "08:30") == ["08:30", "3.0", "0.0", "0.0", "0.0", "0.0", "-", "-", "-", "-"]
  expect row(report, "09:00")[2..] != row(report, "All day")[2..]
  expect row(report, "billing")[2..] == row(report, "All day")[2..]
}

test "a failing roster says why it went no further" {
  short = report_on(morning([shift("08:00-09:30", [0], 1)]))
  expect short.starts_with("FAILING") and short.contains("There are no more agents to add.")
  expect short.lines().last() == short.lines().first()
  expect short.contains("Roster: 1 agent, 1.5 hours a day")

  uncovered = report_on(morning([shift("09:00-09:30", [0], 99)]))
  expect uncovered.starts_with("FAILING") and uncovered.contains("didn't raise the share")
  expect row(uncovered, "08:00").last() == "low"

  expect report_on(morning([])).contains("Roster: nobody")
}

test "shifts may have any number of agents available, and unused ones aren't listed" {
  endless = Shift { ..shift("09:00-09:30", [0], 0), available: Int.max_value() }
  report = report_on(morning([endless, Shift { ..endless, name: "spare" }]))
  expect report.contains("didn't raise the share") and not report.contains("spare")
}

test "a result that could go either way says so" {
  plan = morning([shift("08:00-09:30", [0], 9)])
  trials = Trials { seed: 1, days: 20 }
  staffing = search.staff(plan, trials, _ => {})
  total = staffing.results.whole_day.total
  near = Target { ..plan.target, percent: Percent.units(total.prompt * 10_000 / total.calls) }
  expect render(Plan { ..plan, target: near }, trials, staffing).contains("either way")
  far = Target { ..plan.target, percent: 50 }
  expect not render(Plan { ..plan, target: far }, trials, staffing).contains("either way")
}

test "a name can't forge a line of the report" {
  plan = morning([Shift { ..shift("08:00-09:30", [0], 1), name: "x\nPASSING" }])
  expect not report_on(plan).contains("\nPASSING")
}
