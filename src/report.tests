import random
import ./plan { Amount, Shift, Topic }
import ./samples { plan_of, prompt_share, shift, tally_of, topic, with_current }
import ./search
import ./trials { Results }

fn morning(shifts: [Shift]) -> Plan {
  plan_of([topic("billing", [20.0, 0.0, 10.0], 180.0, 60.0)], shifts)
}

fn report_on(plan: Plan) -> Text {
  trials = Trials { seed: 1, days: 20 }
  render(plan, trials, search.staff(plan, trials, _ => {}))
}

// Returns the words of the last line that starts this way.
fn row(report: Str, start: Str) -> List<Text> {
  line = report.lines().last_where(line => line.starts_with(start)) else panic("no such line")
  line.words().map(word => Text(word))
}

test "a share is rounded down" {
  expect share(tally_of(79_999, 20_001), 2) == "79.99%"
  expect share(tally_of(79_999, 20_001), 1) == "79.9%"
  expect share(tally_of(1, 0), 2) == "100.00%" and share(tally_of(0, 0), 2) == "-"
}

test "a range is rounded outward" {
  expect share_range_text(Range { low: 0.79999, high: 0.80001 }) == "79.9-80.1%"
  expect share_range_text(Range { low: 0.0, high: 1.0 }) == "0.0-100.0%"
}

test "an agent counts for the part of a period that they work" {
  plan = morning([shift("07:00-08:45", [0], 9), shift("08:30-12:00", [0], 9)])
  expect List.filled_by(3, period => agents_on_duty(plan, [3, 1], period)) == [3.0, 2.5, 1.0]
}

test "a row has daily counts, the share and the wait, with their ranges" {
  var service = Service { total: tally_of(30, 10) }
  for prompt in [14.0, 16.0] { service.prompt.add_day(prompt, 20) }
  for waited in [100.0, 102.0] { service.wait_seconds.add_day(waited, 20) }
  expect service_cells(service, Target { percent: 80, within_seconds: 20 }, 2)
    == ["20.0", "15.0", "5.0", "0.0", "75.0%", "11.3-98.7%", "5.0 s", "4.4-5.9 s", "low"]
}

// Four days that are all alike, so that a row has one day's figures. Its range for Wait then has
// no width, and its range for Prompt is Wilson's for four days' calls, with t = 3.182. Its low end
// is at most 4/5 of the share, or 8/9 of it in a row that covers two even half hours.
fn four_days_of(day: Tally, even_half_hours: Int = 1) -> Service {
  var service = Service { day_to_peak_ratio: F64(even_half_hours) }
  for _ in 0..4 {
    service.total.add(day)
    service.prompt.add_day(F64(day.prompt), day.calls)
    service.wait_seconds.add_day(F64(day.waited_ms) / 1000.0, day.calls)
  }

  service
}

// For a plan with no current roster, whose results aren't printed.
const no_results = Results { whole_day: Service {}, by_period: [], by_topic: [] }

const two_skills = """
  \{
    "opens": "09:00",
    "target": \{ "percent": 72.5, "within_seconds": 30 },
    "topics": [
      \{ "name": "billing", "calls": [1, 1], "handling_seconds": 1, "patience_seconds": 1 },
      \{ "name": "repairs", "calls": [1, 1], "handling_seconds": 1, "patience_seconds": 1 }
    ],
    "shifts": [
      \{ "name": "unused", "hours": ["09:00-10:00"], "topics": ["billing"], "available": 6 },
      \{
        "name": "split", "hours": ["08:00-09:15", "09:30-12:00"],
        "topics": ["repairs", "billing"], "available": 5
      },
      \{ "name": "late", "hours": ["09:40-10:40"], "topics": ["repairs"], "available": 4 }
    ]
  }
  """

// The results are made up so that no two columns agree, and each figure can be checked by hand.
test "every figure is printed in its place" {
  day = tally_of(200, 40, late: 13, still_waiting: 3)
  staffing = Staffing {
    roster: [0, 2, 1],
    added: [
      Step { shift: 1, total: tally_of(1, 4, late: 1) },
      Step { shift: 2, total: tally_of(4, 2, late: 1, still_waiting: 1) },
      Step { shift: 1, total: day },
    ],
    results: Results {
      whole_day: four_days_of(day, 2),
      by_period: [
        four_days_of(tally_of(40, 19, late: 5)),
        four_days_of(tally_of(160, 21, late: 8, still_waiting: 3)),
      ],
      by_topic: [
        four_days_of(tally_of(110, 11, late: 6, still_waiting: 1), 2),
        four_days_of(tally_of(90, 29, late: 7, still_waiting: 2), 2),
      ],
    },
    current_results: no_results,
  }

  expect render(plan.parse(two_skills), Trials { seed: 7, days: 4 }, staffing) == """
    PASSING: 78.12% of calls were answered within 30 s. The target is 72.5%.
    The 95% confidence range is 69.4-82.0%. It includes the target, so other days could go either way.
    In 4 days (seed 7) there were 1,024 calls: 852 answered, 160 abandoned and 12 still waiting.

    Roster: 3 agents, 8.5 hours a day
    Shift  Hours                     Topics            Agents  Available
    split  08:00-09:15, 09:30-12:00  repairs, billing       2          5
    late   09:40-10:40               repairs                1          4

    Shifts in the order they were added
    Step  Shift  Prompt  Abandoned
    1     split   16.6%      66.7%
    2     late    50.0%      25.0%
    3     split   78.1%      15.6%

    By half hour, on an average day
    Period   Agents  Calls  Answered  Abandoned  Waiting  Prompt   95% range    Wait    95% range
    09:00       1.0   64.0      45.0       19.0      0.0   62.5%  50.0-71.5%   5.0 s    4.9-5.0 s  low
    09:30       2.7  192.0     168.0       21.0      3.0   83.3%  66.6-87.2%  30.7 s  30.7-30.8 s
    All day          256.0     213.0       40.0      3.0   78.1%  69.4-82.0%  24.3 s  24.2-24.3 s

    By topic, on an average day
    Topic    Agents  Calls  Answered  Abandoned  Waiting  Prompt   95% range    Wait    95% range
    billing       2  128.0     116.0       11.0      1.0   85.9%  76.3-90.2%  17.0 s  16.9-17.0 s
    repairs       3  128.0      97.0       29.0      2.0   70.3%  62.5-76.3%  31.6 s  31.6-31.7 s  low

    Prompt   the share of all calls answered within 30 s, marked "low" if it's under the target
    Wait     the mean time in the queue, including calls that were never answered
    Waiting  calls that were still in the queue when the lines closed
    Ranges are for the long-run average. Single days vary more.

    PASSING: 78.12% of calls were answered within 30 s. The target is 72.5%.\n
    """
}

test "agents who were taken off are listed after those added, and the step numbers carry on" {
  staffing = Staffing {
    roster: [1, 0, 0],
    added: [
      Step { shift: 1, total: tally_of(1, 4, late: 1) },
      Step { shift: 2, total: tally_of(4, 2, late: 2) },
      Step { shift: 0, total: tally_of(9, 0, late: 1) },
    ],
    taken_off: [Step { shift: 2, total: tally_of(7, 1) }, Step { shift: 1, total: tally_of(7, 2) }],
    results: Results { whole_day: four_days_of(tally_of(7, 2)), by_period: [], by_topic: [] },
    current_results: no_results,
  }

  expect render(plan.parse(two_skills), Trials { seed: 7, days: 4 }, staffing).contains("""
    Shifts in the order they were added
    Step  Shift   Prompt  Abandoned
    1     split    16.6%      66.7%
    2     late     50.0%      25.0%
    3     unused   90.0%       0.0%

    Spare agents taken off
    Step  Shift  Prompt  Abandoned
    4     late    87.5%      12.5%
    5     split   77.7%      22.2%

    By half hour
    """)
}

test "a roster that meets the target passes, and every period has a row" {
  report = report_on(morning([shift("08:00-09:30", [0], 9)]))
  expect report.starts_with("PASSING: 8") and not report.contains("FAILING")
  expect row(report, "08:30") == ["08:30", "3.0", "0.0", "0.0", "0.0", "0.0", "-", "-", "-", "-"]
  expect row(report, "09:00")[2..] != row(report, "All day")[2..]
  expect row(report, "billing")[2..] == row(report, "All day")[2..]
}

test "a failing roster says why it went no further" {
  short = report_on(morning([shift("08:00-09:30", [0], 1)]))
  expect short.starts_with("FAILING") and short.contains("There are no more agents to add.")
  expect short.lines().last() == short.lines().first()
  expect short.contains("Roster: 1 agent, 1.5 hours a day")

  uncovered = report_on(morning([shift("09:00-09:30", [0], 99)]))
  expect uncovered.starts_with("FAILING") and uncovered.contains("didn't lead to a pass")
  expect row(uncovered, "08:00").last() == "low"

  one_left = morning([shift("08:00-08:30", [0], 0), shift("09:00-09:30", [0], 2)])
  expect obstacle(one_left, [0, 1]).contains("didn't lead to a pass")
  expect obstacle(one_left, [0, 2]).contains("no more agents")

  expect report_on(morning([])).contains("Roster: nobody")
}

test "shifts may have any number of agents available, and unused ones aren't listed" {
  endless = Shift { ..shift("09:00-09:30", [0], 0), available: Int.max_value() }
  report = report_on(morning([endless, Shift { ..endless, name: "spare" }]))
  expect report.contains("didn't lead to a pass") and not report.contains("spare")
}

test "a result that could go either way says so" {
  plan = morning([shift("08:00-09:30", [0], 9)])
  trials = Trials { seed: 1, days: 20 }
  staffing = search.staff(plan, trials, _ => {})
  total = staffing.results.whole_day.total
  near = Target { ..plan.target, percent: Percent.units(total.prompt * 10_000 / total.calls) }
  expect render(Plan { ..plan, target: near }, trials, staffing).contains("either way")
  far = Target { ..plan.target, percent: each(50, 99) }
  expect not render(Plan { ..plan, target: far }, trials, staffing).contains("either way")
}

test "a name can't forge a line of the report" {
  plan = morning([Shift { ..shift("08:00-09:30", [0], 1), name: "x\nPASSING" }])
  expect not report_on(plan).contains("\nPASSING")
}

test "a perfect score may be luck too, and the report says so" {
  plan = Plan {
    ..morning([shift("08:00-09:30", [0], 99)]),
    target: Target { percent: 100, within_seconds: 20 },
  }

  report = report_on(plan)
  expect report.starts_with("PASSING: 100.00%")
  expect report.contains("-100.0%. It includes the target")
}

test "the warning is given just when the printed range includes the target" (prompt: u8, lost: u8) {
  plan = morning([])
  staffing = Staffing {
    roster: [],
    added: [],
    results: Results {
      whole_day: four_days_of(tally_of(Int(prompt) + 1, lost)),
      by_period: [],
      by_topic: [],
    },
    current_results: no_results,
  }

  // The ends are read back from the report, in hundredths of a percent.
  trials = Trials { seed: 1, days: 4 }
  printed = row(render(plan, trials, staffing), "The 95%")[5].trim_suffix("%.").replace(".", "")
  [low, high] = printed.split('-').map(end => 10 * (end.to_int() else panic("it's a number")))
    else panic("a range has two ends")
  for units in [low - 1, low, low + 1, high - 1, high, high + 1] {
    if not 0 < units <= 10_000 { continue }
    target = Target { ..plan.target, percent: Percent.units(units) }
    report = render(Plan { ..plan, target }, trials, staffing)
    expect report.contains("It includes the target") == (low <= units <= high)
  }
}

const steady = Promise { name: "steady", percent: 62.5, each_half_hour: true }

// Each half hour is given as a day's calls that count, and those that don't.
fn half_hours_of(counts: [(Int, Int)]) -> List<Service> {
  counts.map(((prompt, lost)) => four_days_of(tally_of(prompt, lost)))
}

test "promises are listed in the plan's order, with each half hour missed, or else the lowest" {
  promises: List<Promise> = [
    steady,
    Promise { name: "answered", percent: 70 },
    Promise { ..steady, name: "modest", percent: 10 },
    Promise { name: "bold", percent: 78.13 },
    Promise { ..steady, name: "quiet" },
    Promise { name: "silent", percent: 100 },
    Promise { ..steady, name: "unused", topic: 1 },
  ]

  topics = morning([]).topics + [topic("old", [0.0, 0.0, 0.0], 180.0, 60.0)]
  night = Plan { ..morning([]), opens: clock.ClockTime { minute: 23 * 60 }, topics, promises }
  half_hours = half_hours_of([(39, 25), (40, 24), (32, 32)])
  all_day = four_days_of(tally_of(200, 56), 2)
  no_calls = half_hours_of([(0, 0), (0, 0), (0, 0)])
  by_promise: List<List<Service>> = [
    half_hours,
    [all_day],
    half_hours,
    [all_day],
    no_calls,
    [Service {}],
    no_calls,
  ]
  expect promise_table(night, by_promise) == """
    Promises
    Promise   Period   Promised  Reached   95% range
    steady    23:00       62.5%   60.93%  48.7-70.1%  missed
    steady    00:00       62.5%   50.00%  40.0-60.0%  missed
    answered  All day       70%   78.12%  69.4-82.0%  narrow
    modest    00:00         10%   50.00%  40.0-60.0%
    bold      All day    78.13%   78.12%  69.4-82.0%  missed
    quiet     23:00       62.5%        -           -  untested
    quiet     00:00       62.5%        -           -  untested
    silent    All day      100%        -           -  untested
    unused    All day     62.5%        -           -\n
    """
}

// Lists the half hours that get a row, on a day that expects no calls, so that none is untested.
fn shown_of(counts: [(Int, Int)]) -> List<Int> {
  plan = plan_of([topic("t", List.filled(counts.size, 0.0), 1.0, 1.0)], [])
  parts_to_show(plan, steady, half_hours_of(counts)).map(shown => shown.part)
}

test "the lowest half hour has calls, goes by exact shares, and is the earliest on a tie" {
  expect shown_of([(0, 0), (9, 0), (4, 0)]) == [1]
  expect shown_of([(9, 1), (6, 2), (0, 0), (3, 1)]) == [1]
  expect shown_of([(1000, 1), (999, 1)]) == [1]
}

fn marked_row(promise: Promise, service: Service) -> Row {
  promise_row(promise, "", service, mark_of(morning([]), promise, Scope {}, service))
}

test "a kept row is narrow just when its printed range includes the promise" {
  // The range is 69.44 to 81.9%, so its low end is printed as 69.4.
  service = four_days_of(tally_of(200, 56), 2)
  expect marked_row(Promise { ..steady, percent: 69.4 }, service).last() == "narrow"
  expect marked_row(Promise { ..steady, percent: 69.39 }, service).last() == "69.4-82.0%"
}

test "a row with calls on just one day has no range, but can still be missed" {
  (prompt, cells) = each((5, "62.50% -"), (4, "50.00% - missed"))
  var service = Service { total: tally_of(prompt, 8 - prompt) }
  service.prompt.add_day(F64(prompt), 8)
  expect marked_row(steady, service)[3..].join(" ") == cells
}

test "a promise's name can't forge a line of the report" {
  plan = Plan { ..morning([]), promises: [Promise { ..steady, name: "x\nPASSING" }] }
  expect not report_on(plan).contains("\nPASSING")
}

// A report on a roster that has agents left, and whose promises cover all of the day's calls.
fn report_with(target: Percent, promised: [Percent]) -> Text {
  plan = Plan {
    ..morning([shift("08:00-09:30", [0], 9)]),
    target: Target { percent: target, within_seconds: 20 },
    promises: promised.map(percent => Promise { name: "p", percent }),
  }

  whole_day = four_days_of(tally_of(200, 56), 2)
  by_promise = List.filled(promised.size, List.filled(1, whole_day))
  results = Results { whole_day, by_period: [], by_topic: [], by_promise }
  staffing = Staffing { roster: [1], added: [], results, current_results: no_results }
  render(plan, Trials { seed: 1, days: 4 }, staffing)
}

test "a pass needs the target and every promise" {
  (target, promised, label, kept) = each(
    (75, 78, "PASSING", 2),
    (75, 79, "FAILING", 1),
    (80, 78, "FAILING", 2),
    (80, 79, "FAILING", 1),
  )
  report = report_with(Percent.units(target * 100), [10, Percent.units(promised * 100)])
  verdict = "{label}: 78.12% of calls were answered within 20 s. The target is {target}%. "
    + "Promises kept: {kept} of 2."
  expect report.lines().first() == verdict and report.lines().last() == verdict
  expect report.contains("didn't lead to a pass") == (label == "FAILING")

  // The range includes both targets.
  expect report.contains("either way") == (kept == 2)
}

test "the current roster only passes if it meets the target and keeps every promise" {
  (target, promised, ending) = each(
    (75, 78, "passes at 78.12%. Promises kept: 1 of 1."),
    (75, 79, "fails at 78.12%. Promises kept: 0 of 1."),
    (80, 78, "fails at 78.12%. Promises kept: 1 of 1."),
  )

  plan = Plan {
    ..with_current(morning([shift("07:00-09:30", [0], 9)]), [1]),
    target: Target { percent: Percent.units(target * 100), within_seconds: 20 },
    promises: [Promise { name: "p", percent: Percent.units(promised * 100) }],
  }

  whole_day = four_days_of(tally_of(200, 56))
  results = Results { whole_day, by_period: [], by_topic: [], by_promise: [[whole_day]] }
  expect current_line(plan, results) == "The current roster (1 agent, 2.5 hours a day) {ending}\n"
}

// The current roster just misses the target. One agent is added, and both late ones then go.
fn report_from_current() -> Text {
  day = tally_of(7, 2)
  staffing = Staffing {
    roster: [0, 2, 0],
    added: [Step { shift: 1, total: tally_of(9, 1) }],
    taken_off: [Step { shift: 2, total: tally_of(7, 1) }, Step { shift: 2, total: day }],
    results: Results { ..no_results, whole_day: four_days_of(day) },
    current_results: Results { ..no_results, whole_day: four_days_of(tally_of(72_499, 27_501)) },
  }

  render(with_current(plan.parse(two_skills), [0, 1, 2]), Trials { seed: 7, days: 4 }, staffing)
}

test "the current roster's own result follows the count of calls, rounded down" {
  expect report_from_current().starts_with("PASSING: 77.77%")
  expect report_from_current().contains("""
    In 4 days (seed 7) there were 36 calls: 28 answered, 8 abandoned and 0 still waiting.
    The current roster (3 agents, 5.8 hours a day) fails at 72.49%.

    Roster: 2 agents, 7.5 hours a day
    """)
}

test "the roster's table accounts for every current agent, even on a shift that was emptied" {
  expect report_from_current().contains("""
    Roster: 2 agents, 7.5 hours a day
    Shift  Hours                     Topics            Current  Agents  Available
    split  08:00-09:15, 09:30-12:00  repairs, billing        1       2          5
    late   09:40-10:40               repairs                 2       0          4

    Shifts in the order they were added
    Step  Shift  Prompt  Abandoned
    1     split   90.0%      10.0%

    Spare agents taken off
    Step  Shift  Prompt  Abandoned
    2     late    87.5%      12.5%
    3     late    77.7%      22.2%
    """)
}

// Returns the words of each row in the table whose title starts this way, if there is one.
fn table_rows(report: Str, title: Str) -> List<Row> {
  section = report.split_text("\n\n").first_where(text => text.starts_with(title)) else return []
  section.lines()[2..].map(line => line.words().map(word => Text(word)))
}

test "the printed roster is the current one, changed by just the printed steps" {
  current: List<Size> = [each(0, 1, 4), each(0, 3), each(1, 4)]
  shifts = ["08:00-09:30", "08:00-08:30", "09:00-12:00"].map(hours => shift(hours, [0], 4))
  report = report_on(with_current(morning(shifts), current))
  (added, taken_off) = (table_rows(report, "Shifts in"), table_rows(report, "Spare agents"))
  for index, step in added + taken_off { expect step[0] == "{index + 1}" }

  var expected = List<Row>()
  for index, Shift { name, .. } in shifts {
    change = added.count(step => step[1] == name) - taken_off.count(step => step[1] == name)
    if current[index] == 0 and change == 0 { continue }
    expected.push([name, name, "billing", "{current[index]}", "{current[index] + change}", "4"])
  }

  expect table_rows(report, "Roster") == expected
}

// Half hours may expect no calls, or so few that they often get none. The lines may open late at
// night, so that the order from opening isn't the clock's.
fn sparse_plan(edit rng: random.Rng) -> Plan {
  topics = ["a", "b"].map(name => {
    calls: List<Amount> = List.filled_by(3, _ => [0.0, 0.0, 1e-300, 0.2, 8.0][rng.below(5)])
    topic(name, calls, 200.0, 60.0)
  })

  promises = List.filled_by(3, index => {
    var promise = Promise { name: "p{index}", percent: 70, each_half_hour: rng.below(3) > 0 }
    if rng.below(3) > 0 { promise.topic = rng.below(2) }
    promise
  })

  opens = clock.ClockTime { minute: [8 * 60, 23 * 60][rng.below(2)] }
  Plan { ..plan_of(topics, [shift("08:00-09:00", [0, 1], Size(rng.below(4)))]), opens, promises }
}

fn model_expects_calls(plan: Plan, promise: Promise, part: Int) -> Bool {
  for index, Topic { calls, .. } in plan.topics {
    if promise.topic is some(only) and only != index { continue }
    for period, expected in calls {
      if expected > 0.0 and (period == part or not promise.each_half_hour) { return true }
    }
  }

  false
}

// Of the parts that had calls, lists those that missed 70%, or else the first with the lowest
// share.
fn model_rows_with_calls(parts: [Service]) -> List<Int> {
  had_calls = List.filled_by(parts.size, part => part).filter(part => parts[part].total.calls > 0)
  missed = had_calls.filter(part => parts[part].total.prompt * 10 < parts[part].total.calls * 7)
  lowest = had_calls.min_by(part => prompt_share(parts[part].total) else panic("it had calls"))
  if missed.is_empty() and lowest is some(part) { [part] } else { missed }
}

test "a promise is marked untested just where it expected calls and had none" (seed: Int) {
  var rng = random.new(seed)
  (plan, trials) = (sparse_plan(edit rng), Trials { seed, days: 3 })
  staffing = search.staff(plan, trials, _ => {})
  printed = table_rows(render(plan, trials, staffing).replace("All day", "day"), "Promises")
  for index, promise in plan.promises {
    parts = staffing.results.by_promise[index]
    periods = List.filled_by(parts.size, part => {
      if promise.each_half_hour { "{plan.period_start(part)}" } else { "day" }
    })

    var untested = List<Row>()
    for part, service in parts {
      if service.total.calls == 0 and model_expects_calls(plan, promise, part) {
        untested.push([promise.name, periods[part], "70%", "-", "-", "untested"])
      }
    }

    rows = printed.filter(cells => cells[0] == promise.name)
    expect rows.filter(cells => cells.has("untested")) == untested

    // They don't take the place of the rows that had calls, and all are in order from opening.
    with_calls = model_rows_with_calls(parts).map(part => periods[part])
    shown = periods.filter(at => with_calls.has(at) or untested.any(cells => cells[1] == at))
    if shown.is_empty() {
      expect rows.map(cells => cells.join(" ")) == ["{promise.name} day 70% - -"]
    } else {
      expect rows.map(cells => cells[1]) == shown
    }
  }
}

test "a failing report's reason is true of the printed roster, on the report's own days" {
  has_promises = each(false, true)
  var reasons = Set<Text>()
  for seed in 0..300 {
    var rng = random.new(seed), plan = sparse_plan(edit rng)
    plan.shifts[0].available = rng.below(9)
    if not has_promises { plan.promises = [] }
    trials = Trials { seed, days: 3 }
    staffing = search.staff(plan, trials, _ => {})
    if staffing.results.meets(plan) { continue }

    // The reason comes just before the count of calls.
    lines = render(plan, trials, staffing).lines()
    reason = lines[(lines.find_where(line => line.starts_with("In ")) else panic("it's there")) - 1]
    has_more = staffing.roster[0] < plan.shifts[0].available
    one_more = trials.measure(plan, [Size(staffing.roster[0] + 1)])
    reasons.add(reason)
    expect match reason {
      "There are no more agents to add." => not has_more
      "Adding more of the available shifts didn't lead to a pass." =>
        has_more and not one_more.meets(plan)
      else => panic("say here what this reason means: {reason}")
    }
  }

  expect reasons.size == 2
}
