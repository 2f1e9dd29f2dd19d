// Writes the verdict, the roster and the tables that a manager reads.

import unicode { Align }
import ./clock
import ./estimate { Range }
import ./plan { Percent, Plan, Promise, Scope, Target }
import ./staffing { Staffing, Step }
import ./tally { Tally }
import ./trials { Results, Service, Trials }

type Row = List<Text>

// Stands in for a figure that there were too few calls to work out.
const no_figure = "-"

pub fn render(plan: Plan, trials: Trials, staffing: Staffing) -> Text {
  // The report opens with PASSING just when the roster meets the target and keeps every promise,
  // and else with FAILING.
  claim result.starts_with("PASSING") == staffing.results.meets(plan)
  claim result.starts_with("FAILING") == not staffing.results.meets(plan)

  total = staffing.results.whole_day.total
  label = if staffing.results.meets(plan) { "PASSING" } else { "FAILING" }
  verdict = "{label}: {share(total, 2)} of calls were answered within "
    + "{plan.target.within_seconds} s. "
    + "The target is {percent_text(plan.target.percent)}.{kept_count(plan, staffing.results)}\n"
  sections = [
    summary(plan, trials, staffing),
    promise_table(plan, staffing.results.by_promise),
    roster_table(plan, staffing.roster),
    step_table("Shifts in the order they were added", plan, staffing.added, 1),
    step_table("Spare agents taken off", plan, staffing.taken_off, staffing.added.size + 1),
    period_table(plan, trials, staffing),
    topic_table(plan, trials, staffing),
    legend(plan.target),
    verdict,  // again, since the top of a long report scrolls away
  ]

  verdict + sections.filter(section => not section.is_empty()).join("\n")
}

fn kept_count(plan: Plan, results: Results) -> Text {
  if plan.promises.is_empty() { return "" }
  " Promises kept: {results.promises_kept(plan)} of {plan.promises.size}."
}

fn summary(plan: Plan, trials: Trials, staffing: Staffing) -> Text {
  whole_day = staffing.results.whole_day
  total = whole_day.total
  var text = ""
  if whole_day.prompt_range() is some(range) {
    text.add("The 95% confidence range is {share_range_text(range)}.")
    keeps_promises = staffing.results.promises_kept(plan) == plan.promises.size
    if keeps_promises and printed_range_includes(range, plan.target.percent) {
      text.add(" It includes the target, so other days could go either way.")
    }

    text.add("\n")
  }

  if not staffing.results.meets(plan) { text.add(obstacle(plan, staffing.roster)) }
  text
    + "In {trials.days.with_commas()} days (seed {trials.seed}) there were "
    + "{total.calls.with_commas()} calls: {total.answered.with_commas()} answered, "
    + "{total.abandoned.with_commas()} abandoned and "
    + "{total.still_waiting.with_commas()} still waiting.\n"
    + current_line(plan, staffing.current_results)
}

fn current_line(plan: Plan, results: Results) -> Text {
  if not plan.has_current_roster() { return "" }
  outcome = if results.meets(plan) { "passes" } else { "fails" }
  "The current roster ({agents_and_hours(plan, plan.current_roster())}) {outcome} at "
    + "{share(results.whole_day.total, 2)}.{kept_count(plan, results)}\n"
}

// Says why a failing roster wasn't taken any further.
fn obstacle(plan: Plan, roster: [Size]) -> Text {
  for index, shift in plan.shifts {
    if roster[index] < shift.available {
      return "Adding more of the available shifts didn't lead to a pass.\n"
    }
  }

  "There are no more agents to add.\n"
}

type Mark = missed | narrow | untested

// One of a promise's parts, by its position, that gets a row.
data ShownPart { part: Int, mark: Mark? }

fn promise_table(plan: Plan, by_promise: [List<Service>]) -> Text {
  if plan.promises.is_empty() { return "" }
  var rows: List<Row> = [["Promise", "Period", "Promised", "Reached", "95% range"]]
  for index, promise in plan.promises {
    services = by_promise[index]
    shown = parts_to_show(plan, promise, services)
    if shown.is_empty() { rows.push(promise_row(promise, "All day", Service {}, none)) }
    for ShownPart { part, mark } in shown {
      period = promise.scope_of(part).period.map(only => "{plan.period_start(only)}") else "All day"
      rows.push(promise_row(promise, period, services[part], mark))
    }
  }

  format_table("Promises", rows, 2)
}

spec fn is_expected(plan: Plan, promise: Promise, part: Int) -> Bool {
  any index, topic in plan.topics {
    (promise.topic is none or promise.topic == index) and any period, calls in topic.calls {
      calls > 0.0 and if promise.each_half_hour { period == part } else { period < plan.periods }
    }
  }
}

// Lists the parts that were missed or untested, and the lowest, in order from opening. If any was
// missed then so was the lowest. It's empty if the promise neither expected calls nor had any.
fn parts_to_show(plan: Plan, promise: Promise, services: [Service]) -> List<ShownPart> {
  claim every part, service in services {
    if not service.total.keeps(promise) { result.has(ShownPart { part, mark: :missed }) }
  }

  claim every part, service in services {
    result.has(ShownPart { part, mark: :untested })
      == (service.total.calls == 0 and is_expected(plan, promise, part))
  }

  lowest = lowest_part(services)
  var shown = List<ShownPart>()
  for part, service in services {
    invariant every earlier in shown {
      0 <= earlier.part < part
        and if earlier.mark == :untested {
          services[earlier.part].total.calls == 0 and is_expected(plan, promise, earlier.part)
        }
    }

    mark = mark_of(plan, promise, promise.scope_of(part), service)
    if mark == :missed or mark == :untested or lowest == part {
      shown.push(ShownPart { part, mark })
    }
  }

  shown
}

// Of the parts that had calls, returns the earliest with the lowest share.
fn lowest_part(services: [Service]) -> Int? {
  var lowest: Int? = none
  for part, Service { total, .. } in services {
    if total.calls == 0 { continue }
    if lowest is some(other) and not total.has_lower_share(services[other].total) { continue }
    lowest = part
  }

  lowest
}

fn mark_of(plan: Plan, promise: Promise, scope: Scope, service: Service) -> Mark? {
  if service.total.calls == 0 and plan.expects_calls(scope) { return :untested }
  if not service.total.keeps(promise) { return :missed }
  range = try service.prompt_range()
  if printed_range_includes(range, promise.percent) { :narrow } else { none }
}

fn promise_row(promise: Promise, period: Str, service: Service, mark: Mark?) -> Row {
  var cells: Row = [
    promise.name,
    period,
    percent_text(promise.percent),
    share(service.total, 2),
    prompt_range_cell(service),
  ]

  if mark is some(word) { cells.push(word.name) }
  cells
}

fn roster_table(plan: Plan, roster: [Size]) -> Text {
  if roster.all(agents => agents == 0) { return "Roster: nobody\n" }
  shows_current = plan.has_current_roster()
  var headings: Row = ["Shift", "Hours", "Topics"]
  if shows_current { headings.push("Current") }
  var rows: List<Row> = [headings + ["Agents", "Available"]]
  for index, shift in plan.shifts {
    if roster[index] == 0 and shift.current == 0 { continue }
    var cells: Row = [
      shift.name,
      shift.hours.map(stretch => "{stretch}").join(", "),
      shift.topics.map(topic => plan.topics[topic].name).join(", "),
    ]

    if shows_current { cells.push("{shift.current}") }
    rows.push(cells + ["{roster[index]}", "{shift.available}"])
  }

  format_table("Roster: {agents_and_hours(plan, roster)}", rows, 3)
}

fn agents_and_hours(plan: Plan, roster: [Size]) -> Text {
  var minutes = 0
  for index, shift in plan.shifts { minutes += roster[index] * shift.minutes() }
  agents: Int = roster.sum()
  hours = (F64(minutes) / 60.0).to_fixed(1)
  "{agents.with_noun("agent", "agents")}, {hours} hours a day"
}

fn step_table(title: Str, plan: Plan, steps: [Step], first_number: Int) -> Text {
  if steps.is_empty() { return "" }
  var rows: List<Row> = [["Step", "Shift", "Prompt", "Abandoned"]]
  for index, Step { shift, total } in steps {
    abandoned = percent_of(total.abandoned, total.calls, 1, :half_up)
    rows.push(["{first_number + index}", plan.shifts[shift].name, share(total, 1), abandoned])
  }

  format_table(title, rows, 2)
}

const service_headings: Row = [
  "Calls", "Answered", "Abandoned", "Waiting", "Prompt", "95% range", "Wait", "95% range",
]

fn period_table(plan: Plan, trials: Trials, staffing: Staffing) -> Text {
  var rows: List<Row> = [["Period", "Agents"] + service_headings]
  for period, service in staffing.results.by_period {
    start = plan.period_start(period)
    agents = agents_on_duty(plan, staffing.roster, period).to_fixed(1)
    rows.push(["{start}", agents] + service_cells(service, plan.target, trials.days))
  }

  rows.push(["All day", ""] + service_cells(staffing.results.whole_day, plan.target, trials.days))
  format_table("By half hour, on an average day", rows, 1)
}

fn topic_table(plan: Plan, trials: Trials, staffing: Staffing) -> Text {
  var rows: List<Row> = [["Topic", "Agents"] + service_headings]
  for topic, service in staffing.results.by_topic {
    var agents = 0
    for index, shift in plan.shifts {
      if shift.topics.has(topic) { agents += staffing.roster[index] }
    }

    rows.push(
      [plan.topics[topic].name, "{agents}"] + service_cells(service, plan.target, trials.days)
    )
  }

  format_table("By topic, on an average day", rows, 1)
}

// An agent who is on duty for part of the period counts for that part.
fn agents_on_duty(plan: Plan, roster: [Size], period: Int) -> F64 {
  (start, end) = (period * clock.ms_per_period, (period + 1) * clock.ms_per_period)
  var agent_ms = 0
  for index, shift in plan.shifts {
    overlap = shift.on_duty.sum(span => max(min(span.end, end) - max(span.start, start), 0))
    agent_ms += roster[index] * overlap
  }

  F64(agent_ms) / F64(clock.ms_per_period)
}

fn service_cells(service: Service, target: Target, days: Int) -> Row {
  total = service.total
  counts = [total.calls, total.answered, total.abandoned, total.still_waiting]
  var cells = counts.map(count => (F64(count) / F64(days)).to_fixed(1)) + [
    share(total, 1),
    prompt_range_cell(service),
    service.wait_seconds.mean().map(mean => "{mean.to_fixed(1)} s") else no_figure,
    service.wait_seconds.mean_range().map(range => "{ends(outward(range, 1.0))} s") else no_figure,
  ]

  if total.calls > 0 and not total.meets(target) { cells.push("low") }
  cells
}

fn prompt_range_cell(service: Service) -> Text {
  service.prompt_range().map(range => share_range_text(range)) else no_figure
}

fn legend(target: Target) -> Text {
  """
    Prompt   the share of all calls answered within {target.within_seconds} s, marked "low" if it's under the target
    Wait     the mean time in the queue, including calls that were never answered
    Waiting  calls that were still in the queue when the lines closed
    Ranges are for the long-run average. Single days vary more.\n
    """
}

// Rounds down, so that a share that misses the target never reads as if it met it.
pub fn share(total: Tally, places: Places) -> Text {
  percent_of(total.prompt, total.calls, places, :down)
}

type Places = Int where 1 <= it <= 2

fn percent_of(part: Int, whole: Int, places: Places, rounding: Round) -> Text {
  if whole == 0 { return no_figure }
  scale = 10.pow(places)
  scaled = part.mul_div(100 * scale, whole, rounding) else panic("a part is at most the whole")
  "{scaled / scale}.{(scaled % scale).zero_pad(places)}%"
}

fn percent_text(percent: Percent) -> Text { "{percent.text().without_trailing_zeros()}%" }

fn share_range_text(range: Range) -> Text { "{ends(outward(range, 100.0))}%" }

fn printed_range_includes(range: Range, percent: Percent) -> Bool {
  printed = outward(range, 100.0)
  printed.low <= F64(percent.units) / 100.0 <= printed.high
}

// Rounds each end outward, so that the printed range holds the whole of the real one.
fn outward(range: Range, scale: F64) -> Range {
  low = (range.low * scale * 10.0).floor() / 10.0
  high = (range.high * scale * 10.0).ceil() / 10.0
  Range { low, high }
}

fn ends(range: Range) -> Text { "{range.low.to_fixed(1)}-{range.high.to_fixed(1)}" }

// The first `text_columns` columns are aligned left, and the numbers after them right.
fn format_table(title: Str, rows: [Row], text_columns: Int) -> Text {
  alignments =
    List.filled_by(rows[0].size, at => if at < text_columns { Align.left } else { :right })
  "{title}\n{unicode.format_table(rows, alignments)}"
}
