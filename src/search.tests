import random
import ./plan { Amount, CallBack, Percent, Promise, Shift, Target, Topic }
import ./samples { candidate, plan_of, prompt_share, shift, topic, with_current }
import ./tally { Tally }

fn staffed(plan: Plan, seed: Int = 1) -> Staffing {
  staff(plan, Trials { seed, days: 10 }, _ => {})
}

test "shifts go where the calls are" {
  plan = plan_of(
    [topic("a", [0.0, 30.0], 180.0, 60.0), topic("b", [0.0, 0.0], 180.0, 60.0)],
    [shift("08:00-08:30", [0], 9), shift("08:00-09:00", [1], 9), shift("08:30-09:00", [0], 9)],
  )

  staffing = staffed(plan)
  expect staffing.roster[..2] == [0, 0] and staffing.meets(plan)
}

test "each step is the best in its trial, and the search stops once the target is met" (seed: Int) {
  habit = CallBack { percent: 30, after_seconds: 200.0 }
  billing = Topic { ..topic("a", [20.0, 8.0], 180.0, 60.0), call_back: habit }
  plan = plan_of(
    [billing, topic("b", [3.0, 12.0], 240.0, 90.0)],
    [shift("08:00-08:40", [0], 9), shift("08:20-09:00", [1], 9), shift("08:00-09:00", [0, 1], 2)],
  )

  trials = Trials { seed, days: 10 }
  staffing = staffed(plan, seed)
  var roster: Roster = [0, 0, 0]
  for step in staffing.added {
    expect not trials.measure(plan, roster).whole_day.total.meets(plan.target)
    shares = List.filled_by(3, index => {
      var larger = copy roster
      larger[index] += 1
      if larger[index] > plan.shifts[index].available { return -1.0 }
      prompt_share(trials.compare(plan, [larger], :trial)[0].total) else panic("there are calls")
    })

    expect shares.all(share => share <= shares[step.shift])
    roster[step.shift] += 1
    expect step.total == trials.measure(plan, roster).whole_day.total
  }

  expect trials.measure(plan, roster).whole_day.total.meets(plan.target)
  for step in staffing.taken_off { roster[step.shift] -= 1 }
  expect staffing.roster == roster and staffing.meets(plan)
  expect staffing.results == trials.measure(plan, roster)
}

test "with too few agents, it uses them all and misses" {
  plan = plan_of([topic("a", [60.0], 180.0, 60.0)], [shift("08:00-08:30", [0], 2)])
  expect staffed(plan).roster == [2] and not staffed(plan).meets(plan)
}

test "it works through a backlog that one agent can't dent" {
  // The first half hour has no agents, and its callers never give up.
  backlog = topic("a", [40.0, 100.0, 100.0, 100.0, 100.0], 3000.0, 1e9)
  plan = plan_of([backlog], [shift("08:30-10:30", [0], 999)])
  staffing = staff(plan, Trials { seed: 1, days: 2 }, _ => {})
  expect staffing.added[5].total.prompt == 0 and staffing.meets(plan)
}

test "when nobody knows a topic, it gives up without padding the roster" {
  plan = plan_of(
    [topic("a", [10.0], 180.0, 600.0), topic("b", [10.0], 180.0, 600.0)],
    [shift("08:00-08:30", [0], 1_000_000)],
  )

  staffing = staffed(plan)
  agents = staffing.roster[0]
  totals = Trials { seed: 1, days: 10 }.compare(plan, [[Size(agents - 1)], [agents], [100]], :trial)
    .map(trial => trial.total)
  expect totals[0].prompt < totals[1].prompt and totals[1].prompt == totals[2].prompt
  expect not staffing.meets(plan) and staffing.added.size == agents
}

test "of two shifts that do the same work, the shorter is added, wherever it's listed" {
  plan = plan_of(
    [topic("a", [30.0], 180.0, 60.0)],
    [shift("08:00-08:30", [0], 0), shift("08:00-12:00", [0], 9), shift("08:00-09:00", [0], 9)],
  )

  staffing = staffed(plan)
  expect staffing.roster[..2] == [0, 0] and staffing.meets(plan)
}

test "a failing roster is cut back to before the shifts that only shortened waits" {
  // The late shift starts long after the last call, so it can't answer any of them promptly.
  early_agents = each(0, 2)
  plan = plan_of(
    [topic("a", [40.0, 0.0], 180.0, 1e9)],
    [shift("08:00-08:10", [0], Size(early_agents)), shift("08:40-09:00", [0], 3)],
  )

  trials = Trials { seed: 1, days: 10 }
  var steps_tried = 0
  staffing = staff(plan, trials, steps => { steps_tried = steps.size })
  expect steps_tried == early_agents + 3
  expect staffing.roster == [Size(early_agents), 0] and staffing.added.size == early_agents
  expect staffing.results == trials.measure(plan, staffing.roster) and not staffing.meets(plan)
}

test "with no shifts, the roster is empty" {
  plan = plan_of([topic("a", [10.0], 180.0, 60.0)], [])
  expect staffed(plan).added.is_empty() and not staffed(plan).meets(plan)
}

test "a quiet line doesn't fail when one more agent would pass" {
  // Two agents answer every call of these trial days promptly, but miss two on the report days.
  quiet = plan_of([topic("a", List.filled(16, 1.0), 240.0, 90.0)], [shift("08:00-16:00", [0], 50)])
  plan = Plan { ..quiet, target: Target { percent: 99, within_seconds: 20 } }
  staffing = staffed(plan, 9)
  expect staffing.roster == [3] and staffing.meets(plan)
}

// Few calls and a high target, so that the trial days and the report days often disagree.
fn quiet_plan(edit rng: random.Rng, shifts: [Shift]) -> Plan {
  topics = ["a", "b"].map(name => {
    calls: List<Amount> = List.filled_by(2, _ => Amount(4.0 * rng.float()))
    topic(name, calls, 400.0, F64(rng.below(3)) * 100.0)
  })

  percent = Percent.units(10_000 - 500 * rng.below(6))
  Plan { ..plan_of(topics, shifts), target: Target { percent, within_seconds: 20 } }
}

test "with enough agents for every topic and hour, any target is met" (seed: Int) {
  var rng = random.new(seed)
  plan = quiet_plan(edit rng, [shift("08:00-09:00", [0], 99), shift("08:00-09:00", [1], 99)])
  staffing = staff(plan, Trials { seed, days: 2 }, _ => {})
  expect staffing.meets(plan) == (staffing.results.whole_day.total.calls > 0)
}

test "a roster only fails if no one more agent would make it pass" (seed: Int) {
  var rng = random.new(seed)
  shifts = List.filled_by(4, _ => {
    hours = ["08:00-09:00", "08:00-08:40", "08:20-09:00"][rng.below(3)]
    shift(hours, rng.sample([0, 1], rng.between(1, 2)), Size(rng.below(4)))
  })

  plan = quiet_plan(edit rng, shifts)
  trials = Trials { seed, days: 2 }
  staffing = staff(plan, trials, _ => {})
  if not staffing.meets(plan) { expect_no_pass_with_one_more(plan, trials, staffing.roster) }
}

fn expect_no_pass_with_one_more(plan: Plan, trials: Trials, roster: Roster) {
  for index, agents in roster {
    if agents == plan.shifts[index].available { continue }
    var larger = copy roster
    larger[index] += 1
    expect not trials.measure(plan, larger).meets(plan)
  }
}

// Starts from a roster that's given, as if it had been added in the plan's order.
fn staffing_of(plan: Plan, trials: Trials, roster: Roster) -> Staffing {
  results = trials.measure(plan, roster)
  var added = List<Step>()
  for index, agents in roster {
    added.grow_by(agents, Step { shift: index, total: results.whole_day.total })
  }

  Staffing { ..Staffing.current(plan, trials), roster, added, results }
}

fn trimmed(plan: Plan, trials: Trials, roster: Roster) -> Staffing {
  take_off_spares(plan, trials, staffing_of(plan, trials, roster), _ => {})
}

test "longer hours go first, then a better share, less waiting and the shift that's listed last" {
  (first, second) = each(
    (candidate(0, 480, 1, 9), candidate(1, 60, 9, 1)),
    (candidate(0, 60, 6, 4), candidate(1, 60, 3, 3)),
    (candidate(0, 60, 2, 2), candidate(1, 60, 4, 4)),
    (candidate(1, 60, 2, 2), candidate(0, 60, 2, 2)),
  )

  expect leaving_order(first) < leaving_order(second)
}

test "hours while the lines are closed count toward who goes first" {
  plan = plan_of(
    [topic("a", [1.0], 1.0, 60.0)],
    [shift("08:00-12:00", [0], 1), shift("08:00-08:30", [0], 1)],
  )

  expect trimmed(plan, Trials { seed: 1, days: 10 }, [1, 1]).roster == [0, 1]
}

test "a topic keeps its last agent if it expects any calls, even if none came" {
  (expected, kept) = each((0.0, 0), (1e-30, 1))
  plan = plan_of(
    [topic("a", [5.0, 5.0], 1.0, 60.0), topic("b", [0.0, expected], 1.0, 60.0)],
    [shift("08:00-09:00", [0], 1), shift("08:00-08:30", [1], 2)],
  )

  expect trimmed(plan, Trials { seed: 1, days: 10 }, [1, 2]).roster == [1, Size(kept)]
}

test "an agent stays if they're alone on duty for even a minute that expects calls" {
  // Hardly a call is expected in the second half hour, and none in the third.
  (early, late, kept) = each(
    ("08:00-08:45", "08:45-09:30", 0),
    ("08:00-08:45", "08:46-09:30", 1),
    ("08:00-08:59", "09:00-09:30", 1),
    ("08:00-09:00", "09:20-09:30", 0),
  )

  plan = plan_of(
    [topic("a", [5.0, 1e-30, 0.0], 1.0, 60.0)],
    [shift("08:30-12:00", [0], 2), shift(early, [0], 1), shift(late, [0], 1)],
  )

  expect trimmed(plan, Trials { seed: 1, days: 10 }, [2, 1, 1]).roster[0] == kept
}

test "a topic that nobody knew doesn't keep other agents on" {
  plan = plan_of(
    [topic("a", [50.0], 1.0, 60.0), topic("b", [1.0], 1.0, 60.0)],
    [shift("08:00-08:30", [0], 3)],
  )

  expect trimmed(plan, Trials { seed: 1, days: 10 }, [3]).roster == [1]
}

test "trial days on which nobody called keep nobody on" {
  plan = plan_of([topic("a", [0.3], 1.0, 60.0)], [shift("08:00-08:30", [0], 3)])
  trials = Trials { seed: 1, days: 2 }
  expect trials.compare(plan, [[3]], :trial)[0].total.calls == 0
  expect trimmed(plan, trials, [3]).roster == [1]
}

const made_needless: [u8] = embed "cases/made_needless.json"

test "agents who are taken off are shown as further steps" {
  var shown = List<List<Step>>()
  trials = Trials { seed: 1, days: 20 }
  staffing = staff(plan.parse(made_needless), trials, steps => shown.push(steps))
  expect shown.map(steps => steps.size) == [1, 2, 3, 4, 5, 6, 7]
  expect shown.last() == staffing.added + staffing.taken_off
}

test "nothing is added to a current roster that passes, and its spare agents go" {
  plan = plan_of(
    [topic("a", [5.0], 1.0, 60.0)],
    [shift("08:00-12:00", [0], 9), shift("08:00-09:00", [0], 9), shift("08:00-08:30", [0], 9)],
  )

  staffing = staffed(with_current(plan, [2, 2, 0]))
  expect staffing.added.is_empty() and staffing.roster == [0, 1, 0]
  expect staffing.taken_off.map(step => step.shift) == [0, 0, 1]
}

test "a failing roster is cut back to the current one, and no further" {
  // The late shift only shortens waits, so none of its agents raises the share.
  plan = plan_of([topic("a", [40.0, 0.0], 180.0, 1e9)], [shift("08:40-09:00", [0], 3)])
  var steps_tried = 0
  staffing = staff(with_current(plan, [1]), Trials { seed: 1, days: 10 }, steps => {
    steps_tried = steps.size
  })

  expect steps_tried == 2 and staffing.roster == [1] and staffing.added.is_empty()
  expect staffing.results == staffing.current_results and not staffing.meets(plan)
}

// The plain models below list the agents one by one, each as their shift's position.
fn roster_of(plan: Plan, agents: [Int]) -> Roster {
  List.filled_by(plan.shifts.size, index => Size(agents.count(agent => agent == index)))
}

fn current_agents(plan: Plan) -> List<Int> {
  var agents = List<Int>()
  for index, option in plan.shifts { agents.grow_by(option.current, index) }
  agents
}

fn model_total(plan: Plan, trials: Trials, agents: [Int], day_set: DaySet) -> Tally {
  trials.compare(plan, [roster_of(plan, agents)], day_set)[0].total
}

fn model_shortfall(plan: Plan, trials: Trials, agents: [Int], day_set: DaySet) -> i128 {
  trials.compare(plan, [roster_of(plan, agents)], day_set)[0].shortfall
}

fn model_passes(plan: Plan, trials: Trials, agents: [Int]) -> Bool {
  model_total(plan, trials, agents, :report).meets(plan.target)
    and model_shortfall(plan, trials, agents, :report) == 0
}

fn model_share(total: Tally) -> F64 { prompt_share(total) else 0.0 }

fn all_but(agents: [Int], at: Int) -> List<Int> { agents[..at] + agents[at + 1..] }

// At some minute, they're the only one on duty for a topic that expects calls in that half hour.
fn model_is_alone(plan: Plan, agents: [Int], at: Int) -> Bool {
  for minute in 0..plan.periods * 30 {
    for known in plan.shifts[agents[at]].topics {
      if plan.topics[known].calls[minute / 30] == 0.0 { continue }
      on_duty = agents.filter(agent => {
        plan.shifts[agent].topics.has(known)
          and plan.shifts[agent].on_duty.any(span => span.start <= minute * 60_000 < span.end)
      })

      if on_duty == [agents[at]] { return true }
    }
  }

  false
}

fn model_is_spare(plan: Plan, trials: Trials, agents: [Int], at: Int) -> Bool {
  if model_is_alone(plan, agents, at) { return false }
  others = all_but(agents, at)
  with_them = model_total(plan, trials, agents, :trial)
  without_them = model_total(plan, trials, others, :trial)
  holds = if plan.promises.is_empty() {
    without_them.meets(plan.target) or model_share(without_them) >= model_share(with_them)
  } else {
    model_shortfall(plan, trials, others, :trial) <= model_shortfall(plan, trials, agents, :trial)
  }

  model_passes(plan, trials, others) and holds and plan.shifts[agents[at]].topics.all(known => {
    plan.topics[known].calls.all(calls => calls == 0.0)
      or others.any(other => plan.shifts[other].topics.has(known))
  })
}

// A plain model of taking off spare agents.
fn model_taken_off(plan: Plan, trials: Trials, start: [Int]) -> List<Step> {
  var agents = copy start, taken_off = List<Step>()
  if not model_passes(plan, trials, agents) { return [] }
  loop {
    spares =
      List.filled_by(agents.size, at => at).filter(at => model_is_spare(plan, trials, agents, at))
    first = spares.max_by(at => {
      left = model_total(plan, trials, all_but(agents, at), :trial)
      (plan.shifts[agents[at]].minutes(), model_share(left), -left.waited_ms, agents[at])
    }) else return taken_off

    gone = agents.remove(first)
    taken_off.push(Step { shift: gone, total: model_total(plan, trials, agents, :report) })
  }
}

// Shifts overlap, and are often as long as each other. A topic may expect no calls, or have a queue
// that never clears.
fn drawn_plan(edit rng: random.Rng) -> Plan {
  topics = ["a", "b", "c"].map(name => {
    most = [0.0, 2.0, 6.0, 12.0][rng.below(4)]
    calls: List<Amount> = List.filled_by(2, _ => Amount(most * rng.float()))
    habit = CallBack { percent: [0, 50][rng.below(2)], after_seconds: 200.0 }
    Topic { ..topic(name, calls, 400.0, [0.0, 100.0, 1e6][rng.below(3)]), call_back: habit }
  })

  shifts = List.filled_by(6, _ => {
    hours = ["08:00-09:00", "08:00-08:40", "08:20-09:00", "08:30-10:00"][rng.below(4)]
    shift(hours, rng.sample([0, 1, 2], rng.between(1, 2)), Size(rng.below(4)))
  })

  percent = Percent.units(10_000 - 1000 * rng.below(7))
  Plan { ..plan_of(topics, shifts), target: Target { percent, within_seconds: 20 } }
}

fn with_drawn_promises(edit rng: random.Rng, plan: Plan) -> Plan {
  promises = List.filled_by(rng.between(1, 3), index => {
    var promise = Promise { name: "{index}", percent: Percent.units(10_000 - 1250 * rng.below(7)) }
    if rng.below(3) > 0 { promise.within_seconds = [0, 20, 300][rng.below(3)] }
    if rng.below(2) > 0 { promise.topic = rng.below(plan.topics.size) }
    promise.each_half_hour = rng.below(2) > 0
    promise
  })

  Plan { ..plan, promises }
}

fn expect_as_model(plan: Plan, trials: Trials, staffing: Staffing) {
  everyone = current_agents(plan) + staffing.added.map(step => step.shift)
  expect staffing.taken_off == model_taken_off(plan, trials, everyone)
  fullest = roster_of(plan, everyone)
  taken_off = roster_of(plan, staffing.taken_off.map(step => step.shift))
  for index, agents in staffing.roster { expect agents == fullest[index] - taken_off[index] }
  expect staffing.results == trials.measure(plan, staffing.roster)
  expect staffing.meets(plan) == model_passes(plan, trials, everyone)
  expect staffing.current_results == trials.measure(plan, roster_of(plan, current_agents(plan)))
}

test "on drawn plans, the search takes off the same agents as a plain model" {
  set_time_limit(120s)
  var after_trial = 0, after_top_up = 0
  for seed in 0..1000 {
    var rng = random.new(seed)
    (plan, trials) = (drawn_plan(edit rng), Trials { seed, days: 2 })
    staffing = staff(plan, trials, _ => {})
    expect_as_model(plan, trials, staffing)
    if staffing.taken_off.is_empty() { continue }
    nobody = staffing_of(plan, trials, roster_of(plan, []))
    if add_shifts(plan, trials, :trial, nobody, _ => {}).meets(plan) {
      after_trial += 1
    } else {
      after_top_up += 1
    }
  }

  // Both ways of reaching a pass had spare agents.
  expect after_trial >= 10 and after_top_up >= 10
}

// The search seldom leaves several agents to choose among, so this starts with everyone.
test "an overstaffed roster loses the same agents, in the same order, as in the model" (seed: Int) {
  var rng = random.new(seed)
  (plain, trials) = (drawn_plan(edit rng), Trials { seed, days: 2 })
  everyone: Roster = plain.shifts.map(shift => Size(shift.available))
  for plan in [plain, with_drawn_promises(edit rng, plain)] {
    if trials.measure(plan, everyone).meets(plan) {
      expect_as_model(plan, trials, trimmed(plan, trials, everyone))
    }
  }
}

// What the search tries to lower. The numbers are small enough for floats to rank them rightly.
fn model_cost(plan: Plan, trials: Trials, agents: [Int], day_set: DaySet) -> F64 {
  if plan.promises.is_empty() {
    return -model_share(model_total(plan, trials, agents, day_set))
  }

  F64(Int(model_shortfall(plan, trials, agents, day_set)))
}

// A plain model of adding shifts. It lists each roster on the way to a pass, or to where nothing
// helps.
fn model_path(plan: Plan, trials: Trials, start: [Int], day_set: DaySet) -> List<List<Int>> {
  is_per_hour = day_set == :trial and not plan.promises.is_empty()
  var agents = copy start, path: List<List<Int>> = [start]
  while not model_passes(plan, trials, agents) {
    cost = model_cost(plan, trials, agents, day_set)
    waited = model_total(plan, trials, agents, day_set).waited_ms
    var ranks = List<(F64, Int, Int, Int)>()
    for index, option in plan.shifts {
      if roster_of(plan, agents)[index] == option.available { continue }
      cut = cost - model_cost(plan, trials, agents + [index], day_set)
      waits = model_total(plan, trials, agents + [index], day_set).waited_ms
      worth = if is_per_hour { cut * 60.0 / F64(option.minutes()) } else { cut }
      if cut > 0.0 or waits < waited { ranks.push((-worth, waits, option.minutes(), index)) }
    }

    best = ranks.min_by(rank => rank) else break
    agents.push(best.3)
    path.push(agents)
  }

  path
}

type Route = passed | topped_up | cut_back | failed

// Lists the current agents, and then those who were added.
fn model_added(plan: Plan, trials: Trials) -> (List<Int>, Route) {
  path = model_path(plan, trials, current_agents(plan), :trial)
  end = path[path.size - 1]
  if model_passes(plan, trials, end) { return (end, :passed) }
  best = path.min_by(agents => (model_cost(plan, trials, agents, :trial), agents.size))
    else panic("a path has its start")
  further = model_path(plan, trials, best, :report)
  topped_up = further[further.size - 1]
  if model_passes(plan, trials, topped_up) { return (topped_up, :topped_up) }
  (best, if best == end { :failed } else { :cut_back })
}

// Searches, and expects every step to be the model's, and a failure not to be one agent short.
fn checked_search(plan: Plan, trials: Trials) -> (Staffing, Route) {
  staffing = staff(plan, trials, _ => {})
  (agents, route) = model_added(plan, trials)
  expect current_agents(plan) + staffing.added.map(step => step.shift) == agents
  expect_as_model(plan, trials, staffing)
  if not staffing.meets(plan) { expect_no_pass_with_one_more(plan, trials, staffing.roster) }
  (staffing, route)
}

test "with drawn promises, the search matches a plain model, and never stops one agent short" {
  set_time_limit(120s)
  var routes = List<Route>(), with_spares = 0
  for seed in 0..1000 {
    var rng = random.new(seed)
    plain = drawn_plan(edit rng)
    (staffing, route) =
      checked_search(with_drawn_promises(edit rng, plain), Trials { seed, days: 2 })
    routes.push(route)
    with_spares += Int(not staffing.taken_off.is_empty())
  }

  // Every way that a search can end was tried.
  for route in Route.all { expect routes.count(taken => taken == route) >= 10 }
  expect with_spares >= 10
}

test "from a drawn current roster, the search matches a plain model, with or without promises" {
  set_time_limit(120s)
  has_promises = each(false, true)
  var routes = List<Route>(), only_trimmed = 0, replaced = 0
  for seed in 0..1000 {
    var rng = random.new(seed), plan = drawn_plan(edit rng)
    if has_promises { plan = with_drawn_promises(edit rng, plan) }
    for edit option in plan.shifts { option.current = Size(rng.below(option.available + 1)) }
    (staffing, route) = checked_search(plan, Trials { seed, days: 2 })
    routes.push(route)
    gone = staffing.taken_off.map(step => step.shift)
    if gone.any(index => staffing.roster[index] < plan.shifts[index].current) {
      if staffing.added.is_empty() { only_trimmed += 1 } else { replaced += 1 }
    }
  }

  // Every way that a search can end was tried, and current agents went with and without new ones.
  for route in Route.all { expect routes.count(taken => taken == route) >= 10 }
  expect only_trimmed >= 10 and replaced >= 10
}
