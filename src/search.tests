import random
import ./plan { Amount, CallBack, Percent, Shift, Target, Topic }
import ./samples { plan_of, prompt_share, shift, topic, with_current }
import ./search_model {
  Route, current_agents, drawn_plan, expect_as_model, model_added, with_drawn_promises,
}

fn staffed(plan: Plan, seed: Int = 1) -> Staffing {
  staff(plan, Trials { seed, days: 10 }, _ => {})
}

test "shifts go where the calls are" {
  plan = plan_of(
    [topic("a", [0.0, 30.0], 180.0, 60.0), topic("b", [0.0, 0.0], 180.0, 60.0)],
    [shift("08:00-08:30", [0], 9), shift("08:00-09:00", [1], 9), shift("08:30-09:00", [0], 9)],
  )

  staffing = staffed(plan)
  expect staffing.roster[..2] == [0, 0] and staffing.meets(plan)
}

test "each step is the best in its trial, and the search stops once the target is met" (seed: Int) {
  habit = CallBack { percent: 30, after_seconds: 200.0 }
  billing = Topic { ..topic("a", [20.0, 8.0], 180.0, 60.0), call_back: habit }
  plan = plan_of(
    [billing, topic("b", [3.0, 12.0], 240.0, 90.0)],
    [shift("08:00-08:40", [0], 9), shift("08:20-09:00", [1], 9), shift("08:00-09:00", [0, 1], 2)],
  )

  trials = Trials { seed, days: 10 }
  staffing = staffed(plan, seed)
  var roster: Roster = [0, 0, 0]
  for step in staffing.added {
    expect not trials.measure(plan, roster).whole_day.total.meets(plan.target)
    shares = List.filled_by(3, index => {
      var larger = copy roster
      larger[index] += 1
      if larger[index] > plan.shifts[index].available { return -1.0 }
      prompt_share(trials.compare(plan, [larger], :trial)[0].total) else panic("there are calls")
    })

    expect shares.all(share => share <= shares[step.shift])
    roster[step.shift] += 1
    expect step.total == trials.measure(plan, roster).whole_day.total
  }

  expect trials.measure(plan, roster).whole_day.total.meets(plan.target)
  for step in staffing.taken_off { roster[step.shift] -= 1 }
  expect staffing.roster == roster and staffing.meets(plan)
  expect staffing.results == trials.measure(plan, roster)
}

test "with too few agents, it uses them all and misses" {
  plan = plan_of([topic("a", [60.0], 180.0, 60.0)], [shift("08:00-08:30", [0], 2)])
  expect staffed(plan).roster == [2] and not staffed(plan).meets(plan)
}

test "it works through a backlog that one agent can't dent" {
  // The first half hour has no agents, and its callers never give up.
  backlog = topic("a", [40.0, 100.0, 100.0, 100.0, 100.0], 3000.0, 1e9)
  plan = plan_of([backlog], [shift("08:30-10:30", [0], 999)])
  staffing = staff(plan, Trials { seed: 1, days: 2 }, _ => {})
  expect staffing.added[5].total.prompt == 0 and staffing.meets(plan)
}

test "when nobody knows a topic, it gives up without padding the roster" {
  plan = plan_of(
    [topic("a", [10.0], 180.0, 600.0), topic("b", [10.0], 180.0, 600.0)],
    [shift("08:00-08:30", [0], 1_000_000)],
  )

  staffing = staffed(plan)
  agents = staffing.roster[0]
  totals = Trials { seed: 1, days: 10 }.compare(plan, [[Size(agents - 1)], [agents], [100]], :trial)
    .map(trial => trial.total)
  expect totals[0].prompt < totals[1].prompt and totals[1].prompt == totals[2].prompt
  expect not staffing.meets(plan) and staffing.added.size == agents
}

test "of two shifts that do the same work, the shorter is added, wherever it's listed" {
  plan = plan_of(
    [topic("a", [30.0], 180.0, 60.0)],
    [shift("08:00-08:30", [0], 0), shift("08:00-12:00", [0], 9), shift("08:00-09:00", [0], 9)],
  )

  staffing = staffed(plan)
  expect staffing.roster[..2] == [0, 0] and staffing.meets(plan)
}

test "a failing roster is cut back to before the shifts that only shortened waits" {
  // The late shift starts long after the last call, so it can't answer any of them promptly.
  early_agents = each(0, 2)
  plan = plan_of(
    [topic("a", [40.0, 0.0], 180.0, 1e9)],
    [shift("08:00-08:10", [0], Size(early_agents)), shift("08:40-09:00", [0], 3)],
  )

  trials = Trials { seed: 1, days: 10 }
  var steps_tried = 0
  staffing = staff(plan, trials, steps => { steps_tried = steps.size })
  expect steps_tried == early_agents + 3
  expect staffing.roster == [Size(early_agents), 0] and staffing.added.size == early_agents
  expect staffing.results == trials.measure(plan, staffing.roster) and not staffing.meets(plan)
}

test "with no shifts, the roster is empty" {
  plan = plan_of([topic("a", [10.0], 180.0, 60.0)], [])
  expect staffed(plan).added.is_empty() and not staffed(plan).meets(plan)
}

test "a quiet line doesn't fail when one more agent would pass" {
  // Two agents answer every call of these trial days promptly, but miss two on the report days.
  quiet = plan_of([topic("a", List.filled(16, 1.0), 240.0, 90.0)], [shift("08:00-16:00", [0], 50)])
  plan = Plan { ..quiet, target: Target { percent: 99, within_seconds: 20 } }
  staffing = staffed(plan, 9)
  expect staffing.roster == [3] and staffing.meets(plan)
}

// Few calls and a high target, so that the trial days and the report days often disagree.
fn quiet_plan(edit rng: random.Rng, shifts: [Shift]) -> Plan {
  topics = ["a", "b"].map(name => {
    calls: List<Amount> = List.filled_by(2, _ => Amount(4.0 * rng.float()))
    topic(name, calls, 400.0, F64(rng.below(3)) * 100.0)
  })

  percent = Percent.units(10_000 - 500 * rng.below(6))
  Plan { ..plan_of(topics, shifts), target: Target { percent, within_seconds: 20 } }
}

test "with enough agents for every topic and hour, any target is met" (seed: Int) {
  var rng = random.new(seed)
  plan = quiet_plan(edit rng, [shift("08:00-09:00", [0], 99), shift("08:00-09:00", [1], 99)])
  staffing = staff(plan, Trials { seed, days: 2 }, _ => {})
  expect staffing.meets(plan) == (staffing.results.whole_day.total.calls > 0)
}

test "a roster only fails if no one more agent would make it pass" (seed: Int) {
  var rng = random.new(seed)
  shifts = List.filled_by(4, _ => {
    hours = ["08:00-09:00", "08:00-08:40", "08:20-09:00"][rng.below(3)]
    shift(hours, rng.sample([0, 1], rng.between(1, 2)), Size(rng.below(4)))
  })

  plan = quiet_plan(edit rng, shifts)
  trials = Trials { seed, days: 2 }
  staffing = staff(plan, trials, _ => {})
  if not staffing.meets(plan) { expect_no_pass_with_one_more(plan, trials, staffing.roster) }
}

fn expect_no_pass_with_one_more(plan: Plan, trials: Trials, roster: Roster) {
  for index, agents in roster {
    if agents == plan.shifts[index].available { continue }
    var larger = copy roster
    larger[index] += 1
    expect not trials.measure(plan, larger).meets(plan)
  }
}

const made_needless: [u8] = embed "cases/made_needless.json"

test "agents who are taken off are shown as further steps" {
  var shown = List<List<Step>>()
  trials = Trials { seed: 1, days: 20 }
  staffing = staff(plan.parse(made_needless), trials, steps => shown.push(steps))
  expect shown.map(steps => steps.size) == [1, 2, 3, 4, 5, 6, 7]
  expect shown.last() == staffing.added + staffing.taken_off
}

test "nothing is added to a current roster that passes, and its spare agents go" {
  plan = plan_of(
    [topic("a", [5.0], 1.0, 60.0)],
    [shift("08:00-12:00", [0], 9), shift("08:00-09:00", [0], 9), shift("08:00-08:30", [0], 9)],
  )

  staffing = staffed(with_current(plan, [2, 2, 0]))
  expect staffing.added.is_empty() and staffing.roster == [0, 1, 0]
  expect staffing.taken_off.map(step => step.shift) == [0, 0, 1]
}

test "a failing roster is cut back to the current one, and no further" {
  // The late shift only shortens waits, so none of its agents raises the share.
  plan = plan_of([topic("a", [40.0, 0.0], 180.0, 1e9)], [shift("08:40-09:00", [0], 3)])
  var steps_tried = 0
  staffing = staff(with_current(plan, [1]), Trials { seed: 1, days: 10 }, steps => {
    steps_tried = steps.size
  })

  expect steps_tried == 2 and staffing.roster == [1] and staffing.added.is_empty()
  expect staffing.results == staffing.current_results and not staffing.meets(plan)
}

test "on drawn plans, the search takes off the same agents as a plain model" {
  set_time_limit(120s)
  var after_trial = 0, after_top_up = 0
  for seed in 0..1000 {
    var rng = random.new(seed)
    (plan, trials) = (drawn_plan(edit rng), Trials { seed, days: 2 })
    staffing = staff(plan, trials, _ => {})
    expect_as_model(plan, trials, staffing)
    if staffing.taken_off.is_empty() { continue }
    nobody = Staffing.current(plan, trials)
    if add_shifts(plan, trials, :trial, nobody, _ => {}).meets(plan) {
      after_trial += 1
    } else {
      after_top_up += 1
    }
  }

  // Both ways of reaching a pass had spare agents.
  expect after_trial >= 10 and after_top_up >= 10
}

// Searches, and expects every step to be the model's, and a failure not to be one agent short.
fn checked_search(plan: Plan, trials: Trials) -> (Staffing, Route) {
  staffing = staff(plan, trials, _ => {})
  (agents, route) = model_added(plan, trials)
  expect current_agents(plan) + staffing.added.map(step => step.shift) == agents
  expect_as_model(plan, trials, staffing)
  if not staffing.meets(plan) { expect_no_pass_with_one_more(plan, trials, staffing.roster) }
  (staffing, route)
}

test "with drawn promises, the search matches a plain model, and never stops one agent short" {
  set_time_limit(120s)
  var routes = List<Route>(), with_spares = 0
  for seed in 0..1000 {
    var rng = random.new(seed)
    plain = drawn_plan(edit rng)
    (staffing, route) =
      checked_search(with_drawn_promises(edit rng, plain), Trials { seed, days: 2 })
    routes.push(route)
    with_spares += Int(not staffing.taken_off.is_empty())
  }

  // Every way that a search can end was tried.
  for route in Route.all { expect routes.count(taken => taken == route) >= 10 }
  expect with_spares >= 10
}

test "from a drawn current roster, the search matches a plain model, with or without promises" {
  set_time_limit(120s)
  has_promises = each(false, true)
  var routes = List<Route>(), only_trimmed = 0, replaced = 0
  for seed in 0..1000 {
    var rng = random.new(seed), plan = drawn_plan(edit rng)
    if has_promises { plan = with_drawn_promises(edit rng, plan) }
    for edit option in plan.shifts { option.current = Size(rng.below(option.available + 1)) }
    (staffing, route) = checked_search(plan, Trials { seed, days: 2 })
    routes.push(route)
    gone = staffing.taken_off.map(step => step.shift)
    if gone.any(index => staffing.roster[index] < plan.shifts[index].current) {
      if staffing.added.is_empty() { only_trimmed += 1 } else { replaced += 1 }
    }
  }

  // Every way that a search can end was tried, and current agents went with and without new ones.
  for route in Route.all { expect routes.count(taken => taken == route) >= 10 }
  expect only_trimmed >= 10 and replaced >= 10
}
