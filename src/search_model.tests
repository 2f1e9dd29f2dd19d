// A slow, plain model of the search, and drawn plans to compare the two on. It lists the agents one
// by one, each as their shift's position, and shares none of the search's code.

import random
import ./floor { Roster }
import ./plan { Amount, CallBack, Percent, Plan, Promise, Target, Topic }
import ./samples { plan_of, prompt_share, shift, topic }
import ./staffing { Staffing, Step }
import ./tally { Tally }
import ./trials { DaySet, Trials }

fn roster_of(plan: Plan, agents: [Int]) -> Roster {
  List.filled_by(plan.shifts.size, index => Size(agents.count(agent => agent == index)))
}

pub fn current_agents(plan: Plan) -> List<Int> {
  var agents = List<Int>()
  for index, option in plan.shifts { agents.grow_by(option.current, index) }
  agents
}

fn model_total(plan: Plan, trials: Trials, agents: [Int], day_set: DaySet) -> Tally {
  trials.compare(plan, [roster_of(plan, agents)], day_set)[0].total
}

fn model_shortfall(plan: Plan, trials: Trials, agents: [Int], day_set: DaySet) -> i128 {
  trials.compare(plan, [roster_of(plan, agents)], day_set)[0].shortfall
}

fn model_passes(plan: Plan, trials: Trials, agents: [Int]) -> Bool {
  model_total(plan, trials, agents, :report).meets(plan.target)
    and model_shortfall(plan, trials, agents, :report) == 0
}

fn model_share(total: Tally) -> F64 { prompt_share(total) else 0.0 }

fn all_but(agents: [Int], at: Int) -> List<Int> { agents[..at] + agents[at + 1..] }

// At some minute, they're the only one on duty for a topic that expects calls in that half hour.
fn model_is_alone(plan: Plan, agents: [Int], at: Int) -> Bool {
  for minute in 0..plan.periods * 30 {
    for known in plan.shifts[agents[at]].topics {
      if plan.topics[known].calls[minute / 30] == 0.0 { continue }
      on_duty = agents.filter(agent => {
        plan.shifts[agent].topics.has(known)
          and plan.shifts[agent].on_duty.any(span => span.start <= minute * 60_000 < span.end)
      })

      if on_duty == [agents[at]] { return true }
    }
  }

  false
}

fn model_is_spare(plan: Plan, trials: Trials, agents: [Int], at: Int) -> Bool {
  if model_is_alone(plan, agents, at) { return false }
  others = all_but(agents, at)
  with_them = model_total(plan, trials, agents, :trial)
  without_them = model_total(plan, trials, others, :trial)
  holds = if plan.promises.is_empty() {
    without_them.meets(plan.target) or model_share(without_them) >= model_share(with_them)
  } else {
    model_shortfall(plan, trials, others, :trial) <= model_shortfall(plan, trials, agents, :trial)
  }

  model_passes(plan, trials, others) and holds and plan.shifts[agents[at]].topics.all(known => {
    plan.topics[known].calls.all(calls => calls == 0.0)
      or others.any(other => plan.shifts[other].topics.has(known))
  })
}

// A plain model of taking off spare agents.
fn model_taken_off(plan: Plan, trials: Trials, start: [Int]) -> List<Step> {
  var agents = copy start, taken_off = List<Step>()
  if not model_passes(plan, trials, agents) { return [] }
  loop {
    spares =
      List.filled_by(agents.size, at => at).filter(at => model_is_spare(plan, trials, agents, at))
    first = spares.max_by(at => {
      left = model_total(plan, trials, all_but(agents, at), :trial)
      (plan.shifts[agents[at]].minutes(), model_share(left), -left.waited_ms, agents[at])
    }) else return taken_off

    gone = agents.remove(first)
    taken_off.push(Step { shift: gone, total: model_total(plan, trials, agents, :report) })
  }
}

// Expects the agents who were taken off, and the results, to be the model's.
pub fn expect_as_model(plan: Plan, trials: Trials, staffing: Staffing) {
  everyone = current_agents(plan) + staffing.added.map(step => step.shift)
  expect staffing.taken_off == model_taken_off(plan, trials, everyone)
  fullest = roster_of(plan, everyone)
  taken_off = roster_of(plan, staffing.taken_off.map(step => step.shift))
  for index, agents in staffing.roster { expect agents == fullest[index] - taken_off[index] }
  expect staffing.results == trials.measure(plan, staffing.roster)
  expect staffing.meets(plan) == model_passes(plan, trials, everyone)
  expect staffing.current_results == trials.measure(plan, roster_of(plan, current_agents(plan)))
}

// What the search tries to lower. The numbers are small enough for floats to rank them rightly.
fn model_cost(plan: Plan, trials: Trials, agents: [Int], day_set: DaySet) -> F64 {
  if plan.promises.is_empty() {
    return -model_share(model_total(plan, trials, agents, day_set))
  }

  F64(Int(model_shortfall(plan, trials, agents, day_set)))
}

// A plain model of adding shifts. It lists each roster on the way to a pass, or to where nothing
// helps.
fn model_path(plan: Plan, trials: Trials, start: [Int], day_set: DaySet) -> List<List<Int>> {
  is_per_hour = day_set == :trial and not plan.promises.is_empty()
  var agents = copy start, path: List<List<Int>> = [start]
  while not model_passes(plan, trials, agents) {
    cost = model_cost(plan, trials, agents, day_set)
    waited = model_total(plan, trials, agents, day_set).waited_ms
    var ranks = List<(F64, Int, Int, Int)>()
    for index, option in plan.shifts {
      if roster_of(plan, agents)[index] == option.available { continue }
      cut = cost - model_cost(plan, trials, agents + [index], day_set)
      waits = model_total(plan, trials, agents + [index], day_set).waited_ms
      worth = if is_per_hour { cut * 60.0 / F64(option.minutes()) } else { cut }
      if cut > 0.0 or waits < waited { ranks.push((-worth, waits, option.minutes(), index)) }
    }

    best = ranks.min_by(rank => rank) else break
    agents.push(best.3)
    path.push(agents)
  }

  path
}

pub type Route = passed | topped_up | cut_back | failed

// Lists the current agents, and then those who were added.
pub fn model_added(plan: Plan, trials: Trials) -> (List<Int>, Route) {
  path = model_path(plan, trials, current_agents(plan), :trial)
  end = path[path.size - 1]
  if model_passes(plan, trials, end) { return (end, :passed) }
  best = path.min_by(agents => (model_cost(plan, trials, agents, :trial), agents.size))
    else panic("a path has its start")
  further = model_path(plan, trials, best, :report)
  topped_up = further[further.size - 1]
  if model_passes(plan, trials, topped_up) { return (topped_up, :topped_up) }
  (best, if best == end { :failed } else { :cut_back })
}

// Shifts overlap, and are often as long as each other. A topic may expect no calls, or have a queue
// that never clears.
pub fn drawn_plan(edit rng: random.Rng) -> Plan {
  topics = ["a", "b", "c"].map(name => {
    most = [0.0, 2.0, 6.0, 12.0][rng.below(4)]
    calls: List<Amount> = List.filled_by(2, _ => Amount(most * rng.float()))
    habit = CallBack { percent: [0, 50][rng.below(2)], after_seconds: 200.0 }
    Topic { ..topic(name, calls, 400.0, [0.0, 100.0, 1e6][rng.below(3)]), call_back: habit }
  })

  shifts = List.filled_by(6, _ => {
    hours = ["08:00-09:00", "08:00-08:40", "08:20-09:00", "08:30-10:00"][rng.below(4)]
    shift(hours, rng.sample([0, 1, 2], rng.between(1, 2)), Size(rng.below(4)))
  })

  percent = Percent.units(10_000 - 1000 * rng.below(7))
  Plan { ..plan_of(topics, shifts), target: Target { percent, within_seconds: 20 } }
}

pub fn with_drawn_promises(edit rng: random.Rng, plan: Plan) -> Plan {
  promises = List.filled_by(rng.between(1, 3), index => {
    var promise = Promise { name: "{index}", percent: Percent.units(10_000 - 1250 * rng.below(7)) }
    if rng.below(3) > 0 { promise.within_seconds = [0, 20, 300][rng.below(3)] }
    if rng.below(2) > 0 { promise.topic = rng.below(plan.topics.size) }
    promise.each_half_hour = rng.below(2) > 0
    promise
  })

  Plan { ..plan, promises }
}
