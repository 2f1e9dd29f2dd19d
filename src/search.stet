// Adds one agent's shift at a time to the current roster, and then takes off any spare agents.

import ./floor { Roster }
import ./plan { Plan }
import ./ranking { Candidate, aim_on, choose, gain }
import ./spares { has_no_spare, take_off_spares }
import ./staffing { Staffing, Step }
import ./trials { DaySet, Trials }

// Adds shifts to the current roster until it passes, and then takes off spare agents. If it doesn't
// pass, returns the first roster that did best on the trial days. `on_step` is given the steps so
// far after each one.
pub fn staff(plan: Plan, trials: Trials, on_step: fn([Step])) -> Staffing {
  claim result.is_sound(plan, trials)

  // A passing roster has no spare agent.
  claim if result.meets(plan) { has_no_spare(plan, trials, result.roster) }

  // Taking agents off never ends in a failure, or with nobody for one of their topics.
  claim result.meets(plan) or result.taken_off.is_empty()
  claim result.keeps_topics_known(plan)

  // Nor does it leave a topic with nobody on duty at a moment when it expects calls and had
  // someone.
  claim result.keeps_hours_covered(plan)

  // A manager whose roster passes is never told to add an agent, or handed one that fails.
  claim if result.current_results.meets(plan) { result.added.is_empty() and result.meets(plan) }

  // Nobody loses their shift for the sake of a roster that fails.
  claim result.meets(plan)
    or every index, shift in plan.shifts { result.roster[index] >= shift.current }

  // A failing roster is just what was chosen on the trial days.
  claim result.meets(plan) or any add_shifts(_, _, day_set) returned chosen {
    day_set == :trial and identical(result, chosen)
  } except [on_step]

  staffing = add_shifts(plan, trials, :trial, Staffing.current(plan, trials), on_step)
  if staffing.meets(plan) { return take_off_spares(plan, trials, staffing, on_step) }

  // The trial days may have nothing left to gain while the report days, which give the verdict,
  // still do. Shifts that are chosen on those flatter the report, so they're only kept for a pass.
  topped_up = add_shifts(plan, trials, :report, staffing, on_step)
  if topped_up.meets(plan) { take_off_spares(plan, trials, topped_up, on_step) } else { staffing }
}

// Adds the shift that does best on one set of days, until the roster passes. If none helps before
// that, returns the first roster with the best share on those days, or with promises the least
// shortfall.
fn add_shifts(
  plan: Plan,
  trials: Trials,
  day_set: DaySet,
  start: Staffing,
  on_step: fn([Step]),
) -> Staffing {
  proved require start.is_sound(plan, trials)
  claim result.is_sound(plan, trials) and result.taken_off == start.taken_off
  claim if start.meets(plan) { identical(result, start) }

  // The choice is made among all the shifts that were tried.
  claim before choose(candidates, _, _) {
    last try_shifts returned tried and identical(candidates, tried)
  } except [on_step]

  // It goes by the share without promises, and else by the cut, which is per hour on the trial
  // days.
  claim before choose(_, _, chosen_by) {
    (chosen_by == :share) == plan.promises.is_empty()
      and (chosen_by == :cut) == (not plan.promises.is_empty() and day_set == :report)
  } except [on_step]

  // The next roster is the one that they were tried on, with one more agent on the chosen shift.
  claim before Trials.measure(_, _, larger) {
    last try_shifts(_, _, _, roster) returned _
      and last choose returned some(chosen)
      and every shift, agents in larger { agents == roster[shift] + Int(shift == chosen.shift) }
  } except [on_step]

  aim = aim_on(plan, day_set)
  var staffing = copy start, trial = trials.compare(plan, [start.roster], day_set)[0]
  var best = copy start, best_trial = trial
  while not staffing.meets(plan) {
    invariant staffing.is_sound(plan, trials) and best.is_sound(plan, trials)

    chosen = choose(try_shifts(plan, trials, day_set, staffing.roster), trial, aim) else return best
    trial = chosen.trial
    staffing.roster[chosen.shift] += 1
    staffing.results = trials.measure(plan, staffing.roster)
    staffing.added.push(Step { shift: chosen.shift, total: staffing.results.whole_day.total })
    on_step(staffing.added)
    if gain(trial, best_trial, aim) > 0 { (best, best_trial) = (staffing, trial) }
  }

  staffing
}

// Tries one more agent on each shift that has any left.
fn try_shifts(plan: Plan, trials: Trials, day_set: DaySet, roster: Roster) -> List<Candidate> {
  claim every candidate in result {
    0 <= candidate.shift < plan.shifts.size
      and roster[candidate.shift] < plan.shifts[candidate.shift].available
  }

  claim every index, shift in plan.shifts {
    if roster[index] < shift.available { result.map(candidate => candidate.shift).has(index) }
  }

  var open = List<Int>(), rosters = List<Roster>()
  for index, shift in plan.shifts {
    invariant every at in open {
      0 <= at < index and at < roster.size and roster[at] < plan.shifts[at].available
    }

    invariant every earlier in 0..index {
      if roster[earlier] < plan.shifts[earlier].available { open.has(earlier) }
    }

    if roster[index] >= shift.available { continue }
    var larger = copy roster
    larger[index] += 1
    open.push(index)
    rosters.push(larger)
  }

  tried = trials.compare(plan, rosters, day_set)
  List.filled_by(open.size, at => {
    Candidate { shift: open[at], minutes: plan.shifts[open[at]].minutes(), trial: tried[at] }
  })
}
