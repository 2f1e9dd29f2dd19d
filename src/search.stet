// Adds one agent's shift at a time to the current roster, and then takes off any spare agents.

import ./cover
import ./floor { Roster }
import ./plan { Plan }
import ./ranking { Candidate, aim_on, choose, gain, score }
import ./staffing { Staffing, Step }
import ./trials { DaySet, Trial, Trials }

// Tries one more agent on each shift that has any left.
fn try_shifts(plan: Plan, trials: Trials, day_set: DaySet, roster: Roster) -> List<Candidate> {
  claim every candidate in result {
    0 <= candidate.shift < plan.shifts.size
      and roster[candidate.shift] < plan.shifts[candidate.shift].available
  }

  claim every index, shift in plan.shifts {
    if roster[index] < shift.available { result.map(candidate => candidate.shift).has(index) }
  }

  var open = List<Int>(), rosters = List<Roster>()
  for index, shift in plan.shifts {
    invariant every at in open {
      0 <= at < index and at < roster.size and roster[at] < plan.shifts[at].available
    }

    invariant every earlier in 0..index {
      if roster[earlier] < plan.shifts[earlier].available { open.has(earlier) }
    }

    if roster[index] >= shift.available { continue }
    var larger = copy roster
    larger[index] += 1
    open.push(index)
    rosters.push(larger)
  }

  tried = trials.compare(plan, rosters, day_set)
  List.filled_by(open.size, at => {
    Candidate { shift: open[at], minutes: plan.shifts[open[at]].minutes(), trial: tried[at] }
  })
}

spec fn topics_can_spare(plan: Plan, roster: Roster, shift: Int) -> Bool {
  cover.knows_topics(plan, without_one(roster, shift), plan.shifts[shift])
    and cover.covers_hours(plan, without_one(roster, shift), plan.shifts[shift])
}

spec fn holds_on_trial_days(plan: Plan, trials: Trials, roster: Roster, shift: Int) -> Bool {
  with_them = trial_of(plan, trials, roster)
  without_them = trial_of(plan, trials, without_one(roster, shift))
  if plan.promises.is_empty() {
    without_them.total.meets(plan.target)
      or without_them.total.prompt * with_them.total.calls
        >= with_them.total.prompt * without_them.total.calls
  } else {
    without_them.shortfall <= with_them.shortfall
  }
}

// Someone is on the shift, and their topics and both sets of days could do without them.
spec fn is_spare(plan: Plan, trials: Trials, roster: Roster, shift: Int) -> Bool {
  roster[shift] > 0
    and topics_can_spare(plan, roster, shift)
    and holds_on_trial_days(plan, trials, roster, shift)
    and trials.measure(plan, without_one(roster, shift)).meets(plan)
}

spec fn has_no_spare(plan: Plan, trials: Trials, roster: Roster) -> Bool {
  every shift in 0..plan.shifts.size { not is_spare(plan, trials, roster, shift) }
}

// Adds shifts to the current roster until it passes, and then takes off spare agents. If it doesn't
// pass, returns the first roster that did best on the trial days. `on_step` is given the steps so
// far after each one.
pub fn staff(plan: Plan, trials: Trials, on_step: fn([Step])) -> Staffing {
  claim result.is_sound(plan, trials)

  // A passing roster has no spare agent.
  claim if result.meets(plan) { has_no_spare(plan, trials, result.roster) }

  // Taking agents off never ends in a failure, or with nobody for one of their topics.
  claim result.meets(plan) or result.taken_off.is_empty()
  claim result.keeps_topics_known(plan)

  // Nor does it leave a topic with nobody on duty at a moment when it expects calls and had
  // someone.
  claim result.keeps_hours_covered(plan)

  // A manager whose roster passes is never told to add an agent, or handed one that fails.
  claim if result.current_results.meets(plan) { result.added.is_empty() and result.meets(plan) }

  // Nobody loses their shift for the sake of a roster that fails.
  claim result.meets(plan)
    or every index, shift in plan.shifts { result.roster[index] >= shift.current }

  // A failing roster is just what was chosen on the trial days.
  claim result.meets(plan) or any add_shifts(_, _, day_set) returned chosen {
    day_set == :trial and identical(result, chosen)
  } except [on_step]

  staffing = add_shifts(plan, trials, :trial, Staffing.current(plan, trials), on_step)
  if staffing.meets(plan) { return take_off_spares(plan, trials, staffing, on_step) }

  // The trial days may have nothing left to gain while the report days, which give the verdict,
  // still do. Shifts that are chosen on those flatter the report, so they're only kept for a pass.
  topped_up = add_shifts(plan, trials, :report, staffing, on_step)
  if topped_up.meets(plan) { take_off_spares(plan, trials, topped_up, on_step) } else { staffing }
}

// Adds the shift that does best on one set of days, until the roster passes. If none helps before
// that, returns the first roster with the best share on those days, or with promises the least
// shortfall.
fn add_shifts(
  plan: Plan,
  trials: Trials,
  day_set: DaySet,
  start: Staffing,
  on_step: fn([Step]),
) -> Staffing {
  proved require start.is_sound(plan, trials)
  claim result.is_sound(plan, trials) and result.taken_off == start.taken_off
  claim if start.meets(plan) { identical(result, start) }

  // The choice is made among all the shifts that were tried.
  claim before choose(candidates, _, _) {
    last try_shifts returned tried and identical(candidates, tried)
  } except [on_step]

  // It goes by the share without promises, and else by the cut, which is per hour on the trial
  // days.
  claim before choose(_, _, chosen_by) {
    (chosen_by == :share) == plan.promises.is_empty()
      and (chosen_by == :cut) == (not plan.promises.is_empty() and day_set == :report)
  } except [on_step]

  // The next roster is the one that they were tried on, with one more agent on the chosen shift.
  claim before Trials.measure(_, _, larger) {
    last try_shifts(_, _, _, roster) returned _
      and last choose returned some(chosen)
      and every shift, agents in larger { agents == roster[shift] + Int(shift == chosen.shift) }
  } except [on_step]

  aim = aim_on(plan, day_set)
  var staffing = copy start, trial = trials.compare(plan, [start.roster], day_set)[0]
  var best = copy start, best_trial = trial
  while not staffing.meets(plan) {
    chosen = choose(try_shifts(plan, trials, day_set, staffing.roster), trial, aim) else return best
    trial = chosen.trial
    staffing.roster[chosen.shift] += 1
    staffing.results = trials.measure(plan, staffing.roster)
    staffing.added.push(Step { shift: chosen.shift, total: staffing.results.whole_day.total })
    on_step(staffing.added)
    if gain(trial, best_trial, aim) > 0 { (best, best_trial) = (staffing, trial) }
  }

  staffing
}

// Takes spare agents off a passing roster, and judges the rest afresh after each one goes.
fn take_off_spares(plan: Plan, trials: Trials, start: Staffing, on_step: fn([Step])) -> Staffing {
  proved require start.is_sound(plan, trials) and start.meets(plan) and start.taken_off.is_empty()
  claim result.is_sound(plan, trials) and result.added == start.added
  claim result.meets(plan) and result.keeps_topics_known(plan) and result.keeps_hours_covered(plan)
  claim has_no_spare(plan, trials, result.roster)

  var staffing = copy start
  while first_spare(plan, trials, staffing.roster) is some(chosen) {
    staffing.roster = without_one(staffing.roster, chosen.shift)
    staffing.results = trials.measure(plan, staffing.roster)
    staffing.taken_off.push(Step { shift: chosen.shift, total: staffing.results.whole_day.total })
    on_step(copy staffing.added + copy staffing.taken_off)
  }

  staffing
}

// Returns the spare agent who goes first. The report days are only played until one is found.
fn first_spare(plan: Plan, trials: Trials, roster: Roster) -> Candidate? {
  claim if result is none { has_no_spare(plan, trials, roster) }
  claim if result is some(first) {
    0 <= first.shift < plan.shifts.size and is_spare(plan, trials, roster, first.shift)
  }

  for candidate in try_removals(plan, trials, roster).sorted_by(leaving_order) {
    smaller = without_one(roster, candidate.shift)
    if trials.measure(plan, smaller).meets(plan) { return candidate }
  }

  none
}

// The longest hours go first. Ties go to the better share, then to less waiting, and then to the
// shift that's listed last.
fn leaving_order(candidate: Candidate) -> (Int, i128, Int, Int) {
  total = candidate.trial.total
  (-candidate.minutes, -score(total), total.waited_ms, -candidate.shift)
}

// Tries one agent fewer on each shift, and lists those whom their topics and the trial days can do
// without. A pass on the report days alone could be luck.
fn try_removals(plan: Plan, trials: Trials, roster: Roster) -> List<Candidate> {
  claim every candidate in result {
    0 <= candidate.shift < plan.shifts.size
      and roster[candidate.shift] > 0
      and topics_can_spare(plan, roster, candidate.shift)
      and holds_on_trial_days(plan, trials, roster, candidate.shift)
  }

  claim every shift in 0..plan.shifts.size {
    if roster[shift] > 0
        and topics_can_spare(plan, roster, shift)
        and holds_on_trial_days(plan, trials, roster, shift) {
      any candidate in result { candidate.shift == shift }
    }
  }

  before = trial_of(plan, trials, roster)
  var candidates = List<Candidate>()
  for index, shift in plan.shifts {
    if roster[index] == 0 { continue }
    smaller = without_one(roster, index)
    if cover.leaves_topic_unknown(plan, smaller, shift) { continue }
    if cover.leaves_hours_uncovered(plan, smaller, shift) { continue }
    trial = trial_of(plan, trials, smaller)
    if holds_up(plan, trial, before) {
      candidates.push(Candidate { shift: index, minutes: shift.minutes(), trial })
    }
  }

  candidates
}

fn holds_up(plan: Plan, trial: Trial, before: Trial) -> Bool {
  if not plan.promises.is_empty() { return trial.shortfall <= before.shortfall }
  trial.total.meets(plan.target) or not trial.total.has_lower_share(before.total)
}

fn trial_of(plan: Plan, trials: Trials, roster: Roster) -> Trial {
  trials.compare(plan, [roster], :trial)[0]
}

fn without_one(roster: Roster, shift: Int) -> Roster {
  claim result.size == roster.size
    and every index, agents in result { agents == roster[index] - Int(index == shift) }

  var smaller = copy roster
  smaller[shift] -= 1
  smaller
}
