// Says what a spare agent is, finds them, and takes them off a passing roster.

import ./cover
import ./floor { Roster }
import ./plan { Plan }
import ./ranking { Candidate, score }
import ./staffing { Staffing, Step }
import ./trials { Trial, Trials }

// Someone is on the shift, and their topics and both sets of days could do without them.
spec fn is_spare(plan: Plan, trials: Trials, roster: Roster, shift: Int) -> Bool {
  roster[shift] > 0
    and topics_can_spare(plan, roster, shift)
    and holds_on_trial_days(plan, trials, roster, shift)
    and trials.measure(plan, without_one(roster, shift)).meets(plan)
}

spec fn topics_can_spare(plan: Plan, roster: Roster, shift: Int) -> Bool {
  cover.knows_topics(plan, without_one(roster, shift), plan.shifts[shift])
    and cover.covers_hours(plan, without_one(roster, shift), plan.shifts[shift])
}

// Without promises, the share still meets the target or is no lower. With them, the shortfall is no
// greater.
spec fn holds_on_trial_days(plan: Plan, trials: Trials, roster: Roster, shift: Int) -> Bool {
  with_them = trial_of(plan, trials, roster)
  without_them = trial_of(plan, trials, without_one(roster, shift))
  if plan.promises.is_empty() {
    without_them.total.meets(plan.target)
      or without_them.total.prompt * with_them.total.calls
        >= with_them.total.prompt * without_them.total.calls
  } else {
    without_them.shortfall <= with_them.shortfall
  }
}

pub spec fn has_no_spare(plan: Plan, trials: Trials, roster: Roster) -> Bool {
  every shift in 0..plan.shifts.size { not is_spare(plan, trials, roster, shift) }
}

// Takes spare agents off a passing roster, and judges the rest afresh after each one goes.
pub fn take_off_spares(
  plan: Plan,
  trials: Trials,
  start: Staffing,
  on_step: fn([Step]),
) -> Staffing {
  proved require start.is_sound(plan, trials) and start.meets(plan) and start.taken_off.is_empty()
  claim result.is_sound(plan, trials) and result.added == start.added
  claim result.meets(plan) and result.keeps_topics_known(plan) and result.keeps_hours_covered(plan)
  claim has_no_spare(plan, trials, result.roster)

  var staffing = copy start
  while first_spare(plan, trials, staffing.roster) is some(chosen) {
    staffing.roster = without_one(staffing.roster, chosen.shift)
    staffing.results = trials.measure(plan, staffing.roster)
    staffing.taken_off.push(Step { shift: chosen.shift, total: staffing.results.whole_day.total })
    on_step(copy staffing.added + copy staffing.taken_off)
  }

  staffing
}

// Returns the spare agent who goes first. The report days are only played until one is found.
fn first_spare(plan: Plan, trials: Trials, roster: Roster) -> Candidate? {
  claim if result is none { has_no_spare(plan, trials, roster) }
  claim if result is some(first) {
    0 <= first.shift < plan.shifts.size and is_spare(plan, trials, roster, first.shift)
  }

  for candidate in try_removals(plan, trials, roster).sorted_by(leaving_order) {
    smaller = without_one(roster, candidate.shift)
    if trials.measure(plan, smaller).meets(plan) { return candidate }
  }

  none
}

// The longest hours go first. Ties go to the better share, then to less waiting, and then to the
// shift that's listed last.
fn leaving_order(candidate: Candidate) -> (Int, i128, Int, Int) {
  total = candidate.trial.total
  (-candidate.minutes, -score(total), total.waited_ms, -candidate.shift)
}

// Tries one agent fewer on each shift, and lists those whom their topics and the trial days can do
// without. A pass on the report days alone could be luck.
fn try_removals(plan: Plan, trials: Trials, roster: Roster) -> List<Candidate> {
  claim every candidate in result {
    0 <= candidate.shift < plan.shifts.size
      and roster[candidate.shift] > 0
      and topics_can_spare(plan, roster, candidate.shift)
      and holds_on_trial_days(plan, trials, roster, candidate.shift)
  }

  claim every shift in 0..plan.shifts.size {
    if roster[shift] > 0
        and topics_can_spare(plan, roster, shift)
        and holds_on_trial_days(plan, trials, roster, shift) {
      any candidate in result { candidate.shift == shift }
    }
  }

  before = trial_of(plan, trials, roster)
  var candidates = List<Candidate>()
  for index, shift in plan.shifts {
    if roster[index] == 0 { continue }
    smaller = without_one(roster, index)
    if cover.leaves_topic_unknown(plan, smaller, shift) { continue }
    if cover.leaves_hours_uncovered(plan, smaller, shift) { continue }
    trial = trial_of(plan, trials, smaller)
    if holds_up(plan, trial, before) {
      candidates.push(Candidate { shift: index, minutes: shift.minutes(), trial })
    }
  }

  candidates
}

fn holds_up(plan: Plan, trial: Trial, before: Trial) -> Bool {
  if not plan.promises.is_empty() { return trial.shortfall <= before.shortfall }
  trial.total.meets(plan.target) or not trial.total.has_lower_share(before.total)
}

fn trial_of(plan: Plan, trials: Trials, roster: Roster) -> Trial {
  trials.compare(plan, [roster], :trial)[0]
}

fn without_one(roster: Roster, shift: Int) -> Roster {
  claim result.size == roster.size
    and every index, agents in result { agents == roster[index] - Int(index == shift) }

  var smaller = copy roster
  smaller[shift] -= 1
  smaller
}
