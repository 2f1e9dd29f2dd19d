// Ranks the shifts that were tried, and chooses the one that helps most.

import ./clock
import ./plan { Plan }
import ./tally { Tally }
import ./trials { DaySet, Trial }

type ShiftMinutes = Int where 1 <= it <= clock.minutes_per_day

// One more agent on a shift, or one fewer, and how their trial went.
pub data Candidate { shift: Int, minutes: ShiftMinutes, trial: Trial }

// Shares are compared, and not counts, because hang-ups lead to call-backs and so to more calls.
// The scale is fine enough for one call to matter.
pub fn score(trial: Tally) -> i128 {
  claim if trial.calls > 0 { result == trial.prompt * 1_000_000_000_000_000 / trial.calls }

  if trial.calls == 0 { 0 } else { i128(trial.prompt) * 1_000_000_000_000_000 / trial.calls }
}

proof fn score_keeps_order(a: Tally, b: Tally) {
  require a.calls > 0 and b.calls > 0
  claim if score(a) > score(b) { a.prompt * b.calls > b.prompt * a.calls }

  spec scale = 1_000_000_000_000_000

  // Rounding down gains nothing.
  prove score(a) * a.calls <= a.prompt * scale

  // And it loses less than one.
  prove b.prompt * scale < (score(b) + 1) * b.calls

  // Both bounds, over the same denominator.
  prove score(a) * a.calls * b.calls <= a.prompt * scale * b.calls
  prove b.prompt * scale * a.calls < (score(b) + 1) * b.calls * a.calls
}

// What shifts are chosen by: the share of prompt calls, or the cut in the shortfall.
pub type Aim = share | cut_per_hour | cut

// The report days go by the whole cut, so that a shift which would bring a pass is never passed
// over.
pub fn aim_on(plan: Plan, day_set: DaySet) -> Aim {
  if plan.promises.is_empty() { return :share }
  match day_set {
    :trial => :cut_per_hour
    :report => :cut
  }
}

// How much better a trial went than an earlier one. It's below zero if it went worse.
pub fn gain(trial: Trial, before: Trial, aim: Aim) -> i128 {
  match aim {
    :share => score(trial.total) - score(before.total)
    :cut_per_hour | :cut => before.shortfall - trial.shortfall
  }
}

// In a long queue, it may take several more agents before any call is answered promptly. Shorter
// waits count as help so that the search carries on through that stretch.
fn helps(trial: Trial, before: Trial, aim: Aim) -> Bool {
  // No shift counts as help without a real gain, however the scores were rounded.
  claim if aim == :share and result and trial.total.calls > 0 and before.total.calls > 0 {
    trial.total.prompt * before.total.calls > before.total.prompt * trial.total.calls
      or trial.total.waited_ms < before.total.waited_ms
  }

  claim if aim != :share {
    result == (trial.shortfall < before.shortfall or trial.total.waited_ms < before.total.waited_ms)
  }

  proof if trial.total.calls > 0 and before.total.calls > 0 {
    score_keeps_order(trial.total, before.total)
  }

  gain(trial, before, aim) > 0 or trial.total.waited_ms < before.total.waited_ms
}

// No shift is longer than a day, so at this scale two cuts per minute that differ at all differ by
// at least one, and rounding can't make them tie.
const rate_scale = clock.minutes_per_day * clock.minutes_per_day

fn rate(cut: i128, minutes: ShiftMinutes) -> i128 { cut * rate_scale / minutes }

proof fn rate_keeps_order(a: Int, a_minutes: ShiftMinutes, b: Int, b_minutes: ShiftMinutes) {
  claim if a * b_minutes > b * a_minutes { a * rate_scale / a_minutes > b * rate_scale / b_minutes }
}

fn merit(candidate: Candidate, before: Trial, aim: Aim) -> i128 {
  gained = gain(candidate.trial, before, aim)
  if aim == :cut_per_hour { rate(gained, candidate.minutes) } else { gained }
}

spec fn cut_by(candidate: Candidate, before: Trial) -> Int {
  before.shortfall - candidate.trial.shortfall
}

// Ties go to less waiting, then to the shorter shift, and then to the one that's listed first.
pub fn choose(candidates: [Candidate], before: Trial, aim: Aim) -> Candidate? {
  claim (result is none) == candidates.all(candidate => not helps(candidate.trial, before, aim))
  claim if result is some(chosen) { candidates.has(chosen) and helps(chosen.trial, before, aim) }
  claim if aim == :share and result is some(chosen) {
    every other in candidates {
      if helps(other.trial, before, aim) { score(other.trial.total) <= score(chosen.trial.total) }
    }
  }

  // A shift that raises the share is never passed over for one that doesn't.
  claim if aim == :share
      and candidates.any(candidate => score(candidate.trial.total) > score(before.total)) {
    result is some(chosen) and score(chosen.trial.total) > score(before.total)
  }

  // With promises, no shift that helps has a bigger cut, or on the trial days a bigger one per
  // hour.
  claim if aim == :cut and result is some(chosen) {
    every other in candidates {
      if helps(other.trial, before, aim) { cut_by(other, before) <= cut_by(chosen, before) }
    }
  }

  claim every other in candidates {
    if aim == :cut_per_hour and result is some(chosen) and helps(other.trial, before, aim) {
      cut_by(other, before) * chosen.minutes <= cut_by(chosen, before) * other.minutes
    }
  } by {
    if result is some(chosen) {
      rate_keeps_order(cut_by(other, before), other.minutes, cut_by(chosen, before), chosen.minutes)
    }
  }

  // On the report days, the search doesn't stop or fall short if one more agent would lack nothing.
  claim if aim == :cut
      and before.shortfall > 0
      and candidates.any(candidate => candidate.trial.shortfall == 0) {
    result is some(chosen) and chosen.trial.shortfall <= 0
  }

  candidates.filter(candidate => helps(candidate.trial, before, aim)).min_by(candidate => {
    (-merit(candidate, before, aim), candidate.trial.total.waited_ms, candidate.minutes)
  })
}
