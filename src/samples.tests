// Small plans and tallies for the tests to start from, and the helpers that they share.

import ./callers { Call }
import ./clock { ClockTime, Hours }
import ./day
import ./floor { Agent, Ending, Pickup }
import ./plan { Amount, Plan, Shift, Target, Topic }
import ./ranking { Candidate }
import ./tally { Tally }
import ./trials { Trial }

const opens = ClockTime { minute: 8 * 60 }

pub fn topic(name: Str, calls: [Amount], handling_seconds: F64, patience_seconds: F64) -> Topic {
  Topic { name, calls, handling_seconds, patience_seconds }
}

// The shift is named after its hours.
pub fn shift(hours: Str, topics: [Int], available: Size) -> Shift {
  stretch = Hours.read(hours) else panic("the test has bad hours")
  on_duty = clock.spans_while_open([stretch], opens, clock.minutes_per_day)
  Shift { name: hours, hours: [stretch], on_duty, topics, available }
}

// The lines open at 08:00, and the target is 80% within 20 seconds.
pub fn plan_of(topics: [Topic], shifts: [Shift]) -> Plan {
  target = Target { percent: 80, within_seconds: 20 }
  Plan { opens, periods: topics[0].calls.size, target, topics, shifts }
}

pub fn with_current(take plan: Plan, roster: [Size]) -> Plan {
  for index, agents in roster { plan.shifts[index].current = agents }
  plan
}

pub fn answered_at(at: Int, by_shift: Int = 0, seat: Int = 0) -> Ending {
  :answered(Pickup { agent: Agent { shift: by_shift, seat }, at })
}

// Counts calls that arrive at opening: some answered at once, some abandoned after a second, some
// answered after a minute and some that wait for the whole half hour.
pub fn tally_of(prompt: Int, abandoned: Int, late: Int = 0, still_waiting: Int = 0) -> Tally {
  plan = plan_of([topic("t", [1.0], 1.0, 1.0)], [])
  call = Call { caller: 0, topic: 0, arrives: 0, handling: 1, patience: 1000, luck: 0 }
  var tally = Tally.new()
  for _ in 0..prompt { tally.count(call, answered_at(0), plan) }
  for _ in 0..abandoned { tally.count(call, :abandoned(1000), plan) }
  for _ in 0..late { tally.count(call, answered_at(60_000), plan) }
  for _ in 0..still_waiting { tally.count(call, :still_waiting, plan) }
  tally
}

pub fn trial_with(prompt: Int, abandoned: Int, shortfall: Int = 0) -> Trial {
  Trial { total: tally_of(prompt, abandoned), shortfall }
}

pub fn candidate(
  index: Int,
  minutes: Int,
  prompt: Int,
  abandoned: Int,
  shortfall: Int = 0,
) -> Candidate {
  Candidate { shift: index, minutes, trial: trial_with(prompt, abandoned, shortfall) }
}

// Returns the share of calls that were answered promptly, from 0 to 1, or none if nobody called.
pub fn prompt_share(tally: Tally) -> F64? {
  if tally.calls == 0 { none } else { F64(tally.prompt) / F64(tally.calls) }
}

// A day's calls in order of arrival, each with how it ended.
pub type Log = List<(Call, Ending)>

pub fn played(plan: Plan, roster: [Size], first_calls: [Call]) -> Log {
  var log = Log()
  day.play(plan, roster, first_calls, (call, ending) => log.push((call, ending)))
  log
}

pub fn is_near(actual: F64?, expected: F64, tolerance: F64) -> Bool {
  actual is some(value) and (value - expected).abs() <= tolerance
}
