// Small plans for the tests to start from.

import ./clock { ClockTime, Hours }
import ./plan { Amount, Plan, Shift, Target, Topic }

const opens = ClockTime { minute: 8 * 60 }

pub fn topic(name: Str, calls: [Amount], handling_seconds: F64, patience_seconds: F64) -> Topic {
  Topic { name, calls, handling_seconds, patience_seconds }
}

// The shift is named after its hours.
pub fn shift(hours: Str, topics: [Int], available: Size) -> Shift {
  stretch = Hours.read(hours) else panic("the test has bad hours")
  on_duty = clock.spans_while_open([stretch], opens, clock.minutes_per_day)
  Shift { name: hours, hours: [stretch], on_duty, topics, available }
}

// The lines open at 08:00, and the target is 80% within 20 seconds.
pub fn plan_of(topics: [Topic], shifts: [Shift]) -> Plan {
  target = Target { percent: 80, within_seconds: 20 }
  Plan { opens, periods: topics[0].calls.size, target, topics, shifts }
}
