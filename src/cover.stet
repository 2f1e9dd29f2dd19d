// The two rules that keep a topic's last agent. Without an agent, each of their topics that expects
// calls must still be known by someone, and must have someone on duty during their hours.
//
// The second rule alone wouldn't do, since an agent's hours may miss all of their topic's calls.

import ./clock { Span }
import ./floor { is_on_duty }
import ./plan { Plan, Scope, Shift }

spec fn is_ever_expected(plan: Plan, topic: Int) -> Bool {
  0 <= topic < plan.topics.size and any expected in plan.topics[topic].calls { expected > 0.0 }
}

spec fn is_known(plan: Plan, roster: [Size], topic: Int) -> Bool {
  any index, shift in plan.shifts {
    index < roster.size and roster[index] > 0 and shift.topics.has(topic)
  }
}

// Each of the shift's topics that expects calls is known by someone, whatever their hours.
pub spec fn knows_topics(plan: Plan, roster: [Size], shift: Shift) -> Bool {
  every topic in shift.topics {
    if is_ever_expected(plan, topic) { is_known(plan, roster, topic) }
  }
}

pub fn leaves_topic_unknown(plan: Plan, roster: [Size], shift: Shift) -> Bool {
  claim result == not knows_topics(plan, roster, shift)

  shift.topics.any(topic => goes_unserved(plan, roster, topic))
}

// The topic expects calls, and nobody on the roster knows it.
fn goes_unserved(plan: Plan, roster: [Size], topic: Int) -> Bool {
  claim result == (is_ever_expected(plan, topic) and not is_known(plan, roster, topic))

  for index, shift in plan.shifts {
    if roster[index] > 0 and shift.topics.has(topic) { return false }
  }

  plan.expects_calls(Scope { topic })
}

// This spells out the milliseconds in a half hour, so that a slip in clock's constant can't change
// both the code and its claims.
spec fn is_expected_at(plan: Plan, topic: Int, time: Int) -> Bool {
  0 <= topic < plan.topics.size and any period, expected in plan.topics[topic].calls {
    expected > 0.0 and period * 1_800_000 <= time < (period + 1) * 1_800_000
  }
}

spec fn has_someone_on_duty(plan: Plan, roster: [Size], topic: Int, time: Int) -> Bool {
  any index, shift in plan.shifts {
    index < roster.size
      and roster[index] > 0
      and shift.topics.has(topic)
      and is_on_duty(shift.on_duty, time)
  }
}

// At every moment of the shift, each of its topics that expects calls has someone on duty.
pub spec fn covers_hours(plan: Plan, roster: [Size], shift: Shift) -> Bool {
  every topic in shift.topics {
    every time: Int {
      if is_on_duty(shift.on_duty, time) and is_expected_at(plan, topic, time) {
        has_someone_on_duty(plan, roster, topic, time)
      }
    }
  }
}

pub fn leaves_hours_uncovered(plan: Plan, roster: [Size], shift: Shift) -> Bool {
  claim result == not covers_hours(plan, roster, shift)

  shift.topics.any(topic => shift.on_duty.any(span => is_deserted(plan, roster, topic, span)))
}

// At some moment of the span, the topic expects calls and nobody who knows it is on duty.
fn is_deserted(plan: Plan, roster: [Size], topic: Int, span: Span) -> Bool {
  claim result == any time in span.start..span.end {
    is_expected_at(plan, topic, time) and not has_someone_on_duty(plan, roster, topic, time)
  }

  var time = span.start
  for period in 0..plan.periods {
    // There's no gap before this time,
    invariant time >= span.start and every earlier in span.start..time {
      if is_expected_at(plan, topic, earlier) { has_someone_on_duty(plan, roster, topic, earlier) }
    }

    // and it's past all of the span's earlier half hours that expect calls.
    invariant every done in 0..period {
      if plan.topics[topic].calls[done] > 0.0 {
        time >= min(span.end, (done + 1) * clock.ms_per_period)
      }
    }

    if time >= span.end { break }
    if not plan.expects_calls(Scope { topic, period }) { continue }
    time = max(time, period * clock.ms_per_period)
    while time < min(span.end, (period + 1) * clock.ms_per_period) {
      time = on_duty_until(plan, roster, topic, time) else return true
    }
  }

  false
}

// Of those who know the topic and are on duty at this time, returns when the last one stops.
fn on_duty_until(plan: Plan, roster: [Size], topic: Int, time: Int) -> Int? {
  claim (result is not none) == has_someone_on_duty(plan, roster, topic, time)
  claim if result is some(end) {
    time < end and every later in time..end { has_someone_on_duty(plan, roster, topic, later) }
  }

  var until = time
  for index, shift in plan.shifts {
    for span in shift.on_duty {
      if span.start <= time and until < span.end and roster[index] > 0 and shift.topics.has(topic) {
        until = span.end
      }
    }
  }

  if until > time { until } else { none }
}
