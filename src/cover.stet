// Whether a roster has someone on duty for a topic while its calls are expected.

import ./floor { is_on_duty }
import ./plan { Plan, Shift }

spec fn is_expected_at(plan: Plan, topic: Int, time: Int) -> Bool {
  0 <= topic < plan.topics.size and any period, expected in plan.topics[topic].calls {
    expected > 0.0 and period * 1_800_000 <= time < (period + 1) * 1_800_000
  }
}

spec fn has_someone_at(plan: Plan, roster: [Size], topic: Int, time: Int) -> Bool {
  any index, shift in plan.shifts {
    index < roster.size
      and roster[index] > 0
      and shift.topics.has(topic)
      and is_on_duty(shift.on_duty, time)
  }
}

// At every moment of the shift, each of its topics that expects calls has someone on duty.
pub spec fn is_covered(plan: Plan, roster: [Size], shift: Shift) -> Bool {
  every topic in shift.topics {
    every time: Int {
      if is_on_duty(shift.on_duty, time) and is_expected_at(plan, topic, time) {
        has_someone_at(plan, roster, topic, time)
      }
    }
  }
}
