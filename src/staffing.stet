// A roster, with the steps that led to it from the current one and the results of both.

import ./cover
import ./floor { Roster }
import ./plan { Plan, Shift }
import ./tally { Tally }
import ./trials { Results, Trials }

// A shift that gained or lost an agent, and the report days' total after that.
pub data Step { shift: Int, total: Tally }

pub data Staffing {
  roster: Roster,
  added: List<Step>,
  taken_off: List<Step> = [],  // after all of those were added
  results: Results,
  current_results: Results,  // of the plan's current roster, before any of the steps
}

// The current roster, before any steps.
pub fn Staffing.current(plan: Plan, trials: Trials) -> Staffing {
  roster = plan.current_roster()
  results = trials.measure(plan, roster)
  Staffing { roster, added: [], results, current_results: results }
}

spec fn is_available(roster: [Size], shifts: [Shift]) -> Bool {
  roster.size == shifts.size
    and every index in 0..shifts.size { roster[index] <= shifts[index].available }
}

spec fn steps_on(shift: Int, steps: [Step]) -> Int { steps.count(step => step.shift == shift) }

// The roster is one that could be worked, and it's the current one changed by just the steps. Each
// of the two has its own results.
pub spec fn Staffing.is_sound(self, plan: Plan, trials: Trials) -> Bool {
  is_available(@roster, plan.shifts)
    and every shift, agents in @roster {
      agents == plan.shifts[shift].current + steps_on(shift, @added) - steps_on(shift, @taken_off)
    }
    and identical(@results, trials.measure(plan, @roster))
    and identical(@current_results, trials.measure(plan, plan.current_roster()))
}

pub fn Staffing.meets(self, plan: Plan) -> Bool { @results.meets(plan) }

// Whatever was known by an agent who was taken off is still known, if it expects calls.
pub spec fn Staffing.keeps_topics_known(self, plan: Plan) -> Bool {
  every step in @taken_off {
    0 <= step.shift < plan.shifts.size
      and cover.knows_topics(plan, @roster, plan.shifts[step.shift])
  }
}

// Wherever a current or added agent would have been on duty for expected calls, someone still is.
pub spec fn Staffing.keeps_hours_covered(self, plan: Plan) -> Bool {
  every index, shift in plan.shifts {
    if shift.current + steps_on(index, @added) > 0 { cover.covers_hours(plan, @roster, shift) }
  }
}
