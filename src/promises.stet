// Counts the calls that each promise covers.
//
// A promise is judged in parts: one for each half hour if those are separate, and else just one.

import ./callers { Call }
import ./clock
import ./floor { Ending }
import ./plan { Plan }
import ./tally { Tally }

// A tally for each part of each of the plan's promises. Its prompt calls are those that count.
pub data PromiseTallies { by_promise: List<List<Tally>> }

pub fn PromiseTallies.new(plan: Plan) -> PromiseTallies {
  by_promise = plan.promises.map(promise => {
    List.filled(if promise.each_half_hour { plan.periods } else { 1 }, Tally.new())
  })

  PromiseTallies { by_promise }
}

pub fn PromiseTallies.count(edit self, call: Call, ending: Ending, plan: Plan) {
  for index, promise in plan.promises {
    if promise.topic is some(topic) and topic != call.topic { continue }
    part = if promise.each_half_hour { call.arrives / clock.ms_per_period } else { 0 }
    @by_promise[index][part].count_within(promise.within_seconds, call, ending, plan)
  }
}
