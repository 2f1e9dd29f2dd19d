// Counts the calls that each promise covers, and works out how far they fall short.
//
// A promise is judged in parts: one for each half hour if those are separate, and else just one.

import ./callers { Call }
import ./clock
import ./floor { Ending }
import ./plan { Plan }
import ./tally { Shortfall, Tally }

// A tally for each part of each of the plan's promises. Its prompt calls are those that count.
pub data PromiseTallies { by_promise: List<List<Tally>> }

pub fn PromiseTallies.new(plan: Plan) -> PromiseTallies {
  by_promise = plan.promises.map(promise => {
    List.filled(if promise.each_half_hour { plan.periods } else { 1 }, Tally.new())
  })

  PromiseTallies { by_promise }
}

pub fn PromiseTallies.count(edit self, call: Call, ending: Ending, plan: Plan) {
  for index, promise in plan.promises {
    if promise.topic is some(topic) and topic != call.topic { continue }
    part = if promise.each_half_hour { call.arrives / clock.ms_per_period } else { 0 }
    @by_promise[index][part].count_within(promise.within_seconds, call, ending, plan)
  }
}

pub fn PromiseTallies.add(edit self, other: PromiseTallies) {
  for promise, tallies in other.by_promise {
    for part, tally in tallies { @by_promise[promise][part].add(tally) }
  }
}

// Adds up what the target lacks of all the calls, and what each part of each promise lacks.
pub fn shortfall(plan: Plan, total: Tally, promised: PromiseTallies) -> Shortfall {
  var sum = total.lacks(plan.target.percent)
  for index, promise in plan.promises {
    for part in promised.by_promise[index] { sum += part.lacks(promise.percent) }
  }

  sum
}
