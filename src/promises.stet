// Counts the calls that each promise covers, and works out how far they fall short.

import ./callers { Call }
import ./floor { Ending }
import ./plan { Plan, Promise, hundred_percent }
import ./tally { Shortfall, Tally }

// A tally for each part of each of the plan's promises. Its prompt calls are those that count.
pub data PromiseTallies { by_promise: List<List<Tally>> }

pub fn PromiseTallies.new(plan: Plan) -> PromiseTallies {
  claim result.by_promise.size == plan.promises.size and every index, parts in result.by_promise {
    parts.size == (if plan.promises[index].each_half_hour { plan.periods } else { 1 })
      and every tally in parts { tally.calls == 0 }
  }

  by_promise = plan.promises.map(promise => List.filled(promise.part_count(plan), Tally.new()))
  PromiseTallies { by_promise }
}

spec fn covers(promise: Promise, part: Int, call: Call) -> Bool {
  (promise.topic is none or promise.topic == call.topic)
    and if promise.each_half_hour {
      part * 1_800_000 <= call.arrives < (part + 1) * 1_800_000
    } else {
      part == 0
    }
}

spec fn is_answered_in_time(promise: Promise, call: Call, ending: Ending) -> Bool {
  ending is :answered(pickup)
    and if promise.within_seconds is some(seconds) { pickup.at <= call.arrives + seconds * 1000 }
}

// A call that's covered is counted once, however it ended, and any other is left out.
spec fn is_counted(
  promise: Promise,
  call: Call,
  ending: Ending,
  was: [Tally],
  now: [Tally],
) -> Bool {
  now.size == was.size and every part, tally in now {
    tally.calls == was[part].calls + Int(covers(promise, part, call))
      and tally.prompt
        == was[part].prompt
          + Int(covers(promise, part, call) and is_answered_in_time(promise, call, ending))
  }
}

pub fn PromiseTallies.count(edit self, call: Call, ending: Ending, plan: Plan) {
  claim every index, promise in plan.promises {
    if index < @by_promise.size {
      is_counted(promise, call, ending, (old @by_promise)[index], @by_promise[index])
    }
  }

  for index, promise in plan.promises {
    if promise.topic is some(topic) and topic != call.topic { continue }
    part = promise.part_at(call.arrives)
    @by_promise[index][part].count_within(promise.within_seconds, call, ending, plan)
  }
}

pub fn PromiseTallies.add(edit self, other: PromiseTallies) {
  for promise, tallies in other.by_promise {
    for part, tally in tallies { @by_promise[promise][part].add(tally) }
  }
}

// Adds up what the target lacks of all the calls, and what each part of each promise lacks.
pub fn shortfall(plan: Plan, total: Tally, promised: PromiseTallies) -> Shortfall {
  // A surplus in one place never makes up for a miss in another.
  claim result >= 0
  claim (result == 0)
    == (total.prompt * hundred_percent >= plan.target.percent.units * total.calls
      and every index, promise in plan.promises {
        every part in promised.by_promise[index] { part.keeps(promise) }
      })

  var sum = total.lacks(plan.target.percent)
  for index, promise in plan.promises {
    for part in promised.by_promise[index] { sum += part.lacks(promise.percent) }
  }

  sum
}
