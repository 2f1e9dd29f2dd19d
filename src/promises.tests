import ./plan { Promise }
import ./samples { answered_at, plan_of, topic }

fn promising(promises: [Promise]) -> Plan {
  topics = ["a", "b"].map(name => topic(name, [1.0, 1.0], 1.0, 1.0))
  Plan { ..plan_of(topics, []), promises }
}

// Counts one call on the second topic, which arrives a second before the first half hour ends.
// Returns how many calls count in each part of the promise, and out of how many.
fn counts_for(promise: Promise, ending: Ending) -> List<(Int, Int)> {
  plan = promising([promise])
  call = Call { caller: 0, topic: 1, arrives: 1_799_000, handling: 1, patience: 1, luck: 0 }
  var promised = PromiseTallies.new(plan)
  promised.count(call, ending, plan)
  promised.by_promise[0].map(tally => (tally.prompt, tally.calls))
}

const answered = Promise { name: "p", percent: 80 }

test "a call counts by the promise's own time, or if it's answered at all" {
  expect counts_for(Promise { ..answered, within_seconds: 5 }, answered_at(1_804_000)) == [(1, 1)]
  expect counts_for(Promise { ..answered, within_seconds: 5 }, answered_at(1_804_001)) == [(0, 1)]
  expect counts_for(answered, answered_at(3_599_999)) == [(1, 1)]
}

test "a call that's abandoned or still waiting counts against a promise, whatever its time" {
  promise = each(answered, Promise { ..answered, within_seconds: 86_400 })
  expect counts_for(promise, each(Ending.abandoned(1_799_000), Ending.still_waiting)) == [(0, 1)]
}

test "a call is covered by its topic, and the half hour in which it arrived" {
  ending = answered_at(1_801_000)
  expect counts_for(Promise { ..answered, topic: 0 }, ending) == [(0, 0)]
  expect counts_for(Promise { ..answered, topic: 1 }, ending) == [(1, 1)]
  expect counts_for(Promise { ..answered, each_half_hour: true }, ending) == [(1, 1), (0, 0)]
}
