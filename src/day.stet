// Plays one day's callers against a roster.

import ./callers { Call }
import ./floor { Ending, Floor }
import ./plan { Plan }

spec fn call_backs_made() -> Int {
  Call.call_back.calls.count(made => made.result is some(some(_)))
}

// Passes each call to `record` with how it ended, in order of arrival. That includes call-backs.
pub fn play(plan: Plan, roster: [Size], first_calls: [Call], record: fn(Call, Ending)) {
  // No call is lost or made up: there's one ending for each first call and each call-back.
  claim Floor.offer.calls.size == first_calls.size + call_backs_made() except [record]

  // The calls go to this roster, on this plan's shifts and hours.
  claim before Floor.offer(agents, _) {
    agents.roster == roster
      and identical(agents.shifts, plan.shifts)
      and agents.closes == plan.closes()
  } except [record]

  // One floor has all of the day's bookings, so its rule of one call at a time holds for the day.
  claim Floor.new.calls.size == 1 except [record]

  var floor = Floor.new(plan, roster), call_backs = Heap<Call>(), next = 0
  while take_earliest(first_calls, edit next, edit call_backs) is some(call) {
    invariant 0 <= next <= first_calls.size
    invariant Floor.offer.calls.size + call_backs.size == next + call_backs_made()

    ending = floor.offer(call)
    record(call, ending)
    if ending is :abandoned(_)
        and call.call_back(plan.topics[call.topic], floor.closes) is some(again) {
      call_backs.push(again, (a, b) => a.comes_before(b))
    }
  }
}

fn take_earliest(first_calls: [Call], edit next: Int, edit call_backs: Heap<Call>) -> Call? {
  if first_calls.get(next) is some(call)
      and not (call_backs.peek() is some(again) and again.comes_before(call)) {
    next += 1
    return call
  }

  call_backs.pop((a, b) => a.comes_before(b))
}
