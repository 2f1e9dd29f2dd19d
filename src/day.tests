import random
import ./clock { Span }
import ./floor { Agent, Pickup }
import ./plan { CallBack, Shift, Topic }
import ./samples { Log, plan_of, played, shift, topic }

// A model with a real queue, which looks at every millisecond from `start` until closing.
fn modeled(plan: Plan, roster: [Size], first_calls: [Call], start: Int) -> Log {
  var agents = List<(Agent, Int)>()  // each with the time at which their last call ends
  for index, count in roster {
    for seat in 0..count { agents.push((Agent { shift: index, seat }, 0)) }
  }

  var coming = copy first_calls, queue = List<Call>(), log = Log()
  for now in start..plan.closes() {
    queue.append(coming.filter(call => call.arrives == now).sorted_by(call => call.caller))
    for call in replace(edit queue, []) {
      able = agents.filter(((agent, free_at)) => {
        works = plan.shifts[agent.shift]
        free_at <= now
          and works.topics.has(call.topic)
          and works.on_duty.any(span => span.start <= now < span.end)
      })

      chosen = able.min_by(((agent, free_at)) => {
        (plan.shifts[agent.shift].topics.size, agent.shift, free_at)
      })

      if chosen is some((agent, _)) {
        for edit entry in agents {
          if entry.0 == agent { entry.1 = now + call.handling }
        }

        log.push((call, :answered(Pickup { agent, at: now })))
      } else if now - call.arrives == call.patience {
        log.push((call, :abandoned(now)))
        if call.call_back(plan.topics[call.topic], plan.closes()) is some(again) {
          coming.push(again)
        }
      } else {
        queue.push(call)
      }
    }
  }

  for call in queue { log.push((call, :still_waiting)) }
  log.sorted_by(((call, _)) => (call.arrives, call.caller))
}

// The generated days are crowded into their last 60 ms, so that ties are common.
const rush = 1_800_000 - 60

fn random_shift(edit rng: random.Rng) -> Shift {
  marks = List.filled_by(4, _ => rush + rng.below(80) - 10).sorted()
  Shift {
    ..shift("08:00-08:30", rng.sample([0, 1, 2], rng.between(1, 3)), 3),
    on_duty: [Span { start: marks[0], end: marks[1] }, Span { start: marks[2], end: marks[3] }],
  }
}

test "a day ends just as it does with a real queue" (seed: Int) {
  var rng = random.new(seed)
  habit = CallBack { percent: 60, after_seconds: 0.005 }
  subject = Topic { ..topic("t", [1.0], 1.0, 0.008), call_back: habit }
  eager = Topic { ..subject, call_back: CallBack { percent: 90, after_seconds: 0.002 } }
  topics = [subject, eager, Topic { ..subject, call_back: none }]
  plan = plan_of(topics, List.filled_by(4, _ => random_shift(edit rng)))
  roster: List<Size> = List.filled_by(4, _ => Size(rng.below(4)))
  arrivals = List.filled_by(rng.below(50), _ => rush + rng.below(60)).sorted()
  first_calls = List.filled_by(arrivals.size, caller => Call {
    caller,
    topic: rng.below(3),
    arrives: arrivals[caller],
    handling: rng.below(20),
    patience: rng.below(25),
    luck: rng.next(),
  })

  expect played(plan, roster, first_calls) == modeled(plan, roster, first_calls, rush)
}

test "on a full-size day, each caller's calls follow one another, and only the last is answered" {
  habit = CallBack { percent: 50, after_seconds: 120.0 }
  busy = Topic { ..topic("t", List.filled(8, 100.0), 200.0, 40.0), call_back: habit }
  plan = plan_of([busy], [shift("08:00-11:55", [0], 9)])
  first_calls = callers.draw_day(plan, 7, 0)
  log = played(plan, [8], first_calls)
  expect log.size > first_calls.size + 100
  expect log.any(((_, ending)) => ending is :still_waiting)
  for first in first_calls {
    tries = log.filter(((call, _)) => call.caller == first.caller)
    expect tries[0].0 == first
    for index in 1..tries.size {
      expect tries[index - 1].1 is :abandoned(at) and at < tries[index].0.arrives
    }
  }
}
