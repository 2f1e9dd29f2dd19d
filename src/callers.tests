import ./plan { CallBack }
import ./samples { is_near, plan_of, topic }

fn two_topics() -> Plan {
  plan_of([topic("a", [40.0, 0.0, 0.5], 200.0, 60.0), topic("b", [10.0, 30.0, 0.0], 50.0, 0.0)], [])
}

fn mean_seconds(calls: [Call], ms: fn(Call) -> Int) -> F64 {
  F64(calls.sum(ms)) / F64(calls.size) / 1000.0
}

test "a seed and a day always give the same callers, in order" (seed: Int, day: u32) {
  calls = draw_day(two_topics(), seed, day)
  expect calls == draw_day(two_topics(), seed, day)
  expect calls != draw_day(two_topics(), seed, Int(day) + 1)
  expect calls != draw_day(two_topics(), seed ^ 1, day)
  expect calls.all(call => call.arrives < two_topics().closes())
  for index in 1..calls.size { expect calls[index - 1].comes_before(calls[index]) }
}

// Each tolerance here is about four standard errors.
test "calls follow the forecast, with a Poisson spread" {
  days = List.filled_by(500, day => draw_day(two_topics(), 1, day))
  for index, forecast in two_topics().topics {
    for period, expected in forecast.calls {
      counts = days.map(calls => {
        calls.count(call => call.topic == index and call.arrives / 1_800_000 == period)
      })

      mean = F64(counts.sum()) / 500.0
      variance = F64(counts.sum(count => count * count)) / 500.0 - mean * mean
      expect is_near(mean, expected, 4.0 * (expected / 500.0).sqrt())
      expect is_near(variance, expected, 0.3 * expected)
    }
  }
}

test "handling times and patience have their topic's means" {
  calls = List.filled_by(250, day => draw_day(two_topics(), 1, day)).join([])
  (a, b) = (calls.filter(call => call.topic == 0), calls.filter(call => call.topic == 1))
  expect is_near(mean_seconds(a, call => call.handling), 200.0, 8.0)
  expect is_near(mean_seconds(a, call => call.patience), 60.0, 2.4)
  expect is_near(mean_seconds(b, call => call.handling), 50.0, 2.0)
  expect b.all(call => call.patience == 0)
}

test "the given share of callers call back, after the given delay" {
  persistent = Topic {
    ..topic("a", [20_000.0], 200.0, 60.0),
    call_back: CallBack { percent: 30, after_seconds: 600.0 },
  }

  calls = draw_day(plan_of([persistent], []), 1, 0)
  again = calls.filter_map(call => call.call_back(persistent, clock.ms_per_day))
  expect is_near(F64(again.size) / F64(calls.size), 0.3, 0.013)
  expect is_near(mean_seconds(again, call => call.patience), 60.0, 3.1)
  delay = mean_seconds(again, call => {
    call.arrives - calls[call.caller].arrives - calls[call.caller].patience
  })

  expect is_near(delay, 600.0, 31.0)

  // Having called back once makes a second call-back no likelier.
  third_tries = again.count(call => call.call_back(persistent, clock.ms_per_day) is not none)
  expect is_near(F64(third_tries) / F64(again.size), 0.3, 0.024)
  expect calls.all(
    call => call.call_back(Topic { ..persistent, call_back: none }, 9_000_000) is none
  )
}

test "a call-back has fresh patience, and is made if it's due at any time before closing" {
  persistent = Topic {
    ..topic("a", [200.0], 200.0, 60.0),
    call_back: CallBack { percent: 99, after_seconds: 600.0 },
  }

  var same_patience = 0, made = 0
  for call in draw_day(plan_of([persistent], []), 1, 0) {
    again = call.call_back(persistent, clock.ms_per_day) else continue
    expect call.call_back(persistent, again.arrives + 1) == again
    expect call.call_back(persistent, again.arrives) is none
    made += 1
    same_patience += Int(again.patience == call.patience)
  }

  expect made > 150 and same_patience == 0
}

test "a huge mean gives lengths that outlast the day" {
  calls = draw_day(plan_of([topic("a", [50.0], F64.max_value(), 1e30)], []), 1, 0)
  expect calls.all(call => call.handling == clock.ms_per_day and call.patience == clock.ms_per_day)
}
