import random
import ./plan { Amount, CallBack, Promise, Topic }
import ./samples { Log, is_near, plan_of, played, prompt_share, shift, topic }

fn two_topics() -> Plan {
  habit = CallBack { percent: 40, after_seconds: 300.0 }
  billing = Topic { ..topic("billing", [12.0, 20.0, 6.0], 200.0, 90.0), call_back: habit }
  plan_of(
    [billing, topic("repairs", [4.0, 0.0, 9.0], 300.0, 400.0)],
    [shift("08:00-09:00", [0], 5), shift("08:30-09:30", [0, 1], 5)],
  )
}

test "a roster's trial doesn't depend on what it's compared with" (seed: Int) {
  trials = Trials { seed, days: 3 }
  together = trials.compare(two_topics(), [[1, 0], [2, 3], [1, 0]], :trial)
  expect together[0] == together[2]
  expect together[1] == trials.compare(two_topics(), [[2, 3]], :trial)[0]
}

test "without call-backs, every roster gets just the same number of calls" (seed: Int) {
  plan = plan_of([topic("t", [30.0], 200.0, 90.0)], [shift("08:00-08:30", [0], 9)])
  trials = Trials { seed, days: 3 }
  drawn = List.filled_by(3, index => trials.trial_day(plan, index).size).sum()
  expect trials.compare(plan, [[0], [2], [9]], :trial).all(trial => trial.total.calls == drawn)
}

test "no report day is a trial day" {
  trials = Trials { seed: 1, days: 4 }
  expect trials.trial_day(two_topics(), each(0..4)) != trials.report_day(two_topics(), each(0..4))
}

test "every day has callers of its own, and so does every seed" {
  var days = List<List<Call>>()
  for seed in 0..3 {
    trials = Trials { seed, days: 6 }
    for index in 0..6 {
      days.push(trials.trial_day(two_topics(), index))
      days.push(trials.report_day(two_topics(), index))
    }
  }

  for index, calls in days { expect not days[..index].has(calls) }
}

// What follows is a plain model of the counting. It keeps a log of every call, and picks out those
// that a figure is about.

fn prompt_calls(log: Log) -> Int {
  log.count(((call, ending)) => ending is :answered(pickup) and pickup.at - call.arrives <= 20_000)
}

// The lines of two_topics close after 90 minutes.
fn waited_ms(log: Log) -> Int {
  log.sum(((call, ending)) => match ending {
    :answered(pickup) => pickup.at - call.arrives
    :abandoned(_) => call.patience
    :still_waiting => 90 * 60_000 - call.arrives
  })
}

fn expect_counts(total: Tally, log: Log) {
  expect total.calls == log.size
  expect total.answered == log.count(((_, ending)) => ending is :answered(_))
  expect total.abandoned == log.count(((_, ending)) => ending is :abandoned(_))
  expect total.still_waiting == log.count(((_, ending)) => ending is :still_waiting)
  expect total.prompt == prompt_calls(log)
  expect total.waited_ms == waited_ms(log)
}

// Sums of floats differ a little with their order.
fn is_same_range(actual: Range?, expected: Range?) -> Bool {
  (some(a), some(b)) = (actual, expected) else return actual == expected
  is_near(a.low, b.low, 1e-4) and is_near(a.high, b.high, 1e-4)
}

fn expect_service(
  service: Service,
  days: [Log],
  day_to_peak_ratio: F64,
  belongs: fn(Call) -> Bool,
) {
  var all = Log(), prompt = PerCall.new(), wait = PerCall.new()
  for whole_day in days {
    log = whole_day.filter(((call, _)) => belongs(call))
    prompt.add_day(F64(prompt_calls(log)), log.size)
    wait.add_day(F64(waited_ms(log)) / 1000.0, log.size)
    all.append(log)
  }

  expect_counts(service.total, all)
  expect is_near(service.wait_seconds.mean(), F64(waited_ms(all)) / 1000.0 / F64(all.size), 1e-9)
  expect is_same_range(service.prompt_range(), prompt.share_range(day_to_peak_ratio))
  expect is_same_range(service.wait_seconds.mean_range(), wait.mean_range())
}

// With 70 days, some of the 64 batches have more than one.
test "a trial counts each call of each trial day once" {
  trials = Trials { seed: 3, days: each(2, 70) }
  rosters: List<Roster> = [[0, 0], [2, 0], [1, 2]]
  totals = trials.compare(two_topics(), rosters, :trial).map(trial => trial.total)
  for at, roster in rosters {
    days = List.filled_by(trials.days, index => trials.trial_day(two_topics(), index))
    expect_counts(totals[at], days.flat_map(calls => played(two_topics(), roster, calls)))
  }
}

test "a report counts each call under its topic, and the half hour in which it arrived" {
  trials = Trials { seed: 3, days: each(2, 70) }
  roster: Roster = each([0, 0], [2, 0], [1, 2])
  days = List.filled_by(trials.days, index => {
    played(two_topics(), roster, trials.report_day(two_topics(), index))
  })

  results = trials.measure(two_topics(), roster)
  expect trials.compare(two_topics(), [roster], :report).map(trial => trial.total)
    == [results.whole_day.total]
  expect results.by_topic.size == 2 and results.by_period.size == 3

  // The busiest half hour expects 20 of the 51 calls, 20 of billing's 38 and 9 of repairs' 13.
  expect_service(results.whole_day, days, 51.0 / 20.0, _ => true)
  for index, service in results.by_topic {
    expect_service(service, days, [38.0 / 20.0, 13.0 / 9.0][index], call => call.topic == index)
  }

  for index, service in results.by_period {
    expect_service(
      service,
      days,
      1.0,
      call => index * 30 <= call.arrives / 60_000 < index * 30 + 30,
    )
  }
}

fn with_promises() -> Plan {
  promised: List<Promise> = [
    Promise { name: "answered", percent: 85 },
    Promise { name: "at once", percent: 50.01, within_seconds: 0, topic: 0 },
    Promise { name: "steady", percent: 62.5, within_seconds: 45, each_half_hour: true },
    Promise { name: "repairs answered", percent: 70, topic: 1, each_half_hour: true },
  ]

  Plan { ..two_topics(), promises: promised }
}

// The calls in one of a promise's half hours, or in its whole day.
fn covered(log: Log, promise: Promise, part: Int) -> Log {
  log.filter(((call, _)) => {
    (promise.topic is none or promise.topic == call.topic)
      and (not promise.each_half_hour or part * 30 <= call.arrives / 60_000 < part * 30 + 30)
  })
}

fn calls_that_count(log: Log, promise: Promise) -> Int {
  log.count(((call, ending)) => match (ending, promise.within_seconds) {
    (:answered(pickup), some(seconds)) => pickup.at <= call.arrives + seconds * 1000
    (:answered(_), none) => true
    else => false
  })
}

test "a report counts each call under every promise that covers it" {
  (plan, trials) = (with_promises(), Trials { seed: 3, days: each(2, 70) })
  roster: Roster = each([0, 0], [2, 0], [1, 2])
  days = List.filled_by(trials.days, index => played(plan, roster, trials.report_day(plan, index)))
  results = trials.measure(plan, roster)
  expect Results { ..results, by_promise: [] } == trials.measure(two_topics(), roster)
  expect results.by_promise.map(services => services.size) == [1, 1, 3, 3]
  for index, promise in plan.promises {
    for part, service in results.by_promise[index] {
      logs = days.map(log => covered(log, promise, part))
      expect service.total.calls == logs.sum(log => log.size)
      expect service.total.prompt == logs.sum(log => calls_that_count(log, promise))

      var share = PerCall.new()
      for log in logs { share.add_day(F64(calls_that_count(log, promise)), log.size) }
      day_to_peak_ratio = [51.0 / 20.0, 38.0 / 20.0, 1.0, 1.0][index]
      expect is_same_range(service.prompt_range(), share.share_range(day_to_peak_ratio))
    }
  }
}

// Each topic has rushes and lulls of its own, and may be so quiet that some days have no calls.
fn uneven_plan(edit rng: random.Rng) -> Plan {
  periods = rng.between(1, 6)
  topics = ["a", "b"].map(name => {
    calls: List<Amount> = List.filled_by(periods, _ => [0.0, 0.0, 0.4, 3.0, 60.0][rng.below(5)])
    habit = CallBack { percent: [0, 50][rng.below(2)], after_seconds: 900.0 }
    Topic { ..topic(name, calls, 60.0, 30.0), call_back: habit }
  })

  Plan { ..plan_of(topics, [shift("08:00-11:00", [0, 1], 20)]), promises: with_promises().promises }
}

// The largest fraction of the calls expected on these topics that's in one half hour.
fn largest_fraction(topics: [Topic]) -> F64 {
  var all = 0.0, most = 0.0
  for period in 0..topics[0].calls.size {
    var calls = 0.0
    for each_topic in topics { calls += each_topic.calls[period] }
    (all, most) = (all + calls, max(most, calls))
  }

  most / all
}

// Adds one more half hour to a row's calls, with this fraction of a day's, and expects its range to
// hold the share whether none of them count or all do.
fn expect_room(service: Service, days: [Log], fraction: F64, belongs: fn(Call) -> Bool) {
  days_with_calls = days.count(log => log.any(((call, _)) => belongs(call)))
  expect (service.prompt_range() is none) == (days_with_calls < 2)
  Range { low, high } = service.prompt_range() else return
  (counted, calls) = (F64(service.total.prompt), F64(service.total.calls))
  more = calls / F64(days_with_calls) * fraction

  // The margin is for the rounding of floats.
  expect low <= counted / (calls + more) + 1e-12
  expect high >= (counted + more) / (calls + more) - 1e-12
}

test "every range for a share has room for one more of its busiest half hours" (seed: Int) {
  var rng = random.new(seed)
  (plan, trials) = (uneven_plan(edit rng), Trials { seed, days: rng.between(2, 12) })
  roster: Roster = [Size([0, 2, 20][rng.below(3)])]
  days = List.filled_by(trials.days, index => played(plan, roster, trials.report_day(plan, index)))
  results = trials.measure(plan, roster)
  expect_room(results.whole_day, days, largest_fraction(plan.topics), _ => true)
  for index, service in results.by_topic {
    expect_room(service, days, largest_fraction([plan.topics[index]]), call => call.topic == index)
  }

  for index, service in results.by_period {
    expect_room(service, days, 1.0, call => call.arrives / 1_800_000 == index)
  }

  for index, promise in plan.promises {
    topics = if promise.topic is some(only) { plan.topics[only..only + 1] } else { plan.topics[..] }
    fraction = if promise.each_half_hour { 1.0 } else { largest_fraction(topics) }
    for part, service in results.by_promise[index] {
      expect_room(service, days.map(log => covered(log, promise, part)), fraction, _ => true)
    }
  }
}

test "an even day counts each of its half hours exactly, whatever their size" {
  plan = center(List.filled(8, Amount(each(0.1, 5e-324, 1e5))), 60.0, 30.0, 1)
  expect Service.new(plan, Scope {}).day_to_peak_ratio == 8.0
}

test "the same calls get the same range in every row, however long the lines are open" (seed: Int) {
  var rng = random.new(seed), calls: List<Amount> = List.filled(rng.between(1, 48), 0.0)
  rush = rng.below(calls.size)
  calls[rush] = 50.0
  plan = Plan { ..center(calls, 60.0, 30.0, 20), promises: [Promise { name: "p", percent: 99 }] }
  results = Trials { seed, days: 5 }.measure(plan, [20])
  for service in [results.whole_day, results.by_topic[0], results.by_promise[0][0]] {
    expect service.prompt_range() == results.by_period[rush].prompt_range()
  }
}

test "a trial's shortfall is what the target and each promise's parts lack, over all its days" {
  (plan, trials) = (with_promises(), Trials { seed: 3, days: each(2, 70) })
  day_set = each(DaySet.all)
  days = List.filled_by(trials.days, index => match day_set {
    :trial => trials.trial_day(plan, index)
    :report => trials.report_day(plan, index)
  })

  target = Promise { name: "target", percent: 80, within_seconds: 20 }
  rosters: List<Roster> = [[0, 0], [2, 0], [1, 2], [3, 3], [5, 5]]
  for at, trial in trials.compare(plan, rosters, day_set) {
    log = days.flat_map(calls => played(plan, rosters[at], calls))
    var lacking = 0
    for promise in [target] + plan.promises {
      for part in 0..(if promise.each_half_hour { 3 } else { 1 }) {
        calls = covered(log, promise, part)
        lacking += max(
          promise.percent.units * calls.size - 10_000 * calls_that_count(calls, promise),
          0,
        )
      }
    }

    expect trial.shortfall == lacking
    expect_counts(trial.total, log)
  }
}

fn sum_of(services: [Service]) -> Tally {
  var sum = Tally.new()
  for service in services { sum.add(service.total) }
  sum
}

test "the periods add up to the whole day, and so do the topics" (seed: Int) {
  results = Trials { seed, days: 3 }.measure(two_topics(), [1, 2])
  expect sum_of(results.by_period) == results.whole_day.total
  expect sum_of(results.by_topic) == results.whole_day.total
}

// Queueing theory gives exact answers for a steady day. These tests have 8 agents, and 60 calls of
// 3 minutes in each half hour, which is 6 erlangs. They skip the first hour, as the queue fills.
fn steady_service(patience_seconds: F64) -> Service {
  calls = topic("t", List.filled(48, 60.0), 180.0, patience_seconds)
  plan = plan_of([calls], [shift("08:00-08:00", [0], 8)])
  var steady = Service {}
  for period in Trials { seed: 1, days: 100 }.measure(plan, [8]).by_period[2..47] {
    steady.add(period)
  }

  steady
}

test "with no patience, calls are lost as Erlang B says" {
  expect is_near(prompt_share(steady_service(0.0).total), 1.0 - 0.12188, 0.004)
}

test "with endless patience, callers wait as Erlang C says" {
  // 35.698% of callers wait, for 90 seconds on average.
  service = steady_service(1e12)
  expect service.total.abandoned == 0
  expect is_near(service.prompt.mean(), 1.0 - 0.35698 * (-20.0 / 90.0).exp(), 0.015)
  expect is_near(service.wait_seconds.mean(), 0.35698 * 90.0, 3.5)
}

test "with patience as long as a call, callers hang up as Erlang A says" {
  // Everyone leaves at one rate, so the number on the lines is Poisson, with 0.31402 in the queue.
  service = steady_service(180.0)
  expect is_near(F64(service.total.abandoned) / F64(service.total.calls), 0.31402 / 6.0, 0.003)
  expect is_near(service.wait_seconds.mean(), 0.31402 * 30.0, 0.5)
}

const weekday: [u8] = embed "../examples/weekday.json"

fn rows(results: Results) -> List<Service> {
  [results.whole_day] + results.by_period + results.by_topic
}

// How many ranges there were, and how many of them held the long-run figure.
data Coverage { ranges: Int = 0, held: Int = 0 }

fn Coverage.check(edit self, range: Range?, long_run: F64?) {
  if (range, long_run) is (some(Range { low, high }), some(value)) {
    @ranges += 1
    @held += Int(low <= value <= high)
  }
}

// With every agent at work, most callers don't wait at all and a few wait for minutes.
test "on simulated days, about 95% of ranges hold the long-run wait and share" {
  set_time_limit(120s)
  example = plan.parse(weekday)
  everyone: Roster = example.shifts.map(shift => Size(shift.available))
  long_run = rows(Trials { seed: -1, days: 5000 }.measure(example, everyone))
  for days in [5, 20, 100] {
    var waits = Coverage {}, shares = Coverage {}
    for seed in 0..60 {
      for row, service in rows(Trials { seed, days }.measure(example, everyone)) {
        waits.check(service.wait_seconds.mean_range(), long_run[row].wait_seconds.mean())
        shares.check(service.prompt_range(), long_run[row].prompt.mean())
      }
    }

    // Leaving ranges out is no way to pass, and nor is making them so wide that they never miss.
    expect shares.ranges == 60 * long_run.size and waits.ranges * 100 >= shares.ranges * 85
    expect 94 <= waits.held * 100 / waits.ranges <= 98
    expect 92 <= shares.held * 100 / shares.ranges <= 98
  }
}

// One topic, with this many agents on duty throughout.
fn center(calls: [Amount], handling_seconds: F64, patience_seconds: F64, agents: Size) -> Plan {
  calls_on = topic("t", calls, handling_seconds, patience_seconds)
  plan_of([calls_on], [shift("08:00-08:00", [0], agents)])
}

test "five good days in a large center don't rule out a bad one" {
  large = center([700.0, 780.0], 240.0, 300.0, 112)
  long_run = Trials { seed: -1, days: 500 }.measure(large, [112]).by_period[1]
  sample = Trials { seed: 4, days: 5 }.measure(large, [112]).by_period[1]
  var shares = Coverage {}
  shares.check(sample.prompt_range(), long_run.prompt.mean())
  expect shares.held == 1
}

// The larger the center and the longer its calls, the more a half hour goes well or badly as a
// whole.
test "each row's range for Prompt holds its long-run share, in centers of every kind" {
  set_time_limit(120s)
  plan = each(
    center([4.0, 6.0, 2.0], 240.0, 90.0, 2),                   // small
    center([500.0, 740.0], 240.0, 300.0, 112),                 // large
    center([70.0, 70.0, 70.0, 60.0], 1200.0, 1e9, 56),         // with long calls
    center([200.0, 200.0, 200.0, 200.0], 240.0, 1e9, 24),      // overloaded
    center([300.0] + List.filled(15, 5.0), 240.0, 600.0, 50),  // with a rush
  )

  everyone: Roster = [Size(plan.shifts[0].available)]
  long_run = rows(Trials { seed: -1, days: 3000 }.measure(plan, everyone))
  for days in [5, 20] {
    var by_row = List.filled(long_run.size, Coverage {})
    for seed in 0..100 {
      for row, service in rows(Trials { seed, days }.measure(plan, everyone)) {
        by_row[row].check(service.prompt_range(), long_run[row].prompt.mean())
      }
    }

    // Of 100 true 95% ranges, fewer than 86 hold about once in 7,000 tries.
    for shares in by_row { expect shares.ranges == 100 and shares.held >= 86 }
  }
}
