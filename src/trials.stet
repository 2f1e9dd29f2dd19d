// Plays many seeded days, on all cores.
//
// There are two sets of days. Shifts are chosen on the trial days, and the roster is judged on the
// report days, so that a shift which was only lucky in its trial doesn't flatter the report. Only
// a roster that would otherwise fail has further shifts chosen on the report days.

import parallel
import ./callers { Call }
import ./clock
import ./day
import ./estimate { PerCall, Range }
import ./floor { Floor, Roster }
import ./plan { Plan, Promise, Scope, hundred_percent }
import ./promises { PromiseTallies }
import ./tally { Shortfall, Tally }

// A confidence range takes two days.
pub type DayCount = Int where it >= 2, "must be at least 2"

pub type DaySet = trial | report

// Each set has this many days.
pub data Trials { seed: Int, days: DayCount }

// The days are shared out among the cores in this many batches. It's fixed, so that sums of floats
// come out the same on any number of cores.
const batches = 64

fn Trials.trial_day(self, plan: Plan, index: Int) -> List<Call> {
  callers.draw_day(plan, @seed, 2 * index)
}

fn Trials.report_day(self, plan: Plan, index: Int) -> List<Call> {
  callers.draw_day(plan, @seed, 2 * index + 1)
}

// How a roster did over one set of days.
pub data Trial { total: Tally, shortfall: Shortfall }

data Counts { total: Tally, promised: PromiseTallies }

// Returns each roster's trial on one set of days. A day is drawn once, for all of them.
pub fn Trials.compare(self, plan: Plan, rosters: [Roster], day_set: DaySet) -> List<Trial> {
  counts = parallel.fold(
    @days,
    batches,
    List.filled(rosters.size, Counts { total: Tally.new(), promised: PromiseTallies.new(plan) }),
    (edit sums, index) => {
      first_calls = match day_set {
        :trial => @trial_day(plan, index)
        :report => @report_day(plan, index)
      }

      for at, roster in rosters {
        edit sum = sums[at]
        day.play(plan, roster, first_calls, (call, ending) => {
          sum.total.count(call, ending, plan)
          sum.promised.count(call, ending, plan)
        })
      }
    },
    (edit sums, take later) => for at, Counts { total, promised } in later {
      sums[at].total.add(total)
      sums[at].promised.add(promised)
    },
  )

  counts.map(sum => {
    Trial { total: sum.total, shortfall: promises.shortfall(plan, sum.total, sum.promised) }
  })
}

// How some of the calls fared over the report days.
pub data Service {
  day_to_peak_ratio: F64 = 1.0,  // its expected calls a day, over its busiest half hour's
  total: Tally = Tally.new(),
  prompt: PerCall = PerCall.new(),
  wait_seconds: PerCall = PerCall.new(),
}

// Starts on the calls in a scope, with no days played.
fn Service.new(plan: Plan, scope: Scope) -> Service {
  // A half hour is its own busiest.
  if scope.period is not none { return Service {} }
  expected = plan.expected_calls(scope.topic)
  var busiest = 0.0
  for calls in expected { busiest = max(busiest, calls) }

  // A topic that expects no calls gets none, and so has no range.
  if busiest == 0.0 { return Service {} }

  // Dividing each one keeps an even day's count exact.
  Service { day_to_peak_ratio: expected.sum(calls => calls / busiest) }
}

pub fn Service.prompt_range(self) -> Range? { @prompt.share_range(@day_to_peak_ratio) }

fn Service.add_day(edit self, today: Tally) {
  @total.add(today)
  @prompt.add_day(F64(today.prompt), today.calls)
  @wait_seconds.add_day(F64(today.waited_ms) / F64(clock.ms_per_second), today.calls)
}

fn Service.add(edit self, other: Service) {
  @total.add(other.total)
  @prompt.add(other.prompt)
  @wait_seconds.add(other.wait_seconds)
}

// A call belongs to the period in which it arrived.
pub data Results {
  whole_day: Service,
  by_period: List<Service>,
  by_topic: List<Service>,
  by_promise: List<List<Service>> = [],  // for each part of each promise
}

spec fn is_kept(promise: Promise, services: [Service]) -> Bool {
  every part in services {
    part.total.prompt * hundred_percent >= promise.percent.units * part.total.calls
  }
}

pub fn Results.promises_kept(self, plan: Plan) -> Int {
  claim (result == plan.promises.size)
    == every index, promise in plan.promises { is_kept(promise, @by_promise[index]) }

  var kept = 0
  for index, promise in plan.promises {
    if @by_promise[index].all(part => part.total.keeps(promise)) { kept += 1 }
  }

  kept
}

// A pass needs the target and every promise.
pub fn Results.meets(self, plan: Plan) -> Bool {
  claim result
    == (@whole_day.total.meets(plan.target)
      and every index, promise in plan.promises { is_kept(promise, @by_promise[index]) })

  @whole_day.total.meets(plan.target) and @promises_kept(plan) == plan.promises.size
}

fn Results.add_day(edit self, plan: Plan, roster: [Size], first_calls: [Call]) {
  // Each call that's settled is counted once, by how it ended.
  claim @whole_day.total.calls == old @whole_day.total.calls + Floor.offer.calls.size
  claim @whole_day.total.answered
    == old @whole_day.total.answered
      + Floor.offer.calls.count(offer => offer.result is some(:answered(_)))
  claim @whole_day.total.abandoned
    == old @whole_day.total.abandoned
      + Floor.offer.calls.count(offer => offer.result is some(:abandoned(_)))

  // It's judged prompt or not by its own arrival, and by this plan's target.
  claim before Tally.count(_, call, ending, judged_by) {
    last Floor.offer(_, offered) returned ended
      and offered == call
      and ended == ending
      and identical(judged_by, plan)
  }

  // The same goes for this plan's promises.
  claim PromiseTallies.count.calls.size == Floor.offer.calls.size
  claim before PromiseTallies.count(_, call, ending, judged_by) {
    last Floor.offer(_, offered) returned ended
      and offered == call
      and ended == ending
      and identical(judged_by, plan)
  }

  var whole_day = Tally.new()
  var by_period = List.filled(plan.periods, Tally.new())
  var by_topic = List.filled(plan.topics.size, Tally.new())
  var promised = PromiseTallies.new(plan)
  day.play(plan, roster, first_calls, (call, ending) => {
    whole_day.count(call, ending, plan)
    by_period[call.arrives / clock.ms_per_period].count(call, ending, plan)
    by_topic[call.topic].count(call, ending, plan)
    promised.count(call, ending, plan)
  })

  @whole_day.add_day(whole_day)
  for period, today in by_period { @by_period[period].add_day(today) }
  for topic, today in by_topic { @by_topic[topic].add_day(today) }
  for promise, tallies in promised.by_promise {
    for part, today in tallies { @by_promise[promise][part].add_day(today) }
  }
}

fn Results.add(edit self, other: Results) {
  @whole_day.add(other.whole_day)
  for period, service in other.by_period { @by_period[period].add(service) }
  for topic, service in other.by_topic { @by_topic[topic].add(service) }
  for promise, services in other.by_promise {
    for part, service in services { @by_promise[promise][part].add(service) }
  }
}

// Plays a roster on the report days.
pub fn Trials.measure(self, plan: Plan, roster: [Size]) -> Results {
  no_days = Results {
    whole_day: Service.new(plan, Scope {}),
    by_period: List.filled_by(plan.periods, period => Service.new(plan, Scope { period })),
    by_topic: List.filled_by(plan.topics.size, topic => Service.new(plan, Scope { topic })),
    by_promise: plan.promises.map(promise => {
      // Its parts all start out alike, and copying the first is faster than making each.
      List.filled(promise.part_count(plan), Service.new(plan, promise.scope_of(0)))
    }),
  }

  parallel.fold(
    @days,
    batches,
    no_days,
    (edit results, index) => results.add_day(plan, roster, @report_day(plan, index)),
    (edit results, take later) => results.add(later),
  )
}
