// The manager's plan: the calls to expect, the shifts that could be worked, the target and any
// promises.

import json { Json }
import ./clock { ClockTime, Hours, Spans }

// A day's callers are held in memory while it's played.
const max_calls_per_day = 1_000_000

// Each agent takes memory, and each spare one is a step of the search.
const max_current_agents = 10_000

type Name = Text where not it.is_blank(), "can't be blank"
pub type Amount = F64 where 0.0 <= it <= F64.max_value(), "must be 0 or more"
type PositiveAmount = F64 where 0.0 < it <= F64.max_value(), "must be more than 0"

pub type Percent = Decimal(2)

// 100% in a Percent's units, which are hundredths of a percent. The code and its claims both use
// it, so it has a claim of its own.
pub const hundred_percent = 10_000
claim Percent.units(hundred_percent) == 100

type TargetPercent = Percent where 0 < it <= 100, "must be more than 0 and at most 100"
pub type PromptSeconds = Int where 0 <= it <= 24 * 60 * 60

// The share of all calls that should be answered within so many seconds.
pub data Target { percent: TargetPercent, within_seconds: PromptSeconds }

// Some of a day's calls: those on one topic or on them all, in one half hour or in the whole day.
pub data Scope { topic: Int? = none, period: Int? = none }

// A share of some calls that should be answered, on top of the target.
pub data Promise {
  name: Text,
  percent: TargetPercent,
  within_seconds: PromptSeconds? = none,  // without it, any answered call counts
  topic: Int? = none,                     // a position in the plan's topics, or none for them all
  each_half_hour: Bool = false,
}

// A promise is judged in parts: one for each half hour if those are separate, and else just one.
// They go by position and aren't listed, since each day of each trial has to count them.
pub fn Promise.part_count(self, plan: Plan) -> Int {
  if @each_half_hour { plan.periods } else { 1 }
}

pub fn Promise.scope_of(self, part: Int) -> Scope {
  Scope { topic: @topic, period: if @each_half_hour { part } else { none } }
}

// Returns the part that covers a call which arrives at this time.
pub fn Promise.part_at(self, time: Int) -> Int {
  if @each_half_hour { time / clock.ms_per_period } else { 0 }
}

// At 100%, a caller with no patience would redial without end.
type CallBackPercent = Int where 0 <= it < 100

// The share of callers who try again after they hang up, and how long they leave it on average.
pub data CallBack { percent: CallBackPercent, after_seconds: PositiveAmount }

pub data Topic {
  name: Name,
  calls: List<Amount>,  // the expected first calls in each half hour from opening
  handling_seconds: PositiveAmount,
  patience_seconds: Amount,
  call_back: CallBack? = none,
}

type AgentCount = Int where it >= 0, "must be 0 or more"

// This is AgentCount with another message, which the owner wants kept word for word. It says "not
// too large" because `current` has an upper limit too. That limit is on all the shifts together, so
// it's left to check_current, whose message names it.
type CurrentCount = Int where it >= 0, "must be at least 0, and not too large"

data ShiftEntry {
  name: Name,
  hours: List<Hours>,
  topics: List<Text>,
  available: AgentCount,
  current: CurrentCount = 0,
}

data PromiseEntry {
  name: Name,
  percent: TargetPercent,
  within_seconds: PromptSeconds? = none,
  topic: Text? = none,
  each_half_hour: Bool = false,
}

data PlanFile {
  opens: ClockTime,
  target: Target,
  topics: List<Topic>,
  shifts: List<ShiftEntry>,
  promises: List<PromiseEntry> = [],
}

PlanFile is Json

pub data Shift {
  name: Text,
  hours: List<Hours>,
  on_duty: Spans,     // its hours while the lines are open
  topics: List<Int>,  // positions in the plan's topics, each listed once
  available: AgentCount,
  current: Size = 0,  // how many of those work it now
} where current <= available

pub fn Shift.minutes(self) -> Int { @hours.sum(stretch => stretch.minutes()) }

type PeriodCount = Int where 1 <= it <= clock.periods_per_day

pub data Plan {
  opens: ClockTime,
  periods: PeriodCount,
  target: Target,
  topics: List<Topic>,
  shifts: List<Shift>,
  promises: List<Promise> = [],
} where every topic in topics { topic.calls.size == periods }

// Returns the time at which the lines close.
pub fn Plan.closes(self) -> Int {
  claim result == @periods * 30 * 60 * 1000

  @periods * clock.ms_per_period
}

pub fn Plan.period_start(self, period: Int) -> ClockTime {
  @opens.plus_minutes(period * clock.minutes_per_period)
}

// Returns one topic, or else them all.
fn Plan.topics_for(self, topic: Int?) -> [Topic] {
  if topic is some(only) { @topics[only..only + 1] } else { @topics }
}

// Returns the calls that are expected in each half hour, on one topic or else on them all.
pub fn Plan.expected_calls(self, topic: Int?) -> List<F64> {
  topics = @topics_for(topic)
  List.filled_by(@periods, period => topics.sum(each_topic => F64(each_topic.calls[period])))
}

pub fn Plan.expects_calls(self, scope: Scope) -> Bool {
  @topics_for(scope.topic).any(topic => match scope.period {
    some(only) => topic.calls[only] > 0.0
    none => topic.calls.any(calls => calls > 0.0)
  })
}

// Returns the number of agents who work each shift now.
pub fn Plan.current_roster(self) -> List<Size> {
  claim result.size == @shifts.size
    and every index, shift in @shifts { result[index] == shift.current }

  @shifts.map(shift => shift.current)
}

pub fn Plan.has_current_roster(self) -> Bool { @shifts.any(shift => shift.current > 0) }

// Says what's wrong with a plan, for the person who wrote it.
pub data Mistake { message: Text }

fn mistake(take message: Text) -> Mistake { Mistake { message } }

pub fn parse(source: [u8]) -> Plan fails Mistake {
  // The search starts with no more agents than this, however they're spread over the shifts.
  claim if succeeds { result.shifts.sum(shift => shift.current) <= 10_000 }

  file = json.decode_strict<PlanFile>(source) catch e { fail mistake("{e}") }
  check_distinct("the list of topics", file.topics.map(topic => topic.name))
  check_distinct("the list of shifts", file.shifts.map(shift => shift.name))
  check_distinct("the list of promises", file.promises.map(promise => promise.name))
  periods = count_periods(file.topics)
  check_volume(file.topics)
  check_current(file.shifts)
  shifts = file.shifts.map(entry => resolve_shift(entry, file, periods))
  promises = file.promises.map(entry => resolve_promise(entry, file.topics))
  Plan { opens: file.opens, periods, target: file.target, topics: file.topics, shifts, promises }
}

fn check_distinct(owner: Str, names: [Text]) {
  var seen = Set<Text>()
  for name in names {
    if seen.has(name) { fail mistake("{owner} has {json.quote(name)} twice") }
    seen.add(name)
  }
}

// The length of the forecasts is what says how long the lines are open.
fn count_periods(topics: [Topic]) -> PeriodCount {
  first = topics.first() else fail mistake("there are no topics")
  for topic in topics {
    if topic.calls.size != first.calls.size {
      fail mistake(
        "topic {json.quote(topic.name)} has calls for {topic.calls.size} half hours, "
          + "but {json.quote(first.name)} has them for {first.calls.size}"
      )
    }
  }

  PeriodCount.of(first.calls.size)
    else fail mistake("a topic needs calls for 1 to {clock.periods_per_day} half hours")
}

fn check_volume(topics: [Topic]) {
  var total = 0.0
  for topic in topics {
    for calls in topic.calls { total += calls }
  }

  if total == 0.0 { fail mistake("no calls are expected") }
  if total > F64(max_calls_per_day) {
    fail mistake("more than {max_calls_per_day.with_commas()} calls are expected in a day")
  }
}

fn check_current(shifts: [ShiftEntry]) {
  claim succeeds == (shifts.sum(shift => shift.current) <= 10_000)

  var total = 0
  for index, shift in shifts {
    if shift.current > max_current_agents - total {
      fail mistake(
        "\"shifts[{index}].current\": takes the plan over the limit of "
          + "{max_current_agents.with_commas()} current agents"
      )
    }

    total += shift.current
  }
}

fn find_topic(owner: Str, name: Str, topics: [Topic]) -> Int {
  claim succeeds == topics.any(topic => topic.name == name)
  claim if succeeds { 0 <= result < topics.size and topics[result].name == name }

  topics.find_where(topic => topic.name == name)
    else fail mistake("{owner} has the unknown topic {json.quote(name)}")
}

fn resolve_promise(entry: PromiseEntry, topics: [Topic]) -> Promise {
  // It's the promise that the manager wrote, on the topic that they named.
  claim if succeeds {
    result.name == entry.name
      and result.percent == entry.percent
      and result.within_seconds == entry.within_seconds
      and result.each_half_hour == entry.each_half_hour
      and if result.topic is some(topic) {
        entry.topic == topics[topic].name
      } else {
        entry.topic is none
      }
  }

  promise = "promise {json.quote(entry.name)}"
  Promise {
    name: entry.name,
    percent: entry.percent,
    within_seconds: entry.within_seconds,
    topic: entry.topic.map(name => find_topic(promise, name, topics)),
    each_half_hour: entry.each_half_hour,
  }
}

fn resolve_shift(entry: ShiftEntry, file: PlanFile, periods: PeriodCount) -> Shift {
  // Its agents know just the topics that the manager named.
  claim if succeeds {
    result.topics.size == entry.topics.size
      and every at, topic in result.topics { file.topics[topic].name == entry.topics[at] }
  }

  claim if succeeds {
    result.available == entry.available
      and result.current == entry.current
      and result.hours == entry.hours
  }

  shift = "shift {json.quote(entry.name)}"
  if entry.topics.is_empty() { fail mistake("{shift} has no topics") }
  check_distinct(shift, entry.topics)
  topics = entry.topics.map(name => find_topic(shift, name, file.topics))

  for index, stretch in entry.hours {
    if entry.hours[..index].first_where(other => other.overlaps(stretch)) is some(earlier) {
      fail mistake("{shift} has hours that overlap: {earlier} and {stretch}")
    }
  }

  open_minutes = periods * clock.minutes_per_period
  on_duty = clock.spans_while_open(entry.hours, file.opens, open_minutes)
  if on_duty.is_empty() {
    open_hours = Hours { start: file.opens, end: file.opens.plus_minutes(open_minutes) }
    fail mistake("{shift} has no hours while the lines are open ({open_hours})")
  }

  if entry.current > entry.available {
    agents = entry.current.with_noun("current agent", "current agents")
    fail mistake("{shift} has {agents}, but only {entry.available} available")
  }

  Shift {
    name: entry.name,
    hours: entry.hours,
    on_duty,
    topics,
    available: entry.available,
    current: entry.current,
  }
}
