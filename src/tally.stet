// Counts how calls ended, and judges the counts against the target.

import ./callers { Call }
import ./clock
import ./floor { Ending }
import ./plan { Percent, Plan, Promise, PromptSeconds, Target, hundred_percent }

pub type Tally {
  pub readonly calls: Int = 0,
  pub readonly answered: Int = 0,
  pub readonly abandoned: Int = 0,
  pub readonly still_waiting: Int = 0,
  pub readonly prompt: Int = 0,     // answered within the target's time, or a promise's
  pub readonly waited_ms: Int = 0,  // by all callers, however their calls ended
}
  // Every call ends in just one way, and only an answered call can be prompt.
  claim @calls == @answered + @abandoned + @still_waiting
  claim 0 <= @prompt <= @answered and @abandoned >= 0 and @still_waiting >= 0

pub fn Tally.new() -> Tally { Tally {} }

pub fn Tally.count(edit self, call: Call, ending: Ending, plan: Plan) {
  claim @calls == old @calls + 1
  claim @abandoned == old @abandoned + Int(ending is :abandoned(_))
  claim @still_waiting == old @still_waiting + Int(ending is :still_waiting)
  claim @prompt
    == old @prompt + Int(
      ending is :answered(pickup) and pickup.at <= call.arrives + plan.target.within_seconds * 1000
    )

  @count_within(plan.target.within_seconds, call, ending, plan)
}

// With no time given, any answered call is prompt.
pub fn Tally.count_within(
  edit self,
  seconds: PromptSeconds?,
  call: Call,
  ending: Ending,
  plan: Plan,
) {
  @calls += 1
  match ending {
    :answered(pickup) => {
      wait = pickup.at - call.arrives
      is_late = seconds is some(limit) and wait > limit * clock.ms_per_second
      @answered += 1
      @prompt += Int(not is_late)
      @waited_ms += wait
    }
    :abandoned(at) => {
      @abandoned += 1
      @waited_ms += at - call.arrives
    }
    :still_waiting => {
      @still_waiting += 1
      @waited_ms += plan.closes() - call.arrives
    }
  }
}

pub fn Tally.add(edit self, other: Tally) {
  claim @calls == old @calls + other.calls and @prompt == old @prompt + other.prompt
  claim @abandoned == old @abandoned + other.abandoned
  claim @still_waiting == old @still_waiting + other.still_waiting

  @calls += other.calls
  @answered += other.answered
  @abandoned += other.abandoned
  @still_waiting += other.still_waiting
  @prompt += other.prompt
  @waited_ms += other.waited_ms
}

// The comparison is exact, so a near miss is never rounded up to a pass.
pub fn Tally.meets(self, target: Target) -> Bool {
  claim result == (@calls > 0 and @prompt * hundred_percent >= target.percent.units * @calls)

  // A pass never hides more unanswered calls than the target leaves room for.
  claim if result {
    (@abandoned + @still_waiting) * hundred_percent
      <= (hundred_percent - target.percent.units) * @calls
  }

  @calls > 0 and i128(@prompt) * hundred_percent >= i128(target.percent.units) * @calls
}

// Unlike the target, a promise is kept if nobody called.
pub fn Tally.keeps(self, promise: Promise) -> Bool {
  // A kept promise never hides more unanswered calls than it leaves room for.
  claim if result {
    (@abandoned + @still_waiting) * hundred_percent
      <= (hundred_percent - promise.percent.units) * @calls
  }

  i128(@prompt) * hundred_percent >= i128(promise.percent.units) * @calls
}

// An exact number of calls, in hundredths of a percent of a call, so one call is hundred_percent.
pub type Shortfall = i128

// How many more of these calls would have to be prompt, to make up this share of them.
pub fn Tally.lacks(self, percent: Percent) -> Shortfall {
  max(i128(percent.units) * @calls - i128(@prompt) * hundred_percent, 0)
}

// This is exact too. It's false if either has no calls.
pub fn Tally.has_lower_share(self, other: Tally) -> Bool {
  i128(@prompt) * other.calls < i128(other.prompt) * @calls
}
