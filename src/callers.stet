// Draws a day's callers. Everything about a caller is settled here, without looking at the roster,
// so that every roster meets the same people.

import random
import ./clock
import ./plan { Plan, Topic }

// A time since opening, or a length of time.
pub type Millis = Int where 0 <= it <= clock.ms_per_day

pub data Call {
  caller: Int,  // the same for a first call and for its call-backs
  topic: Int,
  arrives: Millis,
  handling: Millis,
  patience: Millis,
  luck: u64,  // seeds what the caller does after hanging up
}

// The order in which calls join the queue.
pub fn Call.comes_before(self, other: Call) -> Bool {
  @arrives < other.arrives or (@arrives == other.arrives and @caller < other.caller)
}

fn exponential(edit rng: random.Rng) -> F64 { -(1.0 - rng.float()).ln() }

// Anything that lasts a whole day outlasts the simulation, so the cut-off changes no outcome.
fn draw_length(edit rng: random.Rng, mean_seconds: F64) -> Millis {
  ms = exponential(edit rng) * mean_seconds * F64(clock.ms_per_second)
  ms.round().to_int_clamped(0, clock.ms_per_day)
}

// Returns the first calls of one day, in the order in which they join the queue.
pub fn draw_day(plan: Plan, seed: Int, day: Int) -> List<Call> {
  var rng = random.stream(seed, day), calls = List<Call>()
  for index, topic in plan.topics {
    for period, expected in topic.calls {
      // A Poisson process: gaps average one call, on a scale where the period is `expected` long.
      var position = exponential(edit rng)
      while position < expected {
        offset = (position / expected * F64(clock.ms_per_period)).to_int(0, clock.ms_per_period - 1)
          else panic("a position inside the period scales to a time inside it")
        calls.push(Call {
          caller: 0,
          topic: index,
          arrives: period * clock.ms_per_period + offset,
          handling: draw_length(edit rng, topic.handling_seconds),
          patience: draw_length(edit rng, topic.patience_seconds),
          luck: rng.next(),
        })

        position += exponential(edit rng)
      }
    }
  }

  calls.sort_by_int(call => call.arrives)
  for index in 0..calls.size { calls[index].caller = index }
  calls
}

// Returns the caller's next try after they abandon this call, if they make one before closing.
// They still need the same handling time, but their patience is drawn afresh.
pub fn Call.call_back(self, topic: Topic, closes: Int) -> Call? {
  claim if result is some(next) {
    @arrives + @patience < next.arrives < closes
      and next.caller == @caller
      and next.topic == @topic
      and next.handling == @handling
  }

  habit = try topic.call_back
  var rng = random.new(@luck)
  if rng.below(100) >= habit.percent { return none }

  // Redialing takes at least one tick, so the new call comes after the old one has ended.
  arrives = @arrives + @patience + 1 + draw_length(edit rng, habit.after_seconds)
  if arrives >= closes { return none }
  Call {
    ..self,
    arrives,
    patience: draw_length(edit rng, topic.patience_seconds),
    luck: rng.next(),
  }
}
