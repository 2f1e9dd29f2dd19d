// The agents on one day, and what becomes of each call that's offered to them.
//
// An agent who comes free takes the longest-waiting call on a topic they know. So no call is ever
// held up by a later one, and there's no need to keep a queue: offered in order of arrival, each
// call is booked straight away with whoever could pick it up first.

import ./callers { Call }
import ./clock { Span, Spans }
import ./plan { Plan, Shift }

// The number of agents on each of the plan's shifts.
pub type Roster = List<Size>

pub data Agent { shift: Int, seat: Int }
pub data Pickup { agent: Agent, at: Int }

pub type Ending = answered(Pickup) | abandoned(at: Int) | still_waiting

// The agents on one shift.
type Team {
  free_at: List<Int>,  // when each seat's last call ends
  next_seat: Int = 0,  // the one that's free first
}
  claim every time in @free_at {
    0 <= @next_seat < @free_at.size and @free_at[@next_seat] <= time
  }

// A call that an agent has taken.
data Booking { agent: Agent, start: Int, end: Int }

// It can't be copied, since a copy could book an agent whom the original has booked too.
pub unique type Floor {
  pub readonly shifts: [Shift],
  pub readonly closes: Int,
  pub readonly roster: [Size],
  teams: List<Team>,
  shifts_by_topic: List<List<Int>>,
  bookings: ProofOnly<List<Booking>> = proof_only([]),
}
  // An agent takes one call at a time.
  claim every later in 0..@bookings.size {
    every earlier in 0..later {
      if @bookings[earlier].agent == @bookings[later].agent {
        @bookings[earlier].end <= @bookings[later].start
      }
    }
  }

  // There's a seat for each agent on the roster, and for nobody else.
  claim @teams.size == @roster.size == @shifts.size
    and every shift, team in @teams { team.free_at.size == @roster[shift] }

  claim every booking in @bookings {
    0 <= booking.agent.shift < @teams.size
      and 0 <= booking.agent.seat < @teams[booking.agent.shift].free_at.size
      and booking.end <= @teams[booking.agent.shift].free_at[booking.agent.seat]
  }

  // Only a call keeps an agent busy.
  claim every shift, team in @teams {
    every seat, time in team.free_at {
      time == 0 or any booking in @bookings {
        booking.agent.shift == shift and booking.agent.seat == seat and booking.end == time
      }
    }
  }

  claim every topic, indexes in @shifts_by_topic {
    every index in indexes {
      0 <= index < @shifts.size and @shifts[index].topics.has(topic)
    }
  }

  claim every topic, indexes in @shifts_by_topic {
    every index, shift in @shifts {
      if @roster[index] > 0 and shift.topics.has(topic) { indexes.has(index) }
    }
  }

pub fn Floor.new(plan: Plan, roster: [Size]) -> Floor {
  require roster.size == plan.shifts.size
  claim identical(result.shifts, plan.shifts) and result.closes == plan.closes()
  claim result.roster == roster and result.bookings.is_empty()

  Floor {
    shifts: plan.shifts,
    closes: plan.closes(),
    roster,
    teams: roster.map(agents => Team { free_at: List.filled(agents, 0) }),
    shifts_by_topic: List.filled_by(
      plan.topics.size,
      topic => shifts_for(topic, plan.shifts, roster),
    ),
  }
}

// Lists the staffed shifts that know a topic. Specialists come first, which keeps agents with more
// skills free for the calls that only they can take.
fn shifts_for(topic: Int, shifts: [Shift], roster: [Size]) -> List<Int> {
  claim every index in result { 0 <= index < shifts.size and shifts[index].topics.has(topic) }
  claim every index, shift in shifts {
    if roster[index] > 0 and shift.topics.has(topic) { result.has(index) }
  }

  var indexes = List<Int>()
  for index, shift in shifts {
    if roster[index] > 0 and shift.topics.has(topic) { indexes.push(index) }
  }

  indexes.sort_by(index => shifts[index].topics.size)
  indexes
}

pub spec fn is_on_duty(spans: [Span], time: Int) -> Bool {
  any span in spans { span.start <= time < span.end }
}

fn next_on_duty(spans: Spans, from: Int) -> Int? {
  claim if result is some(time) { time >= from and is_on_duty(spans, time) }
  claim every time: Int {
    if time >= from and is_on_duty(spans, time) { result is some(first) and first <= time }
  }

  for span in spans {
    time = max(from, span.start)
    if time < span.end { return time }
  }

  none
}

// The agent is on the roster, knows the topic, is on duty and has finished all their calls.
spec fn Floor.could_pick_up(self, agent: Agent, topic: Int, time: Int) -> Bool {
  0 <= agent.shift < @roster.size
    and 0 <= agent.seat < @roster[agent.shift]
    and @shifts[agent.shift].topics.has(topic)
    and is_on_duty(@shifts[agent.shift].on_duty, time)
    and every booking in @bookings {
      if booking.agent == agent { booking.end <= time }
    }
}

// Returns the first chance, before closing, that anyone has to pick up a call.
fn Floor.first_pickup(self, call: Call) -> Pickup? {
  claim every agent: Agent {
    every time in call.arrives..@closes {
      if @could_pick_up(agent, call.topic, time) { result is some(first) and first.at <= time }
    }
  }

  var first: Pickup? = none, time_to_beat = @closes
  for tried, shift in @shifts_by_topic[call.topic] {
    invariant time_to_beat == (first?.at else @closes)
    invariant every agent: Agent {
      every time in call.arrives..time_to_beat {
        if @shifts_by_topic[call.topic][..tried].has(agent.shift) {
          not @could_pick_up(agent, call.topic, time)
        }
      }
    }

    team = @teams[shift]
    from = max(call.arrives, team.free_at[team.next_seat])
    prove every agent: Agent {
      every time in call.arrives..@closes {
        if agent.shift == shift and @could_pick_up(agent, call.topic, time) {
          time >= team.free_at[agent.seat] and time >= from
        }
      }
    }

    at = next_on_duty(@shifts[shift].on_duty, from) else continue
    if at >= time_to_beat { continue }
    first = Pickup { agent: Agent { shift, seat: team.next_seat }, at }
    time_to_beat = at
    if at == call.arrives { break }
  }

  first
}

// Settles a call. Calls have to be offered in the order in which they join the queue.
pub fn Floor.offer(edit self, call: Call) -> Ending {
  claim identical(@shifts, old @shifts) and @closes == old @closes and @roster == old @roster

  // Only an agent who is on the roster picks up.
  claim if result is :answered(Pickup { agent, .. }) { 0 <= agent.seat < @roster[agent.shift] }

  // An agent only picks up a call on a topic they know, during their shift, with the caller there.
  claim if result is :answered(Pickup { agent, at }) {
    @shifts[agent.shift].topics.has(call.topic)
      and is_on_duty(@shifts[agent.shift].on_duty, at)
      and call.arrives <= at <= call.arrives + call.patience
      and at < @closes
  }

  // A caller hangs up just when their patience runs out, and otherwise waits until closing.
  claim if result is :abandoned(at) { at == call.arrives + call.patience and at < @closes }
  claim if result is :still_waiting { call.arrives + call.patience >= @closes }

  // No caller is kept waiting, or lost, while an agent could take their call.
  claim every agent: Agent {
    every time in call.arrives..@closes {
      if time <= call.arrives + call.patience
          and (old self).could_pick_up(agent, call.topic, time) {
        result is :answered(pickup) and pickup.at <= time
      }
    }
  }

  // The claim on Floor covers every answered call, for all of its handling time.
  claim @bookings
    == if result is :answered(Pickup { agent, at }) {
      old @bookings + [Booking { agent, start: at, end: at + call.handling }]
    } else {
      old @bookings
    }

  gives_up = call.arrives + call.patience
  if @first_pickup(call) is some(pickup) and pickup.at <= gives_up {
    booking = Booking { agent: pickup.agent, start: pickup.at, end: pickup.at + call.handling }
    @teams[booking.agent.shift].occupy(booking.agent.seat, booking.end)
    @bookings = proof_only(@bookings + [booking])
    return :answered(pickup)
  }

  if gives_up < @closes { :abandoned(gives_up) } else { :still_waiting }
}

fn Team.occupy(edit self, seat: Int, until: Int) {
  @free_at[seat] = until
  @next_seat = @free_at.find_min_by(time => time) else panic("the team has this seat")
}
