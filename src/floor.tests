import ./callers { Millis }
import ./samples { answered_at, plan_of, shift, topic }

const minute = 60_000

// The lines are open from 08:00 to 09:00, for topics 0 and 1.
fn open_hour(shifts: [Shift]) -> Plan {
  plan_of([topic("a", [1.0, 1.0], 1.0, 1.0), topic("b", [1.0, 1.0], 1.0, 1.0)], shifts)
}

fn call(about: Int, arrives: Millis, handling: Millis, patience: Millis) -> Call {
  Call { caller: 0, topic: about, arrives, handling, patience, luck: 0 }
}

test "a busy agent keeps callers waiting, and one who hangs up takes none of their time" {
  hour = open_hour([shift("08:00-09:00", [0], 9)])
  var floor = Floor.new(hour, [1])
  expect floor.offer(call(0, 0, 100, 0)) == answered_at(0)
  expect floor.offer(call(0, 10, 500, 89)) == :abandoned(99)
  expect floor.offer(call(0, 20, 50, 80)) == answered_at(100)
  expect floor.offer(call(0, 30, 50, 999)) == answered_at(150)
}

test "an idle agent doesn't take a topic they don't know" {
  hour = open_hour([shift("08:00-09:00", [0], 9), shift("08:00-09:00", [1], 9)])
  var floor = Floor.new(hour, [3, 0])
  expect floor.offer(call(1, 0, 100, minute)) == :abandoned(minute)
  expect floor.offer(call(1, 0, 100, 60 * minute)) == :still_waiting
}

test "a free specialist is asked before a generalist" {
  hour = open_hour([shift("08:00-09:00", [0, 1], 9), shift("08:00-09:00", [0], 9)])
  var floor = Floor.new(hour, [1, 2])
  expect floor.offer(call(0, 0, 100, 999)) == answered_at(0, by_shift: 1)
  expect floor.offer(call(0, 1, 100, 999)) == answered_at(1, by_shift: 1, seat: 1)
  expect floor.offer(call(0, 2, 100, 999)) == answered_at(2, by_shift: 0)
  expect floor.offer(call(1, 3, 100, 999)) == answered_at(102, by_shift: 0)
}

test "an agent finishes a call after their shift, but picks up no more" {
  hour = open_hour([shift("08:10-08:20", [0], 9)])
  var floor = Floor.new(hour, [1])
  expect floor.offer(call(0, 0, 10 * minute - 1, 60 * minute)) == answered_at(10 * minute)
  expect floor.offer(call(0, 1, 1, 60 * minute)) == answered_at(20 * minute - 1)
  expect floor.offer(call(0, 2, 1, 60 * minute)) == :still_waiting
}

test "nobody picks up once the lines have closed" {
  hour = open_hour([shift("08:00-17:00", [0], 9)])
  var floor = Floor.new(hour, [1])
  expect floor.offer(call(0, 50 * minute, 10 * minute, 0)) == answered_at(50 * minute)
  expect floor.offer(call(0, 51 * minute, minute, 60 * minute)) == :still_waiting
}
