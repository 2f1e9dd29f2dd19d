import ./samples { answered_at, plan_of, prompt_share, tally_of, topic }

const target = Target { percent: 80, within_seconds: 20 }

test "each ending is counted, with its wait" {
  half_hour = plan_of([topic("t", [1.0], 1.0, 1.0)], [])
  call = Call { caller: 0, topic: 0, arrives: 5000, handling: 1, patience: 1, luck: 0 }
  var tally = Tally.new()
  for ending in [answered_at(25_000), answered_at(25_001), :abandoned(5001), :still_waiting] {
    tally.count(call, ending, half_hour)
  }

  waited_ms = 20_000 + 20_001 + 1 + 1_795_000
  expect tally
    == Tally { calls: 4, answered: 2, abandoned: 1, still_waiting: 1, prompt: 1, waited_ms }
}

test "tallies add up" {
  var tally = tally_of(3, 1)
  tally.add(tally_of(2, 4))
  expect tally == tally_of(5, 5) and prompt_share(tally) == 0.5
}

test "callers who hang up within the target's time still count against it" {
  expect tally_of(80, 20).meets(target)
  expect not tally_of(80, 21).meets(target)
}

test "a near miss is a miss, and so is a day without calls" {
  expect not tally_of(79_999, 20_001).meets(target)
  expect not Tally.new().meets(target) and prompt_share(Tally.new()) is none
}

test "a promise is kept without rounding, or if it has no calls" {
  promise = Promise { name: "p", percent: 62.5 }
  expect tally_of(5, 3).keeps(promise) and not tally_of(62_499, 37_501).keeps(promise)
  expect Tally.new().keeps(promise)
}

test "80% of 12 calls, with 7 in time, lacks 2.6, and nothing lacks less than zero" {
  expect tally_of(7, 2, late: 2, still_waiting: 1).lacks(80) == 26_000
  expect tally_of(12, 0).lacks(80) == 0 and Tally.new().lacks(80) == 0
  expect tally_of(0, 1).lacks(0.01) == 1
}

test "shares are compared exactly, and not counts" {
  expect tally_of(7, 7).has_lower_share(tally_of(6, 4))
  expect not tally_of(6, 4).has_lower_share(tally_of(7, 7))
  expect not tally_of(1, 2).has_lower_share(tally_of(2, 4))
  expect not Tally.new().has_lower_share(Tally.new())

  // These differ in the 19th decimal place.
  fewer = Tally {
    calls: 3_000_000_000,
    answered: 2_999_999_999,
    abandoned: 1,
    prompt: 2_999_999_999,
  }

  more = Tally {
    calls: 3_000_000_001,
    answered: 3_000_000_000,
    abandoned: 1,
    prompt: 3_000_000_000,
  }

  expect fewer.has_lower_share(more)
}
