import random
import ./samples { candidate, plan_of, shift, topic }
import ./search_model { drawn_plan, expect_as_model, with_drawn_promises }

// Starts from a roster that's given, as if it had been added in the plan's order.
fn staffing_of(plan: Plan, trials: Trials, roster: Roster) -> Staffing {
  results = trials.measure(plan, roster)
  var added = List<Step>()
  for index, agents in roster {
    added.grow_by(agents, Step { shift: index, total: results.whole_day.total })
  }

  Staffing { ..Staffing.current(plan, trials), roster, added, results }
}

fn trimmed(plan: Plan, trials: Trials, roster: Roster) -> Staffing {
  take_off_spares(plan, trials, staffing_of(plan, trials, roster), _ => {})
}

test "longer hours go first, then a better share, less waiting and the shift that's listed last" {
  (first, second) = each(
    (candidate(0, 480, 1, 9), candidate(1, 60, 9, 1)),
    (candidate(0, 60, 6, 4), candidate(1, 60, 3, 3)),
    (candidate(0, 60, 2, 2), candidate(1, 60, 4, 4)),
    (candidate(1, 60, 2, 2), candidate(0, 60, 2, 2)),
  )

  expect leaving_order(first) < leaving_order(second)
}

test "hours while the lines are closed count toward who goes first" {
  plan = plan_of(
    [topic("a", [1.0], 1.0, 60.0)],
    [shift("08:00-12:00", [0], 1), shift("08:00-08:30", [0], 1)],
  )

  expect trimmed(plan, Trials { seed: 1, days: 10 }, [1, 1]).roster == [0, 1]
}

test "a topic keeps its last agent if it expects any calls, even if none came" {
  (expected, kept) = each((0.0, 0), (1e-30, 1))
  plan = plan_of(
    [topic("a", [5.0, 5.0], 1.0, 60.0), topic("b", [0.0, expected], 1.0, 60.0)],
    [shift("08:00-09:00", [0], 1), shift("08:00-08:30", [1], 2)],
  )

  expect trimmed(plan, Trials { seed: 1, days: 10 }, [1, 2]).roster == [1, Size(kept)]
}

test "an agent stays if they're alone on duty for even a minute that expects calls" {
  // Hardly a call is expected in the second half hour, and none in the third.
  (early, late, kept) = each(
    ("08:00-08:45", "08:45-09:30", 0),
    ("08:00-08:45", "08:46-09:30", 1),
    ("08:00-08:59", "09:00-09:30", 1),
    ("08:00-09:00", "09:20-09:30", 0),
  )

  plan = plan_of(
    [topic("a", [5.0, 1e-30, 0.0], 1.0, 60.0)],
    [shift("08:30-12:00", [0], 2), shift(early, [0], 1), shift(late, [0], 1)],
  )

  expect trimmed(plan, Trials { seed: 1, days: 10 }, [2, 1, 1]).roster[0] == kept
}

test "a topic that nobody knew doesn't keep other agents on" {
  plan = plan_of(
    [topic("a", [50.0], 1.0, 60.0), topic("b", [1.0], 1.0, 60.0)],
    [shift("08:00-08:30", [0], 3)],
  )

  expect trimmed(plan, Trials { seed: 1, days: 10 }, [3]).roster == [1]
}

test "trial days on which nobody called keep nobody on" {
  plan = plan_of([topic("a", [0.3], 1.0, 60.0)], [shift("08:00-08:30", [0], 3)])
  trials = Trials { seed: 1, days: 2 }
  expect trials.compare(plan, [[3]], :trial)[0].total.calls == 0
  expect trimmed(plan, trials, [3]).roster == [1]
}

// The search seldom leaves several agents to choose among, so this starts with everyone.
test "an overstaffed roster loses the same agents, in the same order, as in the model" (seed: Int) {
  var rng = random.new(seed)
  (plain, trials) = (drawn_plan(edit rng), Trials { seed, days: 2 })
  everyone: Roster = plain.shifts.map(shift => Size(shift.available))
  for plan in [plain, with_drawn_promises(edit rng, plain)] {
    if trials.measure(plan, everyone).meets(plan) {
      expect_as_model(plan, trials, trimmed(plan, trials, everyone))
    }
  }
}
