import ./clock { Span }

const sample = """
  \{
    "opens": "08:00",
    "target": \{ "percent": 80.5, "within_seconds": 20 },
    "topics": [
      \{ "name": "billing", "calls": [10, 2.5], "handling_seconds": 240, "patience_seconds": 90 },
      \{
        "name": "repairs", "calls": [0, 4], "handling_seconds": 300, "patience_seconds": 60,
        "call_back": \{ "percent": 30, "after_seconds": 600 }
      }
    ],
    "shifts": [
      \{ "name": "early", "hours": ["07:00-08:45"], "topics": ["repairs"], "available": 3 },
      \{ "name": "late", "hours": ["08:30-09:00"], "topics": ["billing"], "available": 0 }
    ]
  }
  """

// Returns what's said about the sample after one edit.
fn complaint(before: Str, after: Str) -> Text {
  _ = parse(sample.replace(before, after)) catch e { return e.message }
  "accepted"
}

test "a plan is read" {
  plan = parse(sample)
  expect plan.periods == 2 and plan.closes() == 3_600_000
  expect plan.target == Target { percent: 80.5, within_seconds: 20 }
  expect plan.topics[0].calls == [10.0, 2.5] and plan.topics[0].call_back is none
  expect plan.topics[1].call_back == CallBack { percent: 30, after_seconds: 600.0 }
  expect plan.shifts[0].topics == [1] and plan.shifts[0].minutes() == 105
  expect plan.shifts[0].on_duty == [Span { start: 0, end: 45 * 60_000 }]
}

test complaint {
  `"repairs", "calls"`, `"billing", "calls"`      => `the list of topics has "billing" twice`
  `"late"`, `"early"`                             => `the list of shifts has "early" twice`
  `[0, 4]`, `[4]`                                 => `topic "repairs" has calls for 1 half hours, but "billing" has them for 2`
  `[0, 4]`, `[0, 1e6]`                            => "more than 1,000,000 calls are expected in a day"
  `["repairs"]`, `[]`                             => `shift "early" has no topics`
  `["repairs"]`, `["sales"]`                      => `shift "early" has the unknown topic "sales"`
  `["repairs"]`, `["repairs", "repairs"]`         => `shift "early" has "repairs" twice`
  "07:00-08:45", "07:00-08:00"                    => `shift "early" has no hours while the lines are open (08:00-09:00)`
  `"07:00-08:45"`, `"07:00-08:45", "08:30-09:00"` =>
    `shift "early" has hours that overlap: 07:00-08:45 and 08:30-09:00`
}

test "hours can't overlap any of a shift's earlier hours" {
  expect complaint(`"07:00-08:45"`, `"07:00-08:45", "12:00-13:00", "08:30-09:00"`)
    == `shift "early" has hours that overlap: 07:00-08:45 and 08:30-09:00`
}

test "a day may have just a million calls" {
  expect complaint("[0, 4]", "[0, 999987.5]") == "accepted"
}

test "a value that's out of range is refused by name" {
  (before, after, field) = each(
    ("80.5", "0", "target.percent"),
    ("80.5", "100.01", "target.percent"),
    (": 20", ": -1", "target.within_seconds"),
    ("2.5", "-2.5", "topics[0].calls[1]"),
    ("2.5", `"NaN"`, "topics[0].calls[1]"),
    ("240", "0", "topics[0].handling_seconds"),
    ("240", "1e999", "topics[0].handling_seconds"),
    (": 90", ": -1", "topics[0].patience_seconds"),
    (": 30,", ": 100,", "topics[1].call_back.percent"),
    (": 3 ", ": -3 ", "shifts[0].available"),
    (`"early"`, `" "`, "shifts[0].name"),
    ("07:00-08:45", "7-9", "shifts[0].hours[0]"),
    (`"08:00"`, `"8am"`, "opens"),
    ("call_back", "callback", "Did you mean call_back?"),
  )

  expect complaint(before, after).contains(field)
}

test "a day has 1 to 48 half hours, and some calls" {
  refusal = Mistake { message: "a topic needs calls for 1 to 48 half hours" }
  expect parse(with_calls("")) fails refusal
  expect parse(with_calls("1, ".repeat(48) + "1")) fails refusal
  expect parse(with_calls("1, ".repeat(47) + "1")).closes() == 86_400_000
  expect parse(with_calls("0, 0")) fails Mistake { message: "no calls are expected" }
}

fn with_calls(calls: Str) -> Text {
  sample.replace("[10, 2.5]", "[{calls}]").replace("[0, 4]", "[{calls}]")
}

test "a plan needs a topic" {
  target = `"target": {"percent": 80, "within_seconds": 20}`
  expect parse(`{"opens": "08:00", "topics": [], "shifts": [], ` + target + "}") fails Mistake {
    message: "there are no topics",
  }
}

fn with_promises(promises: Str) -> Text {
  sample.replace(`"shifts"`, `"promises": [` + promises + `], "shifts"`)
}

test "promises are read in order, and need only a name and a percent" {
  plan = parse(with_promises("""
    \{ "name": "quick", "percent": 62.5, "within_seconds": 0, "topic": "repairs", "each_half_hour": true },
    \{ "name": "answered", "percent": 100 }
    """))

  expect plan.promises == [
    Promise { name: "quick", percent: 62.5, within_seconds: 0, topic: 1, each_half_hour: true },
    Promise {
      name: "answered",
      percent: 100,
      within_seconds: none,
      topic: none,
      each_half_hour: false,
    },
  ]
}

test "an empty list of promises is the same as none" {
  expect parse(with_promises("")) == parse(sample) and parse(sample).promises.is_empty()
}

test "a bad promise is refused, with the reason" {
  (fields, reason) = each(
    (`"name": "a", "percent": 9, "topic": "sales"`, `promise "a" has the unknown topic "sales"`),
    (`"name": "a", "percent": 9, "topic": ""`, `promise "a" has the unknown topic ""`),
    (
      `"name": "a", "percent": 9}, {"name": "a", "percent": 8`,
      `the list of promises has "a" twice`,
    ),
    (`"name": " ", "percent": 9`, "promises[0].name"),
    (`"percent": 9`, "promises[0].name"),
    (`"name": "a"`, "promises[0].percent"),
    (`"name": "a", "percent": 0`, "promises[0].percent"),
    (`"name": "a", "percent": 100.01`, "promises[0].percent"),
    (`"name": "a", "percent": 99.999`, "promises[0].percent"),
    (`"name": "a", "percent": 9, "within_seconds": -1`, "promises[0].within_seconds"),
    (`"name": "a", "percent": 9, "within_seconds": 86401`, "promises[0].within_seconds"),
    (`"name": "a", "percent": 9, "each_halfhour": true`, "Did you mean each_half_hour?"),
  )

  expect complaint(`"shifts"`, `"promises": [{` + fields + `}], "shifts"`).contains(reason)
}

test "a shift has no current agents unless it gives some" {
  plan = parse(sample.replace(`"available": 3`, `"available": 3, "current": 3`))
  expect plan.shifts.map(shift => shift.current) == [3, 0]
  expect parse(sample.replace(`"available"`, `"current": 0, "available"`)) == parse(sample)
}

test "current must be a whole number, 0 or more" {
  value = each("-1", "1.5", `"2"`, "true", "null", "[1]", "1e99", "9223372036854775807")
  expect complaint(`"available": 3`, `"available": 3, "current": ` + value)
    .contains("shifts[0].current")
}

test "a shift can't have more current agents than are available" {
  expect complaint(`"available": 3`, `"available": 3, "current": 4`)
    == `shift "early" has 4 current agents, but only 3 available`
  expect complaint(`"available": 0`, `"available": 0, "current": 1`)
    == `shift "late" has 1 current agent, but only 0 available`
}

// A plan with this many current agents on each shift, all of whom are available.
fn with_current_agents(counts: [Int]) -> Text {
  shifts = List.filled_by(counts.size, at => {
    `{ "hours": ["08:00-09:00"], "topics": ["billing"], `
      + "\"name\": \"{at}\", \"available\": {counts[at]}, \"current\": {counts[at]} },"
  })

  sample.replace(`"shifts": [`, `"shifts": [` + shifts.join(""))
}

fn too_many(shift: Int) -> Text {
  "\"shifts[{shift}].current\": takes the plan over the limit of 10,000 current agents"
}

type Share = Int where 0 <= it <= 2500

test "a plan may have just 10,000 current agents, however they're spread" (
  some_shifts: [Share; 4],
) {
  rest = 10_000 - some_shifts.sum()
  counts: List<Int> = some_shifts.map(count => Int(count))
  expect parse(with_current_agents(counts + [rest])).current_roster().sum() == 10_000
  expect parse(with_current_agents(counts + [rest + 1])) fails Mistake { message: too_many(4) }
}

test "the limit is named for a huge number, even one that overflows a sum or isn't available" {
  count = each(10_001, 1 << 56, Int.max_value())
  counts = [1] + List.filled(each(1, 2, 256), count)
  expect parse(with_current_agents(counts)) fails Mistake { message: too_many(1) }
  expect complaint(`"available": 3`, "\"available\": 3, \"current\": {count}") == too_many(0)
}

test "calls are expected on one topic or them all, in one half hour or the whole day" {
  plan = parse(sample)
  expect plan.expected_calls(none) == [10.0, 6.5]
  expect plan.expected_calls(1) == [0.0, 4.0]
  expect plan.expects_calls(Scope { topic: 1 }) and plan.expects_calls(Scope { period: 0 })
  expect not plan.expects_calls(Scope { topic: 1, period: 0 })
}
