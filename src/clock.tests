fn at(text: Str) -> ClockTime { ClockTime.read(text) else panic("the test has a bad time") }
fn hours(text: Str) -> Hours { Hours.read(text) else panic("the test has bad hours") }

// Returns the spans in minutes.
fn spans(texts: [Str], opens: Str, open_minutes: Int) -> List<(Int, Int)> {
  spans_while_open(texts.map(text => hours(text)), at(opens), open_minutes)
    .map(span => (span.start / 60_000, span.end / 60_000))
}

test "times are read on the 24-hour clock" {
  expect at("8:05").minute == 485 and at("23:59").minute == 1439 and at("24:00").minute == 0
  bad = each("", "8", "8:5", "008:00", "24:01", "12:60", "-1:00", "8:00pm", ":30", "08:00:00")
  expect ClockTime.read(bad) is none
}

test "hours read back as they're printed" (stretch: Hours) {
  expect Hours.read("{stretch}") == stretch
}

test "hours may run past midnight" {
  expect hours("08:00 - 12:30").minutes() == 270
  expect hours("22:00-06:00").minutes() == 480
  expect hours("00:00-24:00").minutes() == 1440
}

test "hours that only touch don't overlap" {
  expect not hours("08:00-12:00").overlaps(hours("12:00-08:00"))
  expect hours("08:00-12:00").overlaps(hours("11:59-13:00"))
  expect hours("01:00-02:00").overlaps(hours("22:00-06:00"))
}

test "spans count from opening, and leave out breaks and closed hours" {
  expect spans(["12:30-18:00", "07:00-12:00"], "08:00", 540) == [(0, 240), (270, 540)]
  expect spans(["08:00-09:00", "09:00-10:00"], "08:00", 540) == [(0, 120)]
  expect spans(["17:00-20:00"], "08:00", 540).is_empty()
}

test "a night shift covers both ends of a day that starts at midnight" {
  expect spans(["22:00-06:00"], "00:00", 1440) == [(0, 360), (1320, 1440)]
  expect spans(["22:00-06:00"], "20:00", 720) == [(120, 600)]
}
