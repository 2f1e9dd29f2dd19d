fn at(text: Str) -> ClockTime { ClockTime.read(text) else panic("the test has a bad time") }
fn hours(text: Str) -> Hours { Hours.read(text) else panic("the test has bad hours") }

// Returns the spans in minutes.
fn spans(texts: [Str], opens: Str, open_minutes: Int) -> List<(Int, Int)> {
  spans_while_open(texts.map(text => hours(text)), at(opens), open_minutes)
    .map(span => (span.start / 60_000, span.end / 60_000))
}

test "times are read on the 24-hour clock" {
  expect at("8:05").minute == 485 and at("23:59").minute == 1439 and at("24:00").minute == 0
  bad = each("", "8", "8:5", "008:00", "24:01", "12:60", "-1:00", "8:00pm", ":30", "08:00:00")
  expect ClockTime.read(bad) is none
}

test "hours read back as they're printed" (stretch: Hours) {
  expect Hours.read("{stretch}") == stretch
}

test "hours may run past midnight" {
  expect hours("08:00 - 12:30").minutes() == 270
  expect hours("22:00-06:00").minutes() == 480
  expect hours("00:00-24:00").minutes() == 1440
}

test "hours that only touch don't overlap" {
  expect not hours("08:00-12:00").overlaps(hours("12:00-08:00"))
  expect hours("08:00-12:00").overlaps(hours("11:59-13:00"))
  expect hours("01:00-02:00").overlaps(hours("22:00-06:00"))
}

test "spans count from opening, and leave out breaks and closed hours" {
  expect spans(["12:30-18:00", "07:00-12:00"], "08:00", 540) == [(0, 240), (270, 540)]
  expect spans(["08:00-09:00", "09:00-10:00"], "08:00", 540) == [(0, 120)]
  expect spans(["17:00-20:00"], "08:00", 540).is_empty()
}

test "a break of one minute is kept" {
  expect spans(["08:00-09:00", "09:01-10:00"], "08:00", 540) == [(0, 60), (61, 120)]
}

// A plain model, which walks around the clock and marks each minute that's worked.
fn minutes_worked(stretch: Hours) -> Set<Int> {
  var worked = Set<Int>(), minute: Int = stretch.start.minute
  loop {
    worked.add(minute)
    minute = (minute + 1) % 1440
    if minute == stretch.end.minute { return worked }
  }
}

type HalfHours = Int where 1 <= it <= 48

test "lengths, overlaps and spans agree with the minutes that are worked" (
  first: Hours,
  second: Hours,
  opens: ClockTime,
  half_hours: HalfHours,
) {
  (a, b) = (minutes_worked(first), minutes_worked(second))
  expect first.minutes() == a.size and first.overlaps(second) == a.has_any(b)
  on_duty = spans_while_open([first, second], opens, half_hours * 30)
  for minute in 0..1440 {
    time_of_day = (opens.minute + minute) % 1440
    works = minute < half_hours * 30 and (a.has(time_of_day) or b.has(time_of_day))
    for ms in [minute * 60_000, minute * 60_000 + 59_999] {
      expect on_duty.count(span => span.start <= ms < span.end) == Int(works)
    }
  }
}

test "a night shift covers both ends of a day that starts at midnight" {
  expect spans(["22:00-06:00"], "00:00", 1440) == [(0, 360), (1320, 1440)]
  expect spans(["22:00-06:00"], "20:00", 720) == [(120, 600)]
}
