// Times of day as a manager writes them, and how they map onto the simulated day.

// The simulation counts whole milliseconds from the moment that the lines open.
pub const ms_per_second = 1000
pub const ms_per_minute = 60 * ms_per_second
pub const minutes_per_day = 24 * 60
pub const ms_per_day = minutes_per_day * ms_per_minute

// Calls are forecast and reported by the half hour.
pub const minutes_per_period = 30
pub const ms_per_period = minutes_per_period * ms_per_minute
pub const periods_per_day = minutes_per_day / minutes_per_period

type MinuteOfDay = Int where 0 <= it < minutes_per_day

pub data ClockTime { minute: MinuteOfDay }

pub ClockTime is Shown {
  fn text(self) -> Text { "{(@minute / 60).zero_pad(2)}:{(@minute % 60).zero_pad(2)}" }
}

pub ClockTime is FromText {
  misfit = "must be a time such as 08:30"

  fn read(text: Str) -> ClockTime? {
    if text == "24:00" { return ClockTime { minute: 0 } }
    (hour_digits, some(minute_digits)) = text.cut(':') else return none
    if hour_digits.size > 2 or minute_digits.size != 2 { return none }
    hour = try hour_digits.parse_digits(10)
    minute = try minute_digits.parse_digits(10)
    if hour >= 24 or minute >= 60 { return none }
    ClockTime { minute: hour * 60 + minute }
  }
}

pub fn ClockTime.plus_minutes(self, minutes: Int) -> ClockTime {
  ClockTime { minute: (@minute + minutes).floor_mod(minutes_per_day) }
}

fn ClockTime.minutes_until(self, later: ClockTime) -> MinuteOfDay {
  (later.minute - @minute).floor_mod(minutes_per_day)
}

// A stretch of work, such as 08:00-12:30. It may run past midnight, and one that ends when it
// starts goes all the way around the clock.
pub data Hours { start: ClockTime, end: ClockTime }

pub Hours is Shown {
  fn text(self) -> Text { "{@start}-{@end}" }
}

pub Hours is FromText {
  misfit = "must be two times such as 08:00-12:30"

  fn read(text: Str) -> Hours? {
    (start, some(end)) = text.cut('-') else return none
    Hours { start: try ClockTime.read(start.trim()), end: try ClockTime.read(end.trim()) }
  }
}

pub fn Hours.minutes(self) -> Int {
  if @start == @end { minutes_per_day } else { @start.minutes_until(@end) }
}

fn Hours.covers(self, time: ClockTime) -> Bool { @start.minutes_until(time) < @minutes() }

pub fn Hours.overlaps(self, other: Hours) -> Bool { @covers(other.start) or other.covers(@start) }

// A stretch of the simulated day, in milliseconds. It doesn't include its end.
pub data Span { start: Int, end: Int }

// Earliest first.
pub type Spans = List<Span>
  where every later in 0..it.size {
    every earlier in 0..later { it[earlier].start <= it[later].start }
  }

// Returns the parts of `hours` during which the lines are open.
pub fn spans_while_open(hours: [Hours], opens: ClockTime, open_minutes: Int) -> Spans {
  var spans = List<Span>()
  for minute in 0..open_minutes {
    if not hours.any(stretch => stretch.covers(opens.plus_minutes(minute))) { continue }
    start = minute * ms_per_minute
    if edit spans.last() is some(last) and last.end == start {
      last.end += ms_per_minute
    } else {
      spans.push(Span { start, end: start + ms_per_minute })
    }
  }

  spans
}
