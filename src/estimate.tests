import math { pi }
import random

fn of_days(days: [(F64, Int)]) -> PerCall {
  var sums = PerCall.new()
  for (amount, calls) in days { sums.add_day(amount, calls) }
  sums
}

fn shown(range: Range?) -> Text {
  Range { low, high } = range else return "none"
  "{low.to_fixed(3)} to {high.to_fixed(3)}"
}

fn holds(range: Range?, value: F64) -> Bool { range is some(it) and it.low <= value <= it.high }

test "Student's t matches the printed tables" {
  (degrees, t) = each((1, "12.706"), (9, "2.262"), (10, "2.228"), (30, "2.042"), (120, "1.980"))
  expect student_t(degrees).to_fixed(3) == t
}

// With t = sqrt(n) tan(angle), the density of the angle is in proportion to cos(angle)^(n - 1).
fn area_up_to(angle: F64, degrees: Int) -> F64 {
  var sum = 0.0
  for step in 0..2000 {
    sum += (angle * (F64(step) + 0.5) / 2000.0).cos().pow(F64(degrees - 1))
  }

  sum * angle
}

test "Student's t has 95% of its distribution inside it" {
  degrees = each(1..13)
  angle = student_t(degrees).atan2(F64(degrees).sqrt())
  expect (area_up_to(angle, degrees) / area_up_to(pi / 2.0, degrees) - 0.95).abs() < 0.0001
}

test "with one call a day, the range is the textbook t interval, with a longer high end" {
  // The standard error is 2 / sqrt(3), so the margin is 4.9686, and twice its square is 49.374.
  expect shown(of_days([(10.0, 1), (12.0, 1), (14.0, 1)]).mean_range()) == "7.031 to 21.083"

  // Days that differ little beside their mean get almost the same margin on each side.
  steady = of_days([(9998.0, 1), (10_000.0, 1), (10_002.0, 1)])
  expect shown(steady.mean_range()) == "9995.031 to 10004.974"
}

test "one bad day among quiet ones leaves room for worse, but not for less than nothing" {
  // The mean is 2, and so is its standard error, so the margin is 5.552.
  days = List.filled(4, (0.0, 1)) + [(10.0, 1)]
  expect shown(of_days(days).mean_range()) == "0.000 to 38.377"
}

test "there's no range for the wait until somebody has waited" {
  sums = of_days(List.filled(5, (0.0, 30)))
  expect sums.mean() == 0.0 and sums.mean_range() is none
}

test "a busy day weighs more than a quiet one" {
  expect of_days([(90.0, 9), (0.0, 0), (0.0, 1)]).mean() == 9.0
}

test "there's no range until two days have had calls" {
  sums = of_days([(1.0, 2), (0.0, 0)])
  expect sums.mean() == 0.5 and sums.mean_range() is none and sums.share_range() is none
  expect PerCall.new().mean() is none
}

// The low end is 10 / (10 + t * t), which is 0.66149 for t = 2.26216.
test "a perfect score on a few calls still leaves room for doubt" {
  expect shown(of_days(List.filled(10, (1.0, 1))).share_range()) == "0.661 to 1.000"
  expect shown(of_days(List.filled(10, (0.0, 1))).share_range()) == "0.000 to 0.339"
}

test "days that all agree leave room for one more half hour that doesn't" {
  // 9 half hours at 30% and one at 0% make 27%, and with one at 100% they make 37%.
  expect shown(of_days(List.filled(9, (3000.0, 10_000))).share_range()) == "0.270 to 0.370"
  expect shown(of_days(List.filled(3, (30_000.0, 100_000))).share_range(3.0)) == "0.270 to 0.370"
}

test "a share is inside its range" (days: List<(u8, u8)>) {
  sums = of_days(days.map(((good, bad)) => (F64(good), Int(good) + bad)))
  if sums.share_range() is some(range) {
    expect holds(range, sums.mean() else -1.0) and range.low >= 0.0 and range.high <= 1.0
  }
}

test "about 95% of ranges hold the true share, even when whole days go badly" {
  var rng = random.new(1), share_hits = 0, mean_hits = 0
  for _ in 0..1000 {
    var sums = PerCall.new()
    for _ in 0..30 {
      calls = rng.between(10, 30)
      chance = 0.4 + 0.6 * rng.float()
      sums.add_day(F64(List.filled_by(calls, _ => Int(rng.chance(chance))).sum()), calls)
    }

    share_hits += Int(holds(sums.share_range(), 0.7))
    mean_hits += Int(holds(sums.mean_range(), 0.7))
  }

  expect 930 <= share_hits <= 970
  expect 930 <= mean_hits <= 970
}
