// 95% confidence ranges for amounts per call, such as the mean wait.
//
// Calls on one day aren't independent, since one rush delays many of them. Days are, so each range
// comes from how much the days differ.

pub data Range { low: F64, high: F64 }

// Running sums over the days that had calls.
pub type PerCall {
  days: Int = 0,
  calls: F64 = 0.0,
  amount: F64 = 0.0,
  calls_squared: F64 = 0.0,
  amount_squared: F64 = 0.0,
  product: F64 = 0.0,
}

pub fn PerCall.new() -> PerCall { PerCall {} }

pub fn PerCall.add_day(edit self, amount: F64, calls: Int) {
  if calls == 0 { return }
  count = F64(calls)
  @add(PerCall {
    days: 1,
    calls: count,
    amount,
    calls_squared: count * count,
    amount_squared: amount * amount,
    product: amount * count,
  })
}

pub fn PerCall.add(edit self, other: PerCall) {
  @days += other.days
  @calls += other.calls
  @amount += other.amount
  @calls_squared += other.calls_squared
  @amount_squared += other.amount_squared
  @product += other.product
}

// Every call has the same weight, whichever day it came on.
pub fn PerCall.mean(self) -> F64? {
  if @days == 0 { none } else { @amount / @calls }
}

// The variance of the mean, as for a ratio of two sums. It takes two days to see any.
fn PerCall.variance(self) -> F64? {
  if @days < 2 { return none }
  mean = try @mean()

  // Rounding can take this sum of squares just below zero when all the days agree.
  residuals = @amount_squared - 2.0 * mean * @product + mean * mean * @calls_squared
  max(residuals, 0.0) * F64(@days) / F64(@days - 1) / (@calls * @calls)
}

// The range for an amount that's never negative, such as a wait.
//
// Waits are lopsided: much of their total comes from a few bad days. A sample that misses those has
// both a low mean and a small margin, so the high end reaches further, by more the larger the
// margin is beside the mean. The factor of 2 was measured on simulated days (see trials.tests).
pub fn PerCall.mean_range(self) -> Range? {
  (mean, variance) = (try @mean(), try @variance())

  // Days on which nobody waited say nothing about how long a wait would be.
  if mean == 0.0 { return none }
  margin = student_t(@days - 1) * variance.sqrt()
  Range { low: max(mean - margin, 0.0), high: mean + margin * (1.0 + 2.0 * margin / mean) }
}

// The range for a share of the calls. The ratio is of a day's calls to its busiest half hour's.
//
// A half hour can go badly, or well, as a whole, and days that all agree give no sign of how rare
// that is. So the range leaves room for one more such half hour, in which no call or all counted.
pub fn PerCall.share_range(self, day_to_peak_ratio: F64 = 1.0) -> Range? {
  (share, range) = (try @mean(), try @wilson_range())
  seen = F64(@days) * day_to_peak_ratio
  Range {
    low: min(range.low, share * seen / (seen + 1.0)),
    high: max(range.high, (share * seen + 1.0) / (seen + 1.0)),
  }
}

// Wilson's interval, for the number of independent calls that would vary as much as these did.
// Unlike a margin on each side, it doesn't shrink to nothing when a handful of calls all went well.
fn PerCall.wilson_range(self) -> Range? {
  (share, variance) = (try @mean(), try @variance())
  spread = share * (1.0 - share)
  independent_calls = if spread > 0.0 and variance * @calls > spread {
    spread / variance
  } else {
    @calls
  }

  weight = student_t(@days - 1).powi(2) / independent_calls
  center = (share + weight / 2.0) / (1.0 + weight)
  margin = (spread * weight + weight * weight / 4.0).sqrt() / (1.0 + weight)

  // The interval is within these bounds, but for rounding.
  Range { low: (center - margin).clamp(0.0, share), high: (center + margin).clamp(share, 1.0) }
}

// The 97.5th percentile of Student's t distribution.
fn student_t(degrees_of_freedom: Int) -> F64 {
  require degrees_of_freedom >= 1

  first_few = [12.706, 4.303, 3.182, 2.776, 2.571, 2.447, 2.365, 2.306]
  if first_few.get(degrees_of_freedom - 1) is some(t) { return t }

  // From here on, the Cornish-Fisher expansion is good to three places.
  n = F64(degrees_of_freedom)
  1.959964 + (2.372271 + (2.822499 + (2.555850 + 1.589534 / n) / n) / n) / n
}
