// What the claims in levels.stet mean, and then three theorems about the mean.
part of levels

// Whether `level` is the exact geometric mean, rounded down.
pub spec fn is_mean(estimates: [Estimate], level: Int) -> Bool {
  mean_reaches(estimates, level) and not mean_reaches(estimates, level + 1)
}

// Whether the exact geometric mean is at least `level`.
spec fn mean_reaches(estimates: [Estimate], level: Int) -> Bool {
  big.power(level, estimates.size) * denominators(estimates) <= numerators(estimates)
}

spec fn numerators(estimates: [Estimate]) -> Int {
  claim result >= 1

  last = estimates.last() else return 1
  numerators(estimates[..estimates.size - 1]) * (last.level * last.ratio.numerator)
}

spec fn denominators(estimates: [Estimate]) -> Int {
  claim result >= 1

  last = estimates.last() else return 1
  denominators(estimates[..estimates.size - 1]) * last.ratio.denominator
}

spec fn root_reaches(whole: Fraction, degree: Int, level: Int) -> Bool {
  big.power(level, degree) * whole.denominator.value() <= whole.numerator.value()
}

// The mean is never below all of its estimates.
pub proof fn mean_is_at_least(estimates: [Estimate], level: Level) {
  require not estimates.is_empty()
  require every one in estimates {
    one.level * one.ratio.numerator >= level * one.ratio.denominator
  }

  claim if geometric_mean(estimates) is some(mean) { mean >= level }

  reaches_lowest(estimates, level)
}

// Nor is it above them all. So if no price changes, the level stays exactly where it was.
pub proof fn mean_stays_under(estimates: [Estimate], mean: Level, level: Level) {
  require not estimates.is_empty(), is_mean(estimates, mean)
  require every one in estimates {
    one.level * one.ratio.numerator <= level * one.ratio.denominator
  }

  claim mean <= level

  stays_under_highest(estimates, level)
  if mean > level { reaches_lower(estimates, level + 1, mean) }
}

// Whether each of `lower` is at most the one in its place in `higher`.
pub spec fn are_at_most(lower: [Estimate], higher: [Estimate]) -> Bool {
  lower.size == higher.size and every at, one in lower {
    one.level * one.ratio.numerator * higher[at].ratio.denominator
      <= higher[at].level * higher[at].ratio.numerator * one.ratio.denominator
  }
}

// Higher estimates never have a lower mean.
pub proof fn mean_grows(lower: [Estimate], higher: [Estimate], low: Level, high: Level) {
  require are_at_most(lower, higher), is_mean(lower, low), is_mean(higher, high)
  claim low <= high

  products_grow(lower, higher)
  if low > high {
    reaches_lower(lower, high + 1, low)
    order_carries(
      big.power(high + 1, lower.size),
      numerators(lower),
      denominators(lower),
      numerators(higher),
      denominators(higher),
    )
  }
}
