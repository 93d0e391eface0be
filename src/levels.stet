// Price levels, and the geometric mean of several estimates of one.
//
// An arithmetic mean would creep upward each time a price went on sale and came back. A geometric
// one doesn't. It's taken in whole numbers of any size, so the only rounding is of the answer.
import big { Nat }
import ./quotes { Ratio }

// A level counts billionths of an index point.
pub const point = 1_000_000_000
pub const starting_level = 100 * point
pub const highest_level = 1_000_000 * point

pub type Level = Int where 1 <= it <= highest_level

// It stands for `level` times `ratio`.
pub data Estimate { level: Level, ratio: Ratio }

// Returns the geometric mean, rounded down, or none if that's outside the range of a Level.
pub fn geometric_mean(estimates: [Estimate]) -> Level? {
  require not estimates.is_empty()

  claim match result {
    some(mean) => is_mean(estimates, mean)
    none => not mean_reaches(estimates, 1) or mean_reaches(estimates, highest_level + 1)
  }

  whole = multiply(estimates)
  Level.of(root(whole, estimates.size, rough_mean(estimates)))
}

// Whether `level` is the exact geometric mean, rounded down.
pub spec fn is_mean(estimates: [Estimate], level: Int) -> Bool {
  mean_reaches(estimates, level) and not mean_reaches(estimates, level + 1)
}

// Whether the exact geometric mean is at least `level`.
spec fn mean_reaches(estimates: [Estimate], level: Int) -> Bool {
  big.power(level, estimates.size) * denominators(estimates) <= numerators(estimates)
}

spec fn numerators(estimates: [Estimate]) -> Int {
  claim result >= 1

  last = estimates.last() else return 1
  numerators(estimates[..estimates.size - 1]) * (last.level * last.ratio.numerator)
}

spec fn denominators(estimates: [Estimate]) -> Int {
  claim result >= 1

  last = estimates.last() else return 1
  denominators(estimates[..estimates.size - 1]) * last.ratio.denominator
}

proof fn products_split(estimates: [Estimate], at: Int) {
  require 0 <= at <= estimates.size
  claim numerators(estimates) == numerators(estimates[..at]) * numerators(estimates[at..])
  claim denominators(estimates) == denominators(estimates[..at]) * denominators(estimates[at..])

  if at < estimates.size { products_split(estimates[..estimates.size - 1], at) }
}

data Fraction { numerator: Nat, denominator: Nat }

// Multiplying by halves keeps the two sides alike in size, which is much faster for a long list.
fn multiply(estimates: [Estimate]) -> Fraction {
  require not estimates.is_empty()
  claim result.numerator.value() == numerators(estimates)
  claim result.denominator.value() == denominators(estimates)

  if estimates is [only] {
    return Fraction {
      numerator: natural(only.level).mul(natural(only.ratio.numerator)),
      denominator: natural(only.ratio.denominator),
    }
  }

  middle = estimates.size / 2
  proof products_split(estimates, middle)

  // allow(may-not-terminate): each call has half of the list
  (left, right) = (multiply(estimates[..middle]), multiply(estimates[middle..]))
  Fraction {
    numerator: left.numerator.mul(right.numerator),
    denominator: left.denominator.mul(right.denominator),
  }
}

fn natural(number: Int) -> Nat {
  require number >= 0

  Nat.from_u64(u64(number))
}

// Returns the `degree`th root of `whole`, rounded down, or `highest_level + 1` if it's any higher.
// A good `guess` makes the search shorter, and a bad one can't change the answer.
fn root(whole: Fraction, degree: Size, guess: Int) -> Int {
  require degree >= 1, 0 <= guess <= highest_level
  claim 0 <= result <= highest_level + 1
  claim result == 0 or root_reaches(whole, degree, result)
  claim result > highest_level or not root_reaches(whole, degree, result + 1)

  var low = 0, high = highest_level + 2
  margin = 1 + guess / 100_000_000_000
  while high - low > 1 {
    // The root is at least `low`, and less than `high`, whichever probes were chosen.
    invariant (low == 0 or root_reaches(whole, degree, low))
      and (high == highest_level + 2 or not root_reaches(whole, degree, high))

    probe = if low < guess - margin < high {
      guess - margin
    } else if low < guess + margin < high {
      guess + margin
    } else {
      (low + high) / 2
    }

    is_too_high = natural(probe).pow(degree).mul(whole.denominator).compare(whole.numerator) > 0
    if is_too_high { high = probe } else { low = probe }
  }

  low
}

spec fn root_reaches(whole: Fraction, degree: Int, level: Int) -> Bool {
  big.power(level, degree) * whole.denominator.value() <= whole.numerator.value()
}

fn rough_mean(estimates: [Estimate]) -> Int {
  claim 0 <= result <= highest_level

  var logarithms = 0.0
  for Estimate { level, ratio } in estimates {
    logarithms += (
      F64(level) / F64(starting_level) * F64(ratio.numerator) / F64(ratio.denominator)
    ).ln()
  }

  (F64(starting_level) * (logarithms / F64(estimates.size)).exp()).to_int_clamped(0, highest_level)
}

// The mean is never below all of its estimates.
pub proof fn mean_is_at_least(estimates: [Estimate], level: Level) {
  require not estimates.is_empty()
  require every one in estimates {
    one.level * one.ratio.numerator >= level * one.ratio.denominator
  }

  claim if geometric_mean(estimates) is some(mean) { mean >= level }

  reaches_lowest(estimates, level)
}

// Nor is it above them all. So if no price changes, the level stays exactly where it was.
pub proof fn mean_is_at_most(estimates: [Estimate], level: Level) {
  require not estimates.is_empty()
  require every one in estimates {
    one.level * one.ratio.numerator <= level * one.ratio.denominator
  }

  claim if geometric_mean(estimates) is some(mean) { mean <= level }

  if geometric_mean(estimates) is some(mean) { mean_stays_under(estimates, mean, level) }
}

// Whether each of `lower` is at most the one in its place in `higher`.
pub spec fn are_at_most(lower: [Estimate], higher: [Estimate]) -> Bool {
  lower.size == higher.size and every at, one in lower {
    one.level * one.ratio.numerator * higher[at].ratio.denominator
      <= higher[at].level * higher[at].ratio.numerator * one.ratio.denominator
  }
}

// Higher estimates never have a lower mean.
pub proof fn mean_grows(lower: [Estimate], higher: [Estimate], low: Level, high: Level) {
  require are_at_most(lower, higher), is_mean(lower, low), is_mean(higher, high)
  claim low <= high

  products_grow(lower, higher)
  if low > high {
    reaches_lower(lower, high + 1, low)
    order_carries(
      big.power(high + 1, lower.size),
      numerators(lower),
      denominators(lower),
      numerators(higher),
      denominators(higher),
    )
  }
}

proof fn order_carries(bound: Int, a: Int, b: Int, c: Int, d: Int) {
  require b >= 1, d >= 1, bound * b <= a, a * d <= c * b
  claim bound * d <= c
}

proof fn products_grow(lower: [Estimate], higher: [Estimate]) {
  require are_at_most(lower, higher)
  claim numerators(lower) * denominators(higher) <= numerators(higher) * denominators(lower)

  if not lower.is_empty() {
    at = lower.size - 1
    products_grow(lower[..at], higher[..at])
    product_grows(
      numerators(lower[..at]) * denominators(higher[..at]),
      lower[at].level * lower[at].ratio.numerator * higher[at].ratio.denominator,
      numerators(higher[..at]) * denominators(lower[..at]),
      higher[at].level * higher[at].ratio.numerator * lower[at].ratio.denominator,
    )
  }
}

pub proof fn mean_stays_under(estimates: [Estimate], mean: Level, level: Level) {
  require not estimates.is_empty(), is_mean(estimates, mean)
  require every one in estimates {
    one.level * one.ratio.numerator <= level * one.ratio.denominator
  }

  claim mean <= level

  stays_under_highest(estimates, level)
  if mean > level { reaches_lower(estimates, level + 1, mean) }
}

proof fn reaches_lowest(estimates: [Estimate], level: Level) {
  require every one in estimates {
    one.level * one.ratio.numerator >= level * one.ratio.denominator
  }

  claim mean_reaches(estimates, level)

  if estimates.last() is some(last) {
    rest = estimates[..estimates.size - 1]
    reaches_lowest(rest, level)
    product_grows(
      big.power(level, rest.size) * denominators(rest),
      level * last.ratio.denominator,
      numerators(rest),
      last.level * last.ratio.numerator,
    )
  }
}

proof fn stays_under_highest(estimates: [Estimate], level: Level) {
  require every one in estimates {
    one.level * one.ratio.numerator <= level * one.ratio.denominator
  }

  claim estimates.is_empty() or not mean_reaches(estimates, level + 1)

  if estimates.last() is some(last) {
    rest = estimates[..estimates.size - 1]
    stays_under_highest(rest, level)
    product_grows(
      numerators(rest),
      last.level * last.ratio.numerator,
      big.power(level + 1, rest.size) * denominators(rest),
      level * last.ratio.denominator,
    )
  }
}

proof fn reaches_lower(estimates: [Estimate], lower: Int, level: Int) {
  require 1 <= lower <= level
  claim if mean_reaches(estimates, level) { mean_reaches(estimates, lower) }

  power_grows(lower, level, estimates.size)
}

proof fn power_grows(lower: Int, higher: Int, degree: Int) {
  require 1 <= lower <= higher
  claim big.power(lower, degree) <= big.power(higher, degree)

  if degree > 0 { power_grows(lower, higher, degree - 1) }
}
