// The lemmas behind the claims in levels.stet and specs/levels.stet.
part of levels

proof fn products_split(estimates: [Estimate], at: Int) {
  require 0 <= at <= estimates.size
  claim numerators(estimates) == numerators(estimates[..at]) * numerators(estimates[at..])
  claim denominators(estimates) == denominators(estimates[..at]) * denominators(estimates[at..])

  if at < estimates.size { products_split(estimates[..estimates.size - 1], at) }
}

proof fn order_carries(bound: Int, a: Int, b: Int, c: Int, d: Int) {
  require b >= 1, d >= 1, bound * b <= a, a * d <= c * b
  claim bound * d <= c
}

proof fn products_grow(lower: [Estimate], higher: [Estimate]) {
  require are_at_most(lower, higher)
  claim numerators(lower) * denominators(higher) <= numerators(higher) * denominators(lower)

  if not lower.is_empty() {
    at = lower.size - 1
    products_grow(lower[..at], higher[..at])
    product_grows(
      numerators(lower[..at]) * denominators(higher[..at]),
      lower[at].level * lower[at].ratio.numerator * higher[at].ratio.denominator,
      numerators(higher[..at]) * denominators(lower[..at]),
      higher[at].level * higher[at].ratio.numerator * lower[at].ratio.denominator,
    )
  }
}

proof fn reaches_lowest(estimates: [Estimate], level: Level) {
  require every one in estimates {
    one.level * one.ratio.numerator >= level * one.ratio.denominator
  }

  claim mean_reaches(estimates, level)

  if estimates.last() is some(last) {
    rest = estimates[..estimates.size - 1]
    reaches_lowest(rest, level)
    product_grows(
      big.power(level, rest.size) * denominators(rest),
      level * last.ratio.denominator,
      numerators(rest),
      last.level * last.ratio.numerator,
    )
  }
}

proof fn stays_under_highest(estimates: [Estimate], level: Level) {
  require every one in estimates {
    one.level * one.ratio.numerator <= level * one.ratio.denominator
  }

  claim estimates.is_empty() or not mean_reaches(estimates, level + 1)

  if estimates.last() is some(last) {
    rest = estimates[..estimates.size - 1]
    stays_under_highest(rest, level)
    product_grows(
      numerators(rest),
      last.level * last.ratio.numerator,
      big.power(level + 1, rest.size) * denominators(rest),
      level * last.ratio.denominator,
    )
  }
}

proof fn reaches_lower(estimates: [Estimate], lower: Int, level: Int) {
  require 1 <= lower <= level
  claim if mean_reaches(estimates, level) { mean_reaches(estimates, lower) }

  power_grows(lower, level, estimates.size)
}

proof fn power_grows(lower: Int, higher: Int, degree: Int) {
  require 1 <= lower <= higher
  claim big.power(lower, degree) <= big.power(higher, degree)

  if degree > 0 { power_grows(lower, higher, degree - 1) }
}
