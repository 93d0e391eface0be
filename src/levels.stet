// Price levels, and the geometric mean of several estimates of one.
//
// An arithmetic mean would creep upward each time a price went on sale and came back. A geometric
// one doesn't. It's taken in whole numbers of any size, so the only rounding is of the answer.
part specs/levels, proofs/levels

import big { Nat }
import ./quotes { Ratio }

// A level counts billionths of an index point.
pub const point = 1_000_000_000
pub const starting_level = 100 * point
pub const highest_level = 1_000_000 * point

pub type Level = Int where 1 <= it <= highest_level

// It stands for `level` times `ratio`.
pub data Estimate { level: Level, ratio: Ratio }

// Returns the geometric mean, rounded down, or none if that's outside the range of a Level.
pub fn geometric_mean(estimates: [Estimate]) -> Level? {
  require not estimates.is_empty()

  claim match result {
    some(mean) => is_mean(estimates, mean)
    none => not mean_reaches(estimates, 1) or mean_reaches(estimates, highest_level + 1)
  }

  whole = multiply(estimates)
  Level.of(root(whole, estimates.size, rough_mean(estimates)))
}

data Fraction { numerator: Nat, denominator: Nat }

// Multiplying by halves keeps the two sides alike in size, which is much faster for a long list.
fn multiply(estimates: [Estimate]) -> Fraction {
  require not estimates.is_empty()
  claim result.numerator.value() == numerators(estimates)
  claim result.denominator.value() == denominators(estimates)

  if estimates is [only] {
    return Fraction {
      numerator: natural(only.level).mul(natural(only.ratio.numerator)),
      denominator: natural(only.ratio.denominator),
    }
  }

  middle = estimates.size / 2
  proof products_split(estimates, middle)

  // allow(may-not-terminate): each call has half of the list
  (left, right) = (multiply(estimates[..middle]), multiply(estimates[middle..]))
  Fraction {
    numerator: left.numerator.mul(right.numerator),
    denominator: left.denominator.mul(right.denominator),
  }
}

fn natural(number: Int) -> Nat {
  require number >= 0

  Nat.from_u64(u64(number))
}

// Returns the `degree`th root of `whole`, rounded down, or `highest_level + 1` if it's any higher.
// A good `guess` makes the search shorter, and a bad one can't change the answer.
fn root(whole: Fraction, degree: Size, guess: Int) -> Int {
  require degree >= 1, 0 <= guess <= highest_level
  claim 0 <= result <= highest_level + 1
  claim result == 0 or root_reaches(whole, degree, result)
  claim result > highest_level or not root_reaches(whole, degree, result + 1)

  var low = 0, high = highest_level + 2
  margin = 1 + guess / 100_000_000_000
  while high - low > 1 {
    // The root is at least `low`, and less than `high`, whichever probes were chosen.
    invariant (low == 0 or root_reaches(whole, degree, low))
      and (high == highest_level + 2 or not root_reaches(whole, degree, high))

    probe = if low < guess - margin < high {
      guess - margin
    } else if low < guess + margin < high {
      guess + margin
    } else {
      (low + high) / 2
    }

    is_too_high = natural(probe).pow(degree).mul(whole.denominator).compare(whole.numerator) > 0
    if is_too_high { high = probe } else { low = probe }
  }

  low
}

fn rough_mean(estimates: [Estimate]) -> Int {
  claim 0 <= result <= highest_level

  var logarithms = 0.0
  for Estimate { level, ratio } in estimates {
    logarithms += (
      F64(level) / F64(starting_level) * F64(ratio.numerator) / F64(ratio.denominator)
    ).ln()
  }

  (F64(starting_level) * (logarithms / F64(estimates.size)).exp()).to_int_clamped(0, highest_level)
}
