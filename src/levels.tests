import ./quotes { Term }

fn mean_from_100(ratios: [(Term, Term)]) -> Level? {
  geometric_mean(ratios.map(((numerator, denominator)) => {
    Estimate { level: starting_level, ratio: Ratio { numerator, denominator } }
  }))
}

test mean_from_100 {
  [(1, 1)]                       => some(100_000_000_000)
  [(10, 9)]                      => some(111_111_111_111)
  [(2, 1), (1, 2)]               => some(100_000_000_000)
  [(2, 1), (1, 1)]               => some(141_421_356_237)
  [(2, 1), (4, 1), (8, 1)]       => some(400_000_000_000)
  [(1_000_000_000, 999_999_999)] => some(100_000_000_100)
  [(10_000, 1)]                  => some(highest_level)
  [(10_001, 1)]                  => none
  [(1, 100_000_000_000)]         => some(1)
  [(1, 100_000_000_001)]         => none
  [(10_000_000_000_000_000, 1), (1, 10_000_000_000_000_000)] => some(100_000_000_000)
}

test "the guess doesn't change the root" (first: Estimate, others: List<Estimate>, guess: Level) {
  estimates = [first] + others
  whole = multiply(estimates)
  expect root(whole, estimates.size, guess) == root(whole, estimates.size, 0)
}
