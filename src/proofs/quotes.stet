// The lemmas behind the claims in quotes.stet.
part of quotes

proof fn factor_grows(number: Int, common: Int, factor: Int) {
  require number > 0, common > 0, factor > 0, number % common == 0, (number / common) % factor == 0
  claim number % (common * factor) == 0 and common * factor <= number
}

// Equal fractions in lowest terms have the same terms. This follows Euclid's algorithm.
proof fn terms_are_unique(a: Term, b: Term, c: Term, d: Term) {
  require a * d == c * b, is_in_lowest_terms(a, b), is_in_lowest_terms(c, d)
  claim a == c and b == d
  decreases a + b

  if a == b {
    prove divides_both(a, a, b) and divides_both(c, c, d)
  } else if a > b {
    terms_are_unique(a - b, b, c - d, d)
  } else {
    terms_are_unique(b - a, a, d - c, c)
  }
}

// If a / b and e / f both equal c / d, then they equal each other.
proof fn equality_carries(a: Int, b: Int, c: Int, d: Int, e: Int, f: Int) {
  require d >= 1, a * d == b * c, e * d == f * c
  claim a * f == b * e
}
