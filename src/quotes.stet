// A package's price and size, and how two of them compare.
part proofs/quotes

pub type Pesos = Decimal(2)
pub type Price = Pesos where 0.01 <= it <= 100_000

// What a product's size is counted in.
pub type Measure = g | ml | piece

// What a size may be written in.
pub table Unit | measure: Measure | multiple: Int {
  g            | :g               | 1
  kg           | :g               | 1000
  ml           | :ml              | 1
  l            | :ml              | 1000
  piece        | :piece           | 1
}

pub type Quantity = Decimal(3)
pub type PackageSize = Quantity where 0.001 <= it <= 1_000_000

// Returns a size in its unit's measure, or none if that's too large.
pub fn Unit.convert(self, size: PackageSize) -> PackageSize? {
  PackageSize.of(Quantity.units(size.units * @multiple))
}

// The size is in the product's measure.
pub data Quote { price: Price, size: PackageSize }

// It's at most the highest price in centavos times the largest size in thousandths.
pub type Term = Int where 1 <= it <= 10_000_000_000_000_000

pub data Ratio { numerator: Term, denominator: Term }

pub fn Ratio.is_rise(self) -> Bool { @numerator > @denominator }

// Returns the price of a gram, millilitre or piece `now` over its price `before`, in lowest terms.
pub fn price_ratio(before: Quote, now: Quote) -> Ratio {
  // Nothing is rounded.
  claim result.numerator * (before.price.units * now.size.units)
    == result.denominator * (now.price.units * before.size.units)

  claim is_in_lowest_terms(result.numerator, result.denominator)

  // A smaller package is a price increase, however little it shrank, unless its price fell.
  claim if now.size < before.size and now.price >= before.price { result.is_rise() }
  claim if now == before { result.numerator == result.denominator }

  numerator = now.price.units * before.size.units
  denominator = before.price.units * now.size.units
  common = numerator.gcd(denominator)

  // A factor of both terms would make a common divisor that's greater than the greatest.
  prove every factor: Int {
    if factor > 1 {
      not divides_both(factor, numerator / common, denominator / common)
    }
  } by {
    if divides_both(factor, numerator / common, denominator / common) {
      factor_grows(numerator, common, factor)    // Then `common * factor` divides the numerator,
      factor_grows(denominator, common, factor)  // and the denominator,
      prove common % (common * factor) == 0      // and so would have to divide `common`.
    }
  }

  Ratio { numerator: numerator / common, denominator: denominator / common }
}

spec fn is_in_lowest_terms(numerator: Int, denominator: Int) -> Bool {
  every factor: Int {
    if factor > 1 { not divides_both(factor, numerator, denominator) }
  }
}

spec fn divides_both(factor: Int, one: Int, other: Int) -> Bool {
  require factor > 0

  one % factor == 0 and other % factor == 0
}

// Whether `dear` is the same package as `plain`, at `markup` times the price.
pub spec fn is_marked_up(dear: Quote, plain: Quote, markup: Ratio) -> Bool {
  dear.size == plain.size
    and dear.price.units * markup.denominator == plain.price.units * markup.numerator
}

// Two prices compare in just the same way if both are marked up alike.
pub proof fn markup_cancels(
  before: Quote,
  now: Quote,
  dear_before: Quote,
  dear_now: Quote,
  markup: Ratio,
) {
  require is_marked_up(dear_before, before, markup), is_marked_up(dear_now, now, markup)
  claim price_ratio(dear_before, dear_now) == price_ratio(before, now)
  claim (dear_now.price >= dear_before.price) == (now.price >= before.price)
  claim suspicion(dear_before, dear_now) == suspicion(before, now)
  claim has_quietly_shrunk(dear_before, dear_now) == has_quietly_shrunk(before, now)

  (plain, dear) = (price_ratio(before, now), price_ratio(dear_before, dear_now))
  equality_carries(
    dear_now.price.units, now.price.units, markup.numerator, markup.denominator,
    dear_before.price.units, before.price.units,
  )
  (a, b) = (now.price.units * before.size.units, before.price.units * now.size.units)
  (c, d) = (dear_now.price.units * before.size.units, dear_before.price.units * now.size.units)
  prove a * d == b * c  // The markup cancels.

  // The plain ratio equals a / b, which equals c / d, which equals the dear one.
  equality_carries(plain.numerator, plain.denominator, a, b, c, d)
  equality_carries(plain.numerator, plain.denominator, c, d, dear.numerator, dear.denominator)
  terms_are_unique(plain.numerator, plain.denominator, dear.numerator, dear.denominator)
}

// A package has quietly shrunk if it's smaller, and its price hasn't fallen in proportion.
pub fn has_quietly_shrunk(before: Quote, now: Quote) -> Bool {
  claim result == is_quiet_shrink(before, now)

  now.size < before.size and price_ratio(before, now).is_rise()
}

pub spec fn is_quiet_shrink(before: Quote, now: Quote) -> Bool {
  now.size < before.size
    and now.price.units * before.size.units > before.price.units * now.size.units
}

pub type Suspicion = price_jump | size_jump

// A change is suspicious if one side is more than one and a half times the other. A size that jumps
// at the same unit price is most likely another package of the same brand.
pub fn suspicion(before: Quote, now: Quote) -> Suspicion? {
  claim (result is none)
    == (is_near(now.price.units * before.size.units, before.price.units * now.size.units)
      and is_near(now.size.units, before.size.units))

  if price_ratio(before, now).is_jump() { return :price_jump }
  if Ratio { numerator: now.size.units, denominator: before.size.units }.is_jump() {
    return :size_jump
  }

  none
}

fn Ratio.is_jump(self) -> Bool {
  2 * max(@numerator, @denominator) > 3 * min(@numerator, @denominator)
}

spec fn is_near(one: Int, other: Int) -> Bool { 2 * one <= 3 * other and 2 * other <= 3 * one }
