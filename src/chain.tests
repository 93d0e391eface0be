import random
import ./levels { point }
import ./quotes { PackageSize, Price, Quantity }

const usual_basket: List<BasketItem> = [
  BasketItem { category: "dairy", weight: 1 },
  BasketItem { category: "grains", weight: 3 },
]

// A price that has gone from `before`, when its category was at `level` points, to `now`.
fn moved(category: Str, before: Price, now: Price, level: Int = 100) -> Observation {
  baseline = Baseline { quote: Quote { price: before, size: 1000 }, level: level * point }
  Observation { category, quote: Quote { price: now, size: 1000 }, baseline }
}

fn needing(matches: Int, coverage: WholePercent = 0) -> Minimums { Minimums { matches, coverage } }

fn Chain.after(self, week: [Observation]) -> Chain { @link(usual_basket, needing(1), week).chain }

test "a category moves the index by its weight" {
  expect Chain.new().after([moved("dairy", 10, 12), moved("grains", 10, 10)]).index == 105 * point
}

test "a category with no matched price moves with the others, until it has one" {
  chain = Chain.new().after([moved("dairy", 10, 12)])
  expect chain.index == 120 * point
  expect chain.after([moved("dairy", 12, 12, level: 120), moved("grains", 10, 10)]).index
    == 105 * point
}

test "a price that doubles and comes back leaves the index where it began" {
  doubled = Chain.new().after([moved("dairy", 10, 20), moved("grains", 10, 10)])
  expect doubled.index == 125 * point
  expect doubled.after([moved("dairy", 20, 10, level: 200), moved("grains", 10, 10)]).index
    == 100 * point
}

test "new weights don't move the index, and apply from then on" {
  chain = Chain.new().after([moved("dairy", 10, 20), moved("grains", 10, 10)])
  basket = [BasketItem { category: "dairy", weight: 1 }, BasketItem { category: "meat", weight: 4 }]
  dairy = moved("dairy", 20, 20, level: 200)
  expect chain.levels.of_category("meat") == 125 * point  // which is where its products join
  expect chain.link(basket, needing(1), [dairy, moved("meat", 10, 10, level: 125)]).chain.index
    == 125 * point
  expect chain.link(basket, needing(1), [dairy, moved("meat", 10, 11, level: 125)]).chain.index
    == 135 * point
}

test "only matched prices in the basket count toward the minimum" {
  unmatched = Observation { ..moved("dairy", 10, 10), baseline: none }
  week = [moved("dairy", 10, 12), moved("grains", 10, 10), moved("meat", 10, 10), unmatched]
  expect Chain.new().link(usual_basket, needing(2), week).figure is not none

  thin = Chain.new().link(usual_basket, needing(3), week)
  expect thin.matched == 2 and thin.figure is none and thin.chain == Chain.new()
}

test "coverage counts each matched category in the basket once, by its weight and not its share" {
  dearer = Chain.new().after([moved("dairy", 10, 90), moved("grains", 10, 10)])
  unmatched = Observation { ..moved("grains", 10, 10), baseline: none }
  dairy = moved("dairy", 90, 90, level: 900)
  week = [dairy, dairy, moved("meat", 10, 10), unmatched]
  expect dearer.link(usual_basket, needing(1, coverage: 25), week).figure is not none

  thin = dearer.link(usual_basket, needing(1, coverage: 26), week)
  expect thin.coverage == 25 and thin.figure is none and thin.chain == dearer
}

test "a rise that's too large to hold is refused, even in a week with no figure" {
  week = [moved("dairy", 0.01, 100_000)]
  expect Chain.new().link(
    usual_basket,
    each(needing(1), needing(2), needing(1, coverage: 100)),
    week,
  ) fails OutOfRange {}
}

test "a figure says what each category contributed, and from how many prices" {
  week = [moved("dairy", 9, 10), moved("dairy", 9, 10), moved("grains", 10, 9)]
  expect Chain.new().link(usual_basket, needing(1), week).figure == some(Figure {
    index: 95.278,
    change: -4.722,
    percent_change: -4.722,
    contributions: [
      Contribution { category: "dairy", weight: 1, matched: 2, points: 2.778 },
      Contribution { category: "grains", weight: 3, matched: 1, points: -7.5 },
    ],
  })
}

// These keep every change within a factor of 100, so that the index stays in range.
type EverydayPrice = Price where 1 <= it <= 100
type Aisle = dairy | grains | meat
data Seen { aisle: Aisle, before: EverydayPrice, now: EverydayPrice }

fn observed(week: [Seen]) -> List<Observation> {
  week.map(one => moved(one.aisle.name, one.before, one.now))
}

test "a package that loses a gram raises the index, whatever else happens" (
  others: List<Seen>,
  price: EverydayPrice,
) {
  same = moved("dairy", price, price)
  shrunk = Observation { ..same, quote: Quote { price, size: 999 } }
  expect Chain.new().after(observed(others) + [shrunk]).index
    > Chain.new().after(observed(others) + [same]).index
}

test "the index doesn't rise unless a price does, in whatever order they come" (week: List<Seen>) {
  index = Chain.new().after(observed(week)).index
  if week.all(one => one.now <= one.before) { expect index <= 100 * point }
  if week.all(one => one.now >= one.before) { expect index >= 100 * point }
  expect Chain.new().after(observed(week.reversed())).index == index
}

// Returns up to 200 categories, which are often as light or as heavy as they can be.
fn random_basket(edit rng: random.Rng) -> List<BasketItem> {
  var basket = List<BasketItem>()
  for at in 0..=rng.below(200) {
    weight = Weight([1, 1 + rng.below(1000), 1_000_000][rng.below(3)])
    basket.push(BasketItem { category: "{at}", weight })
  }

  basket
}

test "prices that all move alike move the index just as much, whatever the weights" (seed: u64) {
  var rng = random.new(seed), chain = Chain.new()
  basket = random_basket(edit rng)
  for _ in 0..8 {
    // A few categories have a match, and each of their packages changes by the same few grams.
    grams = 990 + rng.below(21)
    quote = Quote { price: 20, size: PackageSize(Quantity.units(1000 * grams)) }
    var week = List<Observation>()
    for _ in 0..=rng.below(3) {
      category = basket[rng.below(basket.size)].category
      level = chain.levels.of_category(category)
      baseline = Baseline { quote: Quote { price: 20, size: 1000 }, level }
      week.push(Observation { category, quote, baseline })
    }

    // Each category's points are rounded to a billionth, which adds up to well under a millionth.
    exact = chain.index * 1000 / grams
    chain = chain.link(basket, needing(1), week).chain
    expect (chain.index - exact).abs() < point / 1_000_000
  }
}
