// What the claims in chain.stet mean, and then four theorems that compare two weeks, or a week with
// the last.
part of chain

// The weights of the categories that have a price with an earlier one, added up.
pub spec fn matched_weight(basket: [BasketItem], week: [Observation]) -> Int {
  opaque
  basket.sum(item => {
    is_matched = any one in week { one.category == item.category and one.baseline is not none }
    if is_matched { item.weight } else { 0 }
  })
}

// Whether a week's matches take this chain to `after`, if its categories began with `shares`.
spec fn Chain.moves_to(self, after: Chain, shares: [Size], matches: [Match]) -> Bool {
  basket = after.basket
  if shares.size != basket.size { return false }
  matched = matched_points(basket, shares, matches)
  factor = @index / max(matched, 1)
  (every at in 0..basket.size {
    category = basket[at].category
    after.shares[at]
      == scaled(shares[at], after.levels.of_category(category), @levels.of_category(category))
  })
    and every category: Text {
      level = after.levels.of_category(category)
      if has_match(matches, category) {
        levels.is_mean(estimates_in(matches, category), level)
      } else {
        level == scaled(
          @levels.of_category(category),
          @matched_points_in(after, shares, matches, factor),
          matched * factor,
        )
      }
    }
}

// Whether each category is shown with its own weight and number of matches, and with how far its
// own share moved from `shares`, to within a thousandth of a point.
spec fn Chain.is_explained_by(
  self,
  shown: [Contribution],
  shares: [Size],
  matches: [Match],
) -> Bool {
  shown.size == @basket.size and shares.size == @basket.size and every at, one in shown {
    BasketItem { category: one.category, weight: one.weight } == @basket[at]
      and one.matched == estimates_in(matches, one.category).size
      and -1_000_000 < one.points.units * 1_000_000 - (@shares[at] - shares[at]) < 1_000_000
  }
}

// The shares of the categories that have a match, added up.
spec fn matched_points(basket: [BasketItem], shares: [Size], matches: [Match]) -> Int {
  require shares.size == basket.size

  range_list(0, basket.size)
    .sum(at => if has_match(matches, basket[at].category) { shares[at] } else { 0 })
}

// What `factor` times those shares comes to, once each has moved to its level in `after`.
spec fn Chain.matched_points_in(
  self,
  after: Chain,
  shares: [Size],
  matches: [Match],
  factor: Int,
) -> Int {
  require shares.size == after.basket.size

  range_list(0, after.basket.size).sum(at => {
    category = after.basket[at].category
    if has_match(matches, category) {
      scaled(shares[at] * factor, after.levels.of_category(category), @levels.of_category(category))
    } else {
      0
    }
  })
}

// What each of a category's matched prices says that its level is now.
pub spec fn estimates_for(week: [Observation], category: Str) -> [Estimate] {
  last = week.last() else return []
  earlier = estimates_for(week[..week.size - 1], category)
  baseline = last.baseline else return earlier
  if last.category != category { return earlier }
  earlier
    + [Estimate { level: baseline.level, ratio: quotes.price_ratio(baseline.quote, last.quote) }]
}

spec fn has_match(matches: [Match], category: Str) -> Bool {
  not estimates_in(matches, category).is_empty()
}

spec fn estimates_in(matches: [Match], category: Str) -> [Estimate] {
  matches.filter(one => one.category == category).map(one => one.estimate)
}

// `amount` times `now` over `before`, to the nearest whole number. A half goes to the even one.
spec fn scaled(amount: Int, now: Int, before: Int) -> Int {
  opaque
  if before <= 0 { return 0 }
  (below, left) = ((amount * now).floor_div(before), (amount * now).floor_mod(before))
  if 2 * left > before or (2 * left == before and below.floor_mod(2) == 1) {
    below + 1
  } else {
    below
  }
}

// A new store's prices have nothing to be compared with. So whatever they are, and wherever they
// come among the others, the week turns out the same.
pub proof fn new_prices_change_nothing(
  chain: Chain,
  basket: [BasketItem],
  minimums: Minimums,
  without: [Observation],
  with_new: [Observation],
) {
  require not basket.is_empty()
  require with_new.filter(one => one.baseline is not none) == without
  claim if chain.link(basket, minimums, with_new) returns one {
    if chain.link(basket, minimums, without) returns other { identical(one, other) }
  }

  claim (chain.link(basket, minimums, with_new) returns _)
    == (chain.link(basket, minimums, without) returns _)

  same_matches(with_new)
}

// Whether two weeks have the same shelves, and the same proportional change on each.
pub spec fn change_alike(week: [Observation], other: [Observation]) -> Bool {
  week.size == other.size and every at, one in week {
    one.category == other[at].category and match (one.baseline, other[at].baseline) {
      (none, none) => true
      (some(first), some(second)) => first.level == second.level
        and quotes.price_ratio(first.quote, one.quote)
          == quotes.price_ratio(second.quote, other[at].quote)
      else => false
    }
  }
}

// A week turns out the same however high its prices are, if they've changed alike.
pub proof fn only_changes_matter(
  chain: Chain,
  basket: [BasketItem],
  minimums: Minimums,
  week: [Observation],
  other: [Observation],
) {
  require not basket.is_empty(), change_alike(week, other)
  claim if chain.link(basket, minimums, week) returns one {
    if chain.link(basket, minimums, other) returns another { identical(one, another) }
  }

  claim (chain.link(basket, minimums, week) returns _)
    == (chain.link(basket, minimums, other) returns _)

  alike_matches(week, other)
}

// The index only rises if some price has, beyond what its category did since its baseline. So a
// store whose prices are as they were at the last figure can't raise it, however high they are.
pub proof fn no_rise_without_a_dearer_price(
  chain: Chain,
  basket: [BasketItem],
  minimums: Minimums,
  week: [Observation],
) {
  require not basket.is_empty()
  require every one in week { not one.is_above(chain.levels.of_category(one.category)) }
  claim if chain.link(basket, minimums, week) returns link { link.chain.index <= chain.index }

  if chain.link(basket, minimums, week) returns link and link.figure is not none {
    prove every category: Text {
      are_under(estimates_for(week, category), chain.levels.of_category(category))
    } by {
      estimates_stay_under(week, category, chain.levels.of_category(category))
    }

    index_stays_under(chain, link.chain, chain.shares_in(basket), matches_in(week))
  }
}

// Whether this price says that its category is above `level`.
pub spec fn Observation.is_above(self, level: Level) -> Bool {
  @baseline is some(Baseline { quote, level: earlier })
    and earlier * (@quote.price.units * quote.size.units)
      > level * (quote.price.units * @quote.size.units)
}

// Making packages smaller, or prices higher, never makes the week's index lower.
pub proof fn smaller_packages_never_lower_it(
  chain: Chain,
  basket: [BasketItem],
  minimums: Minimums,
  week: [Observation],
  worse: [Observation],
) {
  require not basket.is_empty(), are_no_cheaper(worse, week)
  claim if chain.link(basket, minimums, week) returns one and one.figure is some(low) {
    if chain.link(basket, minimums, worse) returns other and other.figure is some(high) {
      one.chain.index <= other.chain.index and low.index <= high.index
    }
  }

  if chain.link(basket, minimums, week) returns one and one.figure is not none {
    if chain.link(basket, minimums, worse) returns other and other.figure is not none {
      prove every category: Text {
        levels.are_at_most(estimates_for(week, category), estimates_for(worse, category))
      } by {
        estimates_grow(week, worse, category)
      }

      index_grows(
        chain,
        one.chain,
        other.chain,
        chain.shares_in(basket),
        matches_in(week),
        matches_in(worse),
      )
    }
  }
}

// Whether they're the same shelves as `week`'s, with no package larger and no price lower.
pub spec fn are_no_cheaper(worse: [Observation], week: [Observation]) -> Bool {
  worse.size == week.size and every at, one in worse {
    one.category == week[at].category
      and one.baseline == week[at].baseline
      and one.quote.size <= week[at].quote.size
      and one.quote.price >= week[at].quote.price
  }
}
