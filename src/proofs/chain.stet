// The lemmas behind the claims in chain.stet and specs/chain.stet.
part of chain

proof fn same_matches(week: [Observation]) {
  claim week.filter(one => one.baseline is not none).filter_map(one => one.as_match())
    == week.filter_map(one => one.as_match())

  if not week.is_empty() { same_matches(week[..week.size - 1]) }
}

proof fn same_estimates(week: [Observation], category: Str) {
  claim estimates_in(week.filter_map(one => one.as_match()), category)
    == estimates_for(week, category)

  if not week.is_empty() { same_estimates(week[..week.size - 1], category) }
}

proof fn scaled_grows(amount: Int, low: Int, high: Int, before: Int) {
  require amount >= 0, low <= high
  claim scaled(amount, low, before) <= scaled(amount, high, before)
}

proof fn scaled_stays_under(amount: Int, now: Int, before: Int) {
  require amount >= 0, now <= before
  claim scaled(amount, now, before) <= amount
}

proof fn total_grows(low: [Size], high: [Size]) {
  require low.size == high.size, every at in 0..low.size { low[at] <= high[at] }
  claim low.sum() <= high.sum()

  if not low.is_empty() { total_grows(low[..low.size - 1], high[..low.size - 1]) }
}

spec fn are_under(estimates: [Estimate], level: Level) -> Bool {
  every one in estimates {
    one.level * one.ratio.numerator <= level * one.ratio.denominator
  }
}

proof fn estimates_stay_under(week: [Observation], category: Str, level: Level) {
  require every one in week { one.category != category or not one.is_above(level) }
  claim are_under(estimates_for(week, category), level)

  if week.last() is some(last) {
    estimates_stay_under(week[..week.size - 1], category, level)
    if last.category == category and last.baseline is some(baseline) {
      ratio = quotes.price_ratio(baseline.quote, last.quote)
      order_is_kept(
        baseline.level,
        level,
        ratio.numerator,
        ratio.denominator,
        last.quote.price.units * baseline.quote.size.units,
        baseline.quote.price.units * last.quote.size.units,
      )
    }
  }
}

// If a / b equals c / d, then what's true of one fraction is true of the other.
proof fn order_is_kept(x: Int, y: Int, a: Int, b: Int, c: Int, d: Int) {
  require b >= 1, d >= 1, a * d == b * c, x * c <= y * d
  claim x * a <= y * b
}

proof fn points_multiply(
  basket: [BasketItem],
  shares: [Size],
  matches: [Match],
  factor: Int,
  count: Int,
) {
  require 0 <= count <= basket.size, shares.size == basket.size
  claim range_list(0, count)
      .sum(at => if has_match(matches, basket[at].category) { shares[at] * factor } else { 0 })
    == range_list(0, count)
        .sum(at => if has_match(matches, basket[at].category) { shares[at] } else { 0 })
      * factor

  if count > 0 { points_multiply(basket, shares, matches, factor, count - 1) }
}

proof fn index_stays_under(before: Chain, after: Chain, shares: [Size], matches: [Match]) {
  require before.moves_to(after, shares, matches), not after.basket.is_empty()
  require every category: Text {
    are_under(estimates_in(matches, category), before.levels.of_category(category))
  }

  claim after.index <= shares.sum()

  basket = after.basket
  prove every at in 0..basket.size {
    if has_match(matches, basket[at].category) { after.shares[at] <= shares[at] }
  } by {
    category = basket[at].category
    (was, now) = (before.levels.of_category(category), after.levels.of_category(category))
    levels.mean_stays_under(estimates_in(matches, category), now, was)
  }

  factor = before.index / max(matched_points(basket, shares, matches), 1)
  cost_before = matched_points(basket, shares, matches) * factor
  cost_now = before.matched_points_in(after, shares, matches, factor)
  prove every at in 0..basket.size {
    category = basket[at].category
    (was, now) = (before.levels.of_category(category), after.levels.of_category(category))
    if has_match(matches, category) { scaled(shares[at] * factor, now, was) <= shares[at] * factor }
  } by {
    category = basket[at].category
    (was, now) = (before.levels.of_category(category), after.levels.of_category(category))
    if has_match(matches, category) {
      levels.mean_stays_under(estimates_in(matches, category), now, was)
      scaled_stays_under(shares[at] * factor, now, was)
    }
  }

  prove cost_now <= cost_before by {
    points_multiply(basket, shares, matches, factor, basket.size)
  }

  prove every at in 0..basket.size {
    if not has_match(matches, basket[at].category) { after.shares[at] <= shares[at] }
  } by {
    category = basket[at].category
    (was, now) = (before.levels.of_category(category), after.levels.of_category(category))
    scaled_stays_under(was, cost_now, cost_before)
  }
}

proof fn estimates_grow(week: [Observation], worse: [Observation], category: Str) {
  require are_no_cheaper(worse, week)
  claim levels.are_at_most(estimates_for(week, category), estimates_for(worse, category))

  if not week.is_empty() {
    at = week.size - 1
    estimates_grow(week[..at], worse[..at], category)
    if week[at].baseline is some(baseline) {
      ratio_grows(baseline, week[at].quote, worse[at].quote)
    }
  }
}

proof fn ratio_grows(baseline: Baseline, now: Quote, worse: Quote) {
  require worse.size <= now.size, worse.price >= now.price

  spec low = quotes.price_ratio(baseline.quote, now)
  spec high = quotes.price_ratio(baseline.quote, worse)
  claim baseline.level * low.numerator * high.denominator
    <= baseline.level * high.numerator * low.denominator

  (price, size) = (baseline.quote.price.units, baseline.quote.size.units)
  (a, b, c, d) = (
    now.price.units * size,
    price * now.size.units,
    worse.price.units * size,
    price * worse.size.units,
  )

  // The lower ratio equals a / b, which is at most c / d, which equals the higher one.
  prove a * d <= c * b
  order_is_kept(low.numerator, low.denominator, high.denominator, high.numerator, d, c)
}

proof fn index_grows(
  before: Chain,
  low: Chain,
  high: Chain,
  shares: [Size],
  matches: [Match],
  worse: [Match],
) {
  require before.moves_to(low, shares, matches), before.moves_to(high, shares, worse)
  require low.basket == high.basket, not low.basket.is_empty()
  require every category: Text {
    levels.are_at_most(estimates_in(matches, category), estimates_in(worse, category))
  }

  claim low.index <= high.index

  basket = low.basket
  prove every category: Text { has_match(matches, category) == has_match(worse, category) }
  prove every at in 0..basket.size {
    if has_match(matches, basket[at].category) { low.shares[at] <= high.shares[at] }
  } by {
    category = basket[at].category
    (lower, higher) = (low.levels.of_category(category), high.levels.of_category(category))
    levels.mean_grows(estimates_in(matches, category), estimates_in(worse, category), lower, higher)
    scaled_grows(shares[at], lower, higher, before.levels.of_category(category))
  }

  prove matched_points(basket, shares, matches) == matched_points(basket, shares, worse)
  factor = before.index / max(matched_points(basket, shares, matches), 1)
  cost = matched_points(basket, shares, matches) * factor
  low_cost = before.matched_points_in(low, shares, matches, factor)
  high_cost = before.matched_points_in(high, shares, worse, factor)
  prove every at in 0..basket.size {
    category = basket[at].category
    was = before.levels.of_category(category)
    if has_match(matches, category) {
      scaled(shares[at] * factor, low.levels.of_category(category), was)
        <= scaled(shares[at] * factor, high.levels.of_category(category), was)
    }
  } by {
    category = basket[at].category
    (lower, higher) = (low.levels.of_category(category), high.levels.of_category(category))
    if has_match(matches, category) {
      levels.mean_grows(
        estimates_in(matches, category),
        estimates_in(worse, category),
        lower,
        higher,
      )
      scaled_grows(shares[at] * factor, lower, higher, before.levels.of_category(category))
    }
  }

  // So the move that's guessed for the other categories is no lower either.
  prove low_cost <= high_cost
  prove every at in 0..basket.size {
    if not has_match(matches, basket[at].category) { low.shares[at] <= high.shares[at] }
  } by {
    category = basket[at].category
    was = before.levels.of_category(category)
    scaled_grows(was, low_cost, high_cost, cost)
    scaled_grows(
      shares[at],
      low.levels.of_category(category),
      high.levels.of_category(category),
      was,
    )
  }

  total_grows(low.shares, high.shares)
}

proof fn alike_matches(week: [Observation], other: [Observation]) {
  require change_alike(week, other)
  claim week.filter_map(one => one.as_match()) == other.filter_map(one => one.as_match())

  if not week.is_empty() { alike_matches(week[..week.size - 1], other[..week.size - 1]) }
}

// What the first `count` items add to `points_before` and `cost_now` in `Chain.with_guesses`.
spec fn matched_before(
  basket: [BasketItem],
  shares: [Size],
  matched: Map<Text, Level>,
  count: Int,
) -> Int {
  require count <= basket.size, count <= shares.size

  range_list(0, count).sum(at => if matched.has(basket[at].category) { shares[at] } else { 0 })
}

spec fn matched_now(
  basket: [BasketItem],
  shares: [Size],
  matched: Map<Text, Level>,
  before: Levels,
  factor: Int,
  count: Int,
) -> Int {
  require count <= basket.size, count <= shares.size

  range_list(0, count).sum(at => {
    category = basket[at].category
    if matched.get(category) is some(level) {
      scaled(shares[at] * factor, level, before.of_category(category))
    } else {
      0
    }
  })
}

spec fn weight_with(basket: [BasketItem], matches: [Match]) -> Int {
  opaque
  basket.sum(item => if has_match(matches, item.category) { item.weight } else { 0 })
}

proof fn same_weight(basket: [BasketItem], week: [Observation], matches: [Match]) {
  require every category: Text {
    estimates_in(matches, category) == estimates_for(week, category)
  }

  claim weight_with(basket, matches) == matched_weight(basket, week)

  prove every item in basket {
    has_match(matches, item.category)
      == any one in week { one.category == item.category and one.baseline is not none }
  } by {
    estimates_need_a_baseline(week, item.category)
  }
}

proof fn estimates_need_a_baseline(week: [Observation], category: Str) {
  claim estimates_for(week, category).is_empty()
    == every one in week { one.category != category or one.baseline is none }

  if not week.is_empty() { estimates_need_a_baseline(week[..week.size - 1], category) }
}
