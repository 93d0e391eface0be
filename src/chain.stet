// How one week's prices move a city's index.
//
// Each category has a level, which is the geometric mean of what its matched prices say. It also
// has a share of the index's points, which starts from its weight and then moves with its level, as
// the cost of a fixed amount of it would. The index is the sum of the shares. Applying the weights
// afresh each week would make the index creep upward whenever prices bounced.
//
// A category is "matched" in a week if one of its prices has an earlier one to be compared with,
// and each such match gives an `Estimate` of its level. Any other category's level is "guessed".
part specs/chain, proofs/chain

import decimal
import server/store
import ./levels { Estimate, Level, starting_level }
import ./points { Points }
import ./quotes { Quote }

// A new basket's weights divide up the index in proportion, so they needn't add up to anything.
pub type Weight = Int where 1 <= it <= 1_000_000

pub data BasketItem { category: Text, weight: Weight }

// An earlier price of a product in a store, and its category's level at the city's latest figure as
// of that week. The level is what lets a product come back after any gap, without the change in
// between being counted twice.
pub data Baseline { quote: Quote, level: Level }

// This week's price of a product in a store. It has no baseline if it's new there.
pub data Observation { category: Text, quote: Quote, baseline: Baseline? }

// The categories that have never had a match in a figure are all at the level `unmatched`. That has
// to move with the basket too, or one of them could come back and count the others' rise again.
pub data Levels { by_category: Map<Text, Level> = Map(), unmatched: Level = starting_level }

pub fn Levels.of_category(self, category: Str) -> Level {
  @by_category.get(category) else @unmatched
}

// A city's index as of its last figure. `shares` has the points of each item in `basket`.
pub type Chain {
  pub readonly index: Level = starting_level,
  pub readonly levels: Levels = Levels {},
  pub readonly basket: List<BasketItem> = [],
  shares: List<Size> = [],
}
  claim @shares.size == @basket.size
  claim @basket.is_empty() or @shares.sum() == @index

pub Chain is store.Row

pub fn Chain.new() -> Chain {
  claim result.index == 100 * levels.point
  claim every category: Text { result.levels.of_category(category) == 100 * levels.point }

  Chain {}
}

// How many points a category added to the index. With no matched prices, that's a guess.
pub data Contribution { category: Text, weight: Weight, matched: Size, points: Points }

pub type Percent = Decimal(3)

// The changes are since the city's last figure, or from 100 for its first.
pub data Figure {
  index: Points,
  change: Points,
  percent_change: Percent,
  contributions: List<Contribution>,
}

pub type WholePercent = Int where 0 <= it <= 100

// What a week needs for a figure: this many matched prices, which cover this much of the basket.
pub data Minimums { matches: Int, coverage: WholePercent } where matches >= 1

// What a week does to a chain.
pub data Link { matched: Size, coverage: WholePercent, figure: Figure?, chain: Chain }

// The prices would take the index, or a category, to nothing or to over 10,000 times its start.
pub data OutOfRange {}

pub fn Chain.link(self, basket: [BasketItem], minimums: Minimums, week: [Observation]) -> Link {
  require not basket.is_empty()
  claim if succeeds {
    result.matched == week.count(one => one.baseline is not none and covers(basket, one.category))
  }

  // The coverage is the matched categories' percentage of the weights, rounded down.
  spec total = basket.sum(item => item.weight)
  spec covered = matched_weight(basket, week)
  claim if succeeds {
    result.coverage * total <= 100 * covered < (result.coverage + 1) * total
  }

  // A week gets a figure just when it has enough matched prices, and they cover enough of the
  // basket before any rounding. Otherwise it moves nothing.
  claim if succeeds {
    (result.figure is not none)
      == (result.matched >= minimums.matches and 100 * covered >= minimums.coverage * total)
  }

  claim if succeeds and result.figure is none { identical(result.chain, self) }

  // The published numbers agree with each other to the last digit.
  claim if succeeds and result.figure is some(figure) {
    figure.index.units == points.nearest_thousandth(result.chain.index)
      and figure.change.units == figure.index.units - points.nearest_thousandth(@index)
      and figure.contributions.sum(one => one.points.units) == figure.change.units
  }

  // The percentage is of the unrounded index, to the nearest thousandth.
  claim if succeeds and result.figure is some(figure) {
    excess = figure.percent_change.units * @index - (result.chain.index - @index) * 100_000
    2 * max(excess, -excess) <= @index
  }

  // The levels and the shares move as the top of this file says.
  claim if succeeds and result.figure is not none {
    result.chain.basket == basket and @moves_to(result.chain, @shares_in(basket), matches_in(week))
  }

  claim if succeeds and result.figure is some(figure) {
    result.chain.is_explained_by(figure.contributions, @shares_in(basket), matches_in(week))
  }

  proof same_weight(basket, week, matches_in(week))
  @link_matches(basket, minimums, matches_in(week))
}

fn Chain.link_matches(self, basket: [BasketItem], minimums: Minimums, matches: [Match]) -> Link {
  require not basket.is_empty()
  spec total = basket.sum(item => item.weight)
  spec covered = weight_with(basket, matches)
  claim if succeeds {
    result.coverage * total <= 100 * covered < (result.coverage + 1) * total
  }

  claim if succeeds and result.figure is not none {
    result.chain.basket == basket and @moves_to(result.chain, @shares_in(basket), matches)
  }

  claim if succeeds and result.figure is some(figure) {
    result.chain.is_explained_by(figure.contributions, @shares_in(basket), matches)
  }

  count = matches.count(one => covers(basket, one.category))

  // Prices that are out of range are refused, however few they are.
  matched = matched_levels(matches)
  coverage = coverage_of(basket, matched)
  if count < minimums.matches or coverage < minimums.coverage {
    return Link { matched: count, coverage, figure: none, chain: self }
  }

  shares = @shares_in(basket)
  levels = @with_guesses(basket, shares, matched)
  moved = List<Size>.filled_by(basket.size, at => {
    category = basket[at].category
    scale(shares[at], levels.of_category(category), @levels.of_category(category))
  })

  prove every at in 0..basket.size {
    category = basket[at].category
    moved[at] == scaled(shares[at], levels.of_category(category), @levels.of_category(category))
  }

  prove every category: Text { matched.has(category) == has_match(matches, category) }
  prove matched_before(basket, shares, matched, basket.size)
    == matched_points(basket, shares, matches)

  index = to_level(moved.sum())
  chain = Chain { index, levels, basket: copy basket, shares: moved }
  spec factor = @index / max(matched_points(basket, shares, matches), 1)
  prove matched_now(basket, shares, matched, @levels, factor, basket.size)
    == @matched_points_in(chain, shares, matches, factor)

  figure = Figure {
    index: points.rounded(index),
    change: points.rounded(index) - points.rounded(@index),
    percent_change: Percent.from_ratio((index - @index) * 100, @index, :half_up)
      else fail OutOfRange {},
    contributions: contributions(basket, matches, points.rounded_changes(shares, moved)),
  }

  Link { matched: count, coverage, figure, chain }
}

data Match { category: Text, estimate: Estimate }

fn Observation.as_match(self) -> Match? {
  baseline = try @baseline
  ratio = quotes.price_ratio(baseline.quote, @quote)
  Match { category: @category, estimate: Estimate { level: baseline.level, ratio } }
}

fn matches_in(week: [Observation]) -> List<Match> {
  claim every category: Text {
    estimates_in(result, category) == estimates_for(week, category)
  } by {
    same_estimates(week, category)
  }

  week.filter_map(one => one.as_match())
}

fn covers(basket: [BasketItem], category: Str) -> Bool {
  claim result == any item in basket { item.category == category }

  basket.any(item => item.category == category)
}

// Returns the level of each category that has a matched price.
fn matched_levels(matches: [Match]) -> Map<Text, Level> {
  claim every category: Text {
    if succeeds {
      found = estimates_in(matches, category)
      match result.get(category) {
        some(level) => not found.is_empty() and levels.is_mean(found, level)
        none => found.is_empty()
      }
    }
  }

  var estimates = Map<Text, List<Estimate>>(), matched = Map<Text, Level>()
  for at, one in matches {
    invariant every category: Text {
      found = estimates_in(matches[..at], category)
      match estimates.get(category) {
        some(listed) => listed == found and not found.is_empty()
        none => found.is_empty()
      }
    }

    estimates.get_or_insert(one.category, []).push(one.estimate)
  }

  for category, found in estimates {
    matched[category] = levels.geometric_mean(found) else fail OutOfRange {}
  }

  matched
}

// This goes by the weights as the editor set them, and not by the shares, which drift with prices.
fn coverage_of(basket: [BasketItem], matched: Map<Text, Level>) -> WholePercent {
  require not basket.is_empty()
  spec total = basket.sum(item => item.weight)
  spec exact = 100 * basket.sum(item => if matched.has(item.category) { item.weight } else { 0 })
  claim result * total <= exact < (result + 1) * total

  covered = basket.sum(item => if matched.has(item.category) { Int(item.weight) } else { 0 })
  WholePercent(100 * covered / basket.sum(item => Int(item.weight)))
}

// A new basket divides up the index as it stands, so new weights never move it by themselves.
fn Chain.shares_in(self, basket: [BasketItem]) -> List<Size> {
  require not basket.is_empty()
  claim result.size == basket.size and result.sum() == @index
  claim if @basket == basket { result == @shares }

  // Each share is the index times its part of the weights, to within a billionth of a point.
  spec total = basket.sum(item => item.weight)
  claim if @basket != basket {
    every at, item in basket { -total < result[at] * total - @index * item.weight < total }
  }

  if @basket == basket { return @shares }
  shares = decimal.split_by_weights(@index, basket.map(item => Int(item.weight)))
    else panic("every weight is positive")
  shares.map(share => Size(share))
}

// Returns every category's new level. One with no match is guessed to move as the matched part of
// the basket did, since holding it still would understate every change.
fn Chain.with_guesses(
  self,
  basket: [BasketItem],
  shares: [Size],
  matched: Map<Text, Level>,
) -> Levels {
  require shares.size == basket.size
  claim every category: Text {
    total = matched_before(basket, shares, matched, basket.size)
    times = @index / max(total, 1)
    if succeeds {
      result.of_category(category)
        == (matched.get(category) else scaled(
          @levels.of_category(category),
          matched_now(basket, shares, matched, @levels, times, basket.size),
          total * times,
        ))
    }
  }

  var points_before = 0
  for at, item in basket {
    invariant points_before == matched_before(basket, shares, matched, at)

    if matched.has(item.category) { points_before += shares[at] }
  }

  // A light category's share has so few digits that a small move would be rounded away, for the
  // whole basket. So the matched shares are multiplied up to about the size of the index.
  factor = @index / max(points_before, 1)
  cost_before = points_before * factor
  var cost_now = 0
  for at, item in basket {
    invariant cost_now == matched_now(basket, shares, matched, @levels, factor, at)

    level = matched.get(item.category) else continue
    cost_now += scale(shares[at] * factor, level, @levels.of_category(item.category))
  }

  var by_category = copy matched
  for category, level in @levels.by_category {
    invariant every other: Text {
      by_category.get(other)
        == if matched.has(other) {
          matched.get(other)
        } else if @levels.by_category.get(other) is some(was) and not _rest.has(other) {
          Level.of(scaled(was, cost_now, cost_before))
        } else {
          none
        }
    }

    invariant every other, _ in @levels.by_category { _rest.has(other) or by_category.has(other) }

    if matched.has(category) { continue }
    by_category[category] = to_level(scale(level, cost_now, cost_before))
  }

  Levels { by_category, unmatched: to_level(scale(@levels.unmatched, cost_now, cost_before)) }
}

fn contributions(basket: [BasketItem], matches: [Match], changes: [Points]) -> List<Contribution> {
  require changes.size == basket.size
  claim result.map(one => one.points) == changes
  claim result.sum(one => one.points.units) == changes.sum(change => change.units)
  claim every at, one in result {
    BasketItem { category: one.category, weight: one.weight } == basket[at]
      and one.matched == estimates_in(matches, one.category).size
  }

  List<Contribution>.filled_by(basket.size, at => {
    BasketItem { category, weight } = basket[at]
    matched = matches.count(one => one.category == category)
    Contribution { category, weight, matched, points: changes[at] }
  })
}

// Returns `amount` times `now` over `before`.
fn scale(amount: Size, now: Int, before: Int) -> Size {
  claim if succeeds and before >= 0 { before > 0 and result == scaled(amount, now, before) }

  rounded = amount.mul_div(now, before, :half_even) else fail OutOfRange {}
  if not 0 <= rounded <= levels.highest_level { fail OutOfRange {} }
  rounded
}

fn to_level(amount: Int) -> Level { Level.of(amount) else fail OutOfRange {} }
