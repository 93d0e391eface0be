// Adding an expensive store never raises the index by itself. Nothing calls these theorems, which
// are here to be proved.
import ./chain { BasketItem, Chain, Minimums }
import ./quotes { Ratio }
import ./shelves
import ./shrinks
import ./sightings { observations, Sighting }
import ./state { Shelf, State }
import ./weighting

// Add any first prices to a week, such as a new store's. Then it's published under the same
// weights, has the same figure and leaves the same chain.
pub proof fn first_prices_never_matter(
  state: State,
  fuller_state: State,
  city: Str,
  last: Chain,
  basket: [BasketItem],
  minimums: Minimums,
  without: [Sighting],
  with_new: [Sighting],
) {
  require not basket.is_empty(), weighting.have_same_past(state, fuller_state)
  require with_new.filter(one => one.shelf() is not none) == without
  claim if weighting.link(state, city, last, basket, minimums, without) returns link {
    if weighting.link(fuller_state, city, last, basket, minimums, with_new) returns fuller_link {
      identical(fuller_link, link)
    }
  }

  weighting.first_prices_are_not_counted(state, fuller_state, city, last, basket, without, with_new)
  same_observations(with_new, without)
  (fewer, more) = (observations(without), observations(with_new))
  chain.new_prices_change_nothing(last, basket, minimums, fewer, more)
  if not last.basket.is_empty() {
    chain.new_prices_change_nothing(last, last.basket, minimums, fewer, more)
  }
}

proof fn same_observations(with_new: [Sighting], without: [Sighting]) {
  require with_new.filter(one => one.shelf() is not none) == without
  claim observations(with_new).filter(one => one.baseline is not none) == observations(without)
}

// Suppose that some stores had always charged more, each shelf by its own factor. Then the week has
// the same weights, the same figure, the same prices to review and the same shrinks. And it leaves
// the same chain, and shelves that differ by just those factors, so this holds for every later week
// too.
pub proof fn being_expensive_never_matters(
  state: State,
  dear_state: State,
  city: Str,
  last: Chain,
  basket: [BasketItem],
  minimums: Minimums,
  plain: [Sighting],
  dear: [Sighting],
  markups: [Ratio],
) {
  require not basket.is_empty(), weighting.have_same_past(state, dear_state)
  require dear.size == plain.size, markups.size == plain.size
  require every at, one in dear { is_marked_up(one, plain[at], markups[at]) }
  claim every at, one in dear {
    one.suspicion() == plain[at].suspicion()
      and (shrinks.found_in(one) is none) == (shrinks.found_in(plain[at]) is none)
  }

  claim if weighting.link(state, city, last, basket, minimums, plain) returns link {
    if weighting.link(dear_state, city, last, basket, minimums, dear) returns dear_link {
      identical(dear_link, link) and every at, one in dear {
        is_shelf_marked_up(
          shelves.after(one, dear_link),
          shelves.after(plain[at], link),
          markups[at],
        )
      }
    }
  }

  prove every at in 0..dear.size { compare_alike(dear[at], plain[at]) } by {
    markup_cancels(plain[at], dear[at], markups[at])
  }

  weighting.prices_are_not_compared(state, dear_state, city, last, basket, plain, dear)
  chain.only_changes_matter(last, basket, minimums, observations(plain), observations(dear))
  if not last.basket.is_empty() {
    chain.only_changes_matter(last, last.basket, minimums, observations(plain), observations(dear))
  }
}

pub spec fn is_marked_up(dear: Sighting, plain: Sighting, markup: Ratio) -> Bool {
  sightings.shelf_key(dear.entry) == sightings.shelf_key(plain.entry)
    and dear.category == plain.category
    and dear.entry.date == plain.entry.date
    and dear.entry.review == plain.entry.review
    and dear.saved?.last_match == plain.saved?.last_match
    and quotes.is_marked_up(dear.entry.quote, plain.entry.quote, markup)
    and match (dear.shelf(), plain.shelf()) {
      (none, none) => true
      (some(own), some(usual)) => is_shelf_marked_up(own, usual, markup)
      else => false
    }
}

pub spec fn is_shelf_marked_up(dear: Shelf, plain: Shelf, markup: Ratio) -> Bool {
  dear.baseline.level == plain.baseline.level
    and (dear.baseline_week, dear.last_match) == (plain.baseline_week, plain.last_match)
    and quotes.is_marked_up(dear.baseline.quote, plain.baseline.quote, markup)
    and quotes.is_marked_up(dear.latest, plain.latest, markup)
    and match (dear.watch, plain.watch) {
      (none, none) => true
      (some(own), some(usual)) =>
        own.since == usual.since and quotes.is_marked_up(own.larger, usual.larger, markup)
      else => false
    }
}

spec fn compare_alike(dear: Sighting, plain: Sighting) -> Bool {
  dear.suspicion() == plain.suspicion()
    and (shrinks.found_in(dear) is none) == (shrinks.found_in(plain) is none)
    and if dear.shelf() is some(own) and plain.shelf() is some(its) {
      quotes.price_ratio(own.baseline.quote, dear.entry.quote)
        == quotes.price_ratio(its.baseline.quote, plain.entry.quote)
    }
}

proof fn markup_cancels(plain: Sighting, dear: Sighting, markup: Ratio) {
  require is_marked_up(dear, plain, markup)
  claim compare_alike(dear, plain)

  if plain.shelf() is some(usual) and dear.shelf() is some(shelf) {
    quotes.markup_cancels(usual.latest, plain.entry.quote, shelf.latest, dear.entry.quote, markup)
    quotes.markup_cancels(
      usual.baseline.quote, plain.entry.quote, shelf.baseline.quote, dear.entry.quote, markup,
    )

    if usual.watch is some(plain_watch) and shelf.watch is some(watch) {
      quotes.markup_cancels(
        plain_watch.larger, plain.entry.quote, watch.larger, dear.entry.quote, markup,
      )
    }
  }
}
