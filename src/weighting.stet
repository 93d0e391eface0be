// Which weights a week is published under. A guess at an unchecked price is only taken back exactly
// under the weights that it was made with, so new ones wait while checking recovers.
part specs/weighting, proofs/weighting

import time { Date }
import ./chain { BasketItem, Chain, Link, Minimums, OutOfRange }
import ./sightings { Sighting }
import ./state { ShelfKey, State }

// Links a week to the city's `last` figure under `basket`, unless those weights are new and have to
// wait. They wait if checking is recovering, and the last figure's weights give the week a figure.
pub fn link(
  state: State,
  city: Str,
  last: Chain,
  basket: [BasketItem],
  minimums: Minimums,
  week: [Sighting],
) -> Link {
  require not basket.is_empty()

  // If new weights wait, it's just the figure that the last one's weights would have given.
  claim if succeeds {
    observed = sightings.observations(week)
    if not last.basket.is_empty()
        and last.basket != basket
        and is_recovering(state, city, last, basket, week)
        and last.link(last.basket, minimums, observed) returns unchanged
        and unchanged.figure is not none {
      identical(result, unchanged)
    } else {
      last.link(basket, minimums, observed) returns link and identical(result, link)
    }
  }

  observations = sightings.observations(week)
  are_new = not last.basket.is_empty() and last.basket != basket  // A first figure replaces none.
  if are_new and is_recovering(state, city, last, basket, week) {
    under_old: Link? = last.link(last.basket, minimums, observations) catch OutOfRange(_) { none }
    if under_old is some(waited) and waited.figure is not none { return waited }
  }

  last.link(basket, minimums, observations)
}

// Returns whether more of the products in either basket are back since the city's `last` figure
// than are lost.
pub fn is_recovering(
  state: State,
  city: Str,
  last: Chain,
  basket: [BasketItem],
  week: [Sighting],
) -> Bool {
  spec items = last.basket + basket
  claim state.last_figure_week(city) is some(since) and matched_in(state, city, since) returns _
  claim if state.last_figure_week(city) is some(since)
      and matched_in(state, city, since) returns matches {
    result
      == (not matches.is_empty()
        and count_back(items, week, since) > count_lost(items, week, matches))
  }

  figure_week = state.last_figure_week(city) else panic("only a figure gives a chain its basket")

  // Every figure has a match, so this one is from before they were recorded.
  earlier = matched_in(state, city, figure_week)
  if earlier.is_empty() { return false }

  categories = Set.of((last.basket + basket).map(item => item.category))
  matched = Set.of(week.filter_map(one => one.shelf().map(_ => sightings.shelf_key(one.entry))))
  prove every category: Text { categories.has(category) == has_category(items, category) }
  prove every shelf: ShelfKey { matched.has(shelf) == has_match(week, shelf) }
  back = week.count(one => categories.has(one.category) and is_back_since(one, figure_week))
  lost = earlier.count((key, category) => categories.has(category) and not matched.has(key))
  prove back == count_back(items, week, figure_week)
  prove lost == count_lost(items, week, earlier)
  back > lost
}

// Returns whether its match is with a price from before that week.
fn is_back_since(one: Sighting, week: Date) -> Bool {
  shelf = one.shelf() else return false
  baseline_week = shelf.baseline_week else return true
  baseline_week < week
}

// Returns the shelves that had a match in the city's last figure, with their categories. It goes by
// that week's prices, since there's no limit on a city's shelves.
fn matched_in(state: State, city: Str, figure_week: Date) -> Map<ShelfKey, Text> {
  claim every shelf: ShelfKey {
    result.get(shelf)
      == if shelf.0 == city { matched_category(state, shelf, figure_week) } else { none }
  }

  var found = Map<ShelfKey, Text>()
  prices = state.entries.all_with_key(it => it.counted, (city, figure_week)).values()
  prove every entry in prices {
    entry.city == city and has_price(state, sightings.shelf_key(entry), figure_week)
  }

  prove every shelf: ShelfKey {
    if shelf.0 == city and has_price(state, shelf, figure_week) {
      any entry in prices { sightings.shelf_key(entry) == shelf }
    }
  }

  for at, entry in prices {
    invariant every shelf: ShelfKey {
      found.get(shelf)
        == if any done in prices[..at] { sightings.shelf_key(done) == shelf } {
          matched_category(state, shelf, figure_week)
        } else {
          none
        }
    }

    key = sightings.shelf_key(entry)
    if state.shelves.get(key)?.last_match == some(figure_week) {
      found[key] = state.product(entry.product).category
    }
  }

  found
}
