// Which weights a week is published under. A guess at an unchecked price is only taken back exactly
// under the weights that it was made with, so new ones wait while checking recovers.
import time { Date }
import ./chain { BasketItem, Chain, Link, Minimums, Observation, OutOfRange }
import ./sightings { Sighting }
import ./state { ShelfKey, State }

// Returns whether `basket` differs from that of the city's `last` figure, and more of the products
// in either are back since then than are lost.
pub fn should_wait(
  state: State,
  city: Str,
  last: Chain,
  basket: [BasketItem],
  week: [Sighting],
) -> Bool {
  claim if result { not last.basket.is_empty() and last.basket != basket }

  if last.basket.is_empty() or last.basket == basket { return false }
  figure_week = state.last_figure_week(city) else panic("only a figure gives a chain its basket")

  // Every figure has a match, so this one is from before they were recorded.
  earlier = matched_in(state, city, figure_week)
  if earlier.is_empty() { return false }

  categories = Set.of((last.basket + basket).map(item => item.category))
  matched = Set.of(week.filter_map(one => one.shelf().map(_ => sightings.shelf_key(one.entry))))
  back = week.count(one => categories.has(one.category) and one.is_back_since(figure_week))
  lost = earlier.count((key, category) => categories.has(category) and not matched.has(key))
  back > lost
}

// Returns the shelves that had a match in the city's last figure, with their categories. It goes by
// that week's prices, since there's no limit on a city's shelves.
fn matched_in(state: State, city: Str, figure_week: Date) -> Map<ShelfKey, Text> {
  var found = Map<ShelfKey, Text>()
  for entry in state.entries.all_with_key(it => it.counted, (city, figure_week)).values() {
    key = sightings.shelf_key(entry)
    if state.shelves.get(key)?.last_match == some(figure_week) {
      found[key] = state.product(entry.product).category
    }
  }

  found
}

// Links a week under the last figure's weights if it should wait and they give it a figure, and
// otherwise under `basket`.
pub fn link(
  last: Chain,
  basket: [BasketItem],
  should_wait: Bool,
  minimums: Minimums,
  week: [Observation],
) -> Link {
  require not basket.is_empty(), not (should_wait and last.basket.is_empty())

  if should_wait and unchanged_figure(last, minimums, week) is some(waited) { return waited }
  last.link(basket, minimums, week)
}

fn unchanged_figure(last: Chain, minimums: Minimums, week: [Observation]) -> Link? {
  require not last.basket.is_empty()

  unchanged = last.link(last.basket, minimums, week) catch OutOfRange(_) { return none }
  if unchanged.figure is none { none } else { unchanged }
}
