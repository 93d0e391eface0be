// What the claims in weighting.stet mean, and two theorems about the choice of weights.
part of weighting

spec fn has_category(items: [BasketItem], category: Str) -> Bool {
  any item in items { item.category == category }
}

spec fn has_match(week: [Sighting], shelf: ShelfKey) -> Bool {
  any one in week {
    one.shelf() is not none and sightings.shelf_key(one.entry) == shelf
  }
}

// How many products in these categories have a match with a price from before the week of `since`.
spec fn count_back(items: [BasketItem], week: [Sighting], since: Date) -> Int {
  week.count(one => has_category(items, one.category) and is_back_since(one, since))
}

// How many had one of the last figure's `matches`, and have none in this week.
spec fn count_lost(items: [BasketItem], week: [Sighting], matches: Map<ShelfKey, Text>) -> Int {
  matches.entry_list().count(one => has_category(items, one.value) and not has_match(week, one.key))
}

spec fn has_price(state: State, shelf: ShelfKey, week: Date) -> Bool {
  any id: Text {
    state.entries.row(id) is some(entry)
      and sightings.shelf_key(entry) == shelf
      and entry.date.monday() == week
      and entry.review?.verdict != some(:reject)
  }
}

// A shelf's category, if its last match was in that week.
spec fn matched_category(state: State, shelf: ShelfKey, week: Date) -> Text? {
  if has_price(state, shelf, week) and state.shelves.row(shelf)?.last_match == some(week) {
    state.products.row(shelf.2)?.category
  } else {
    none
  }
}

// Whether two states have the same published weeks, and the same shelves had matches in them. Their
// prices may differ, and either may have more shelves, if those have never had a match.
pub spec fn have_same_past(state: State, other: State) -> Bool {
  identical(state.closed_weeks, other.closed_weeks) and every shelf: ShelfKey, week: Date {
    matched_category(state, shelf, week) == matched_category(other, shelf, week)
  }
}

// Whether two weeks have the same shelves, each compared with a price from the same week, or with
// none. Their prices may differ.
pub spec fn have_same_shelves(week: [Sighting], other: [Sighting]) -> Bool {
  week.size == other.size and every at, one in week {
    one.category == other[at].category
      and sightings.shelf_key(one.entry) == sightings.shelf_key(other[at].entry)
      and (one.shelf() is none) == (other[at].shelf() is none)
      and one.shelf()?.baseline_week == other[at].shelf()?.baseline_week
  }
}

// First prices, such as a new store's, make no difference to whether checking is recovering.
pub proof fn first_prices_are_not_counted(
  state: State,
  other: State,
  city: Str,
  last: Chain,
  basket: [BasketItem],
  without: [Sighting],
  with_new: [Sighting],
) {
  require have_same_past(state, other)
  require with_new.filter(one => one.shelf() is not none) == without
  claim if is_recovering(state, city, last, basket, without) returns one {
    if is_recovering(other, city, last, basket, with_new) returns another { one == another }
  }

  if state.last_figure_week(city) is some(since) {
    items = last.basket + basket
    same_lost(state, other, city, since, items, without, with_new)
  }
}

// Nor does how high any price is.
pub proof fn prices_are_not_compared(
  state: State,
  other: State,
  city: Str,
  last: Chain,
  basket: [BasketItem],
  week: [Sighting],
  dearer: [Sighting],
) {
  require have_same_past(state, other), have_same_shelves(week, dearer)
  claim if is_recovering(state, city, last, basket, week) returns one {
    if is_recovering(other, city, last, basket, dearer) returns another { one == another }
  }

  if state.last_figure_week(city) is some(since) {
    items = last.basket + basket
    same_lost(state, other, city, since, items, week, dearer)
  }
}
