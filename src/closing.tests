import time { Date }
import ./names { Slug }
import ./state { City, Product, Review, Shelf }

// The weeks run across the start of 1970, and one city's id begins the other's.
type WeekNumber = Int where 0 <= it < 6
type Town = leon | leon_sur

fn Town.id(self) -> Text {
  if self is :leon { "leon" } else { "leon-sur" }
}

fn monday_of(number: WeekNumber) -> Week {
  Week(Date.of(1969, 12, 15)?.plus_days(7 * number) else panic("that's a date"))
}

data Posted { town: Town, week: WeekNumber, is_sunday: Bool, is_rejected: Bool }

fn state_with(posts: [Posted]) -> State {
  var state = State {}
  state.weights.put("dairy", 1)
  state.products.put("milk", Product { name: "Leche", category: "dairy", measure: :ml })
  for town in Town.all {
    state.cities.put(town.id(), City { name: "León", min_matches: 1 })
  }

  rejection = Review { verdict: :reject, editor: "elena", at: Moment.epoch() }
  for at, post in posts {
    state.entries.put("{at}", Entry {
      city: post.town.id(),
      store: "centro",
      product: "milk",
      date: monday_of(post.week).plus_days(if post.is_sunday { 6 } else { 0 })
        else panic("that's a date"),
      quote: Quote { price: 25, size: 1000 },
      contributor: "ana",
      posted_at: Moment.epoch(),
      review: if post.is_rejected { rejection } else { none },
    })
  }

  state
}

test "an open week closes just when it has a price, and that passes over none of its city's" (
  posts: List<Posted>,
  attempts: List<(Town, WeekNumber)>,
) {
  var state = state_with(posts), first_open = Map<Town, Int>()
  for (town, week) in attempts {
    from = first_open.get(town) else 0
    would_lose_a_price =
      posts.any(post => post.town == town and from <= post.week < week and not post.is_rejected)
    has_a_price =
      posts.any(post => post.town == town and post.week == week and not post.is_rejected)
    if week < from or would_lose_a_price or not has_a_price {
      expect close(edit state, town.id(), monday_of(week)) fails error.Error { status: 409, .. }
    } else {
      _ = close(edit state, town.id(), monday_of(week))
      first_open[town] = week + 1
    }
  }
}

// Closes a week with a price of 25 in each of these stores, and returns the weight that it's given.
fn weight_after(edit state: State, number: WeekNumber, stores: [Slug]) -> Int? {
  for store in stores {
    state.entries.put("{number} {store}", Entry {
      city: "leon",
      store,
      product: "milk",
      date: monday_of(number),
      quote: Quote { price: 25, size: 1000 },
      contributor: "ana",
      posted_at: Moment.epoch(),
    })
  }

  (try close(edit state, "leon", monday_of(number)).figure).contributions[0].weight
}

test "an earlier version's shelves can be back, but weights don't wait on its figures" {
  has_figure_since = each(false, true)
  var state = state_with([])
  for week in 0..2 { _ = weight_after(edit state, week, ["centro", "norte"]) }
  for (key, shelf) in state.shelves.all().to_list() {
    state.shelves.put(key, Shelf { ..shelf, baseline_week: none, last_match: none })
  }

  if has_figure_since { _ = weight_after(edit state, 2, ["centro"]) }
  state.weights.put("dairy", 2)
  expect weight_after(edit state, 3, ["centro", "norte"])
    == some(if has_figure_since { 1 } else { 2 })
}
