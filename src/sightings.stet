// Choosing the prices that count for a week: one for each shelf, which is a product in a store.
import ./calendar { Week }
import ./chain { Observation }
import ./quotes { Suspicion }
import ./state { Entry, Shelf, ShelfKey, State }

// The price that stands for a shelf in one week. `saved` is what closed weeks have shown of that
// shelf, and is none if the product is new in that store.
pub data Sighting { id: Text, entry: Entry, category: Text, saved: Shelf?, is_restarted: Bool }

// Returns the shelf that this price is compared with, unless it's new or an editor has restarted
// it.
pub fn Sighting.shelf(self) -> Shelf? {
  if @is_restarted { none } else { @saved }
}

pub fn shelf_key(entry: Entry) -> ShelfKey { (entry.city, entry.store, entry.product) }

// Returns one price for each shelf, so that visiting a store often doesn't give it more weight.
// That's the one with the latest date, and of those, the last to be posted.
pub fn in_week(state: State, city: Str, week: Week) -> List<Sighting> {
  claim stand_for(result, state, city, week)

  counted = state.entries.all_with_key(it => it.counted, (city, week)).to_list()
  prove every (id, entry) in counted {
    state.entries.row(id) == some(entry)
      and counts_for(entry, (city, entry.store, entry.product), week)
  }

  prove every id: Text {
    if state.entries.row(id) is some(entry)
        and counts_for(entry, (city, entry.store, entry.product), week) {
      counted.has((id, entry))
    }
  }

  restarted = restarted_among(counted)
  prove every shelf: ShelfKey {
    if shelf.0 == city { restarted.has(shelf) == is_restarted(state, shelf, week) }
  }

  found = latest_among(counted).map((key, (id, entry)) => {
    category = state.product(entry.product).category
    Sighting {
      id,
      entry,
      category,
      saved: state.shelves.get(key),
      is_restarted: restarted.has(key),
    }
  })

  prove are_on_different_shelves(found)
  prove every one in found { one.is_true_to(state, city, week) }
  prove every (_, entry) in counted {
    any one in found {
      shelf_key(one.entry) == shelf_key(entry) and entry.date <= one.entry.date
    }
  }

  found
}

fn latest_among(prices: [(Text, Entry)]) -> Map<ShelfKey, (Text, Entry)> {
  claim every key, price in result { prices.has(price) and shelf_key(price.1) == key }
  claim every (_, entry) in prices {
    result.get(shelf_key(entry)) is some((_, chosen)) and entry.date <= chosen.date
  }

  var latest = Map<ShelfKey, (Text, Entry)>()
  for (id, entry) in prices {
    key = shelf_key(entry)
    if latest.get(key) is some((_, other)) and other.date > entry.date { continue }
    latest[key] = (id, entry)
  }

  latest
}

fn restarted_among(prices: [(Text, Entry)]) -> Set<ShelfKey> {
  claim every shelf: ShelfKey {
    result.has(shelf) == any (_, entry) in prices {
      shelf_key(entry) == shelf and entry.review?.verdict == some(:restart)
    }
  }

  var restarted = Set<ShelfKey>()
  for (_, entry) in prices {
    if entry.review?.verdict == some(:restart) { restarted.add(shelf_key(entry)) }
  }

  restarted
}

// Returns why an editor has to look at this price, if none has yet.
pub fn Sighting.suspicion(self) -> Suspicion? {
  if @entry.review is not none { return none }
  quotes.suspicion(try @shelf()?.latest, @entry.quote)
}

pub fn Sighting.is_unlisted(self) -> Bool { @entry.review?.verdict == some(:unlisted) }

pub fn observations(week: [Sighting]) -> List<Observation> {
  claim result.size == week.size and every at, one in week {
    result[at].category == one.category
      and result[at].quote == one.entry.quote
      and result[at].baseline == one.shelf()?.baseline
  }

  week.map(one => {
    Observation { category: one.category, quote: one.entry.quote, baseline: one.shelf()?.baseline }
  })
}

// Whether a price is for this shelf and week, and hasn't been rejected.
pub spec fn counts_for(entry: Entry, shelf: ShelfKey, week: Week) -> Bool {
  (entry.city, entry.store, entry.product) == shelf
    and entry.date.monday() == week
    and entry.review?.verdict != some(:reject)
}

pub spec fn is_restarted(state: State, shelf: ShelfKey, week: Week) -> Bool {
  any id: Text {
    state.entries.row(id) is some(entry)
      and counts_for(entry, shelf, week)
      and entry.review?.verdict == some(:restart)
  }
}

// Whether `chosen` are the prices that stand for a city's week.
pub spec fn stand_for(chosen: [Sighting], state: State, city: Str, week: Week) -> Bool {
  are_on_different_shelves(chosen)
    and (every one in chosen { one.is_true_to(state, city, week) })
    and every id: Text {
      if state.entries.row(id) is some(entry)
          and counts_for(entry, (city, entry.store, entry.product), week) {
        any one in chosen {
          shelf_key(one.entry) == shelf_key(entry) and entry.date <= one.entry.date
        }
      }
    }
}

pub spec fn are_on_different_shelves(chosen: [Sighting]) -> Bool {
  every later in 0..chosen.size {
    every earlier in 0..later {
      shelf_key(chosen[earlier].entry) != shelf_key(chosen[later].entry)
    }
  }
}

// Whether it's a saved price of that week that isn't rejected, in its product's category, beside
// what's known of the same product in the same store.
pub spec fn Sighting.is_true_to(self, state: State, city: Str, week: Week) -> Bool {
  shelf: ShelfKey = (city, @entry.store, @entry.product)
  state.entries.row(@id) == some(@entry)
    and counts_for(@entry, shelf, week)
    and (state.products.row(@entry.product) is some(product) and product.category == @category)
    and @shelf() == if is_restarted(state, shelf, week) { none } else { state.shelves.row(shelf) }
    and @saved == state.shelves.row(shelf)
}
