// Closing a city's weeks, one after another.
import error
import ./calendar { Week }
import ./chain { BasketItem, Chain, Link, OutOfRange }
import ./quotes
import ./shelves { Sighting }
import ./state { ClosedWeek, State }

// What closing a week would save.
pub data Draft { closed: ClosedWeek, link: Link, sightings: List<Sighting> }

pub fn draft(state: State, city: Str, week: Week) -> Draft {
  claim if succeeds {
    every one in result.sightings {
      if one.shelf is some(shelf) and quotes.suspicion(shelf.latest, one.entry.quote) is not none {
        one.entry.review is not none
      }
    }
  }

  // Later figures start from the chain and the shelves' baselines. A week with no figure leaves
  // those as they were, and takes a newcomer to have had its price at the city's last figure.
  claim if succeeds and result.closed.figure is none {
    last = state.chains.get(city) else Chain.new()
    identical(result.link.chain, last) and every one in result.sightings {
      baseline = one.shelf_after(result.link).baseline
      match one.shelf {
        some(known) => baseline == known.baseline
        none => baseline.quote == one.entry.quote
          and baseline.level
            == (last.levels.by_category.get(one.category) else last.levels.unmatched)
      }
    }
  }

  min_matches = error.found(state.cities.get(city)).min_matches
  check_is_next(state, city, week)
  basket = state.weights.all().map(row => BasketItem { category: row.key(), weight: row.value() })
  if basket.is_empty() {
    fail error.conflict("the basket has no weights yet", code: "no_basket")
  }

  sightings = shelves.sightings(state, city, week)
  if sightings.any(sighting => sighting.suspicion() is not none) {
    fail error.conflict("that week has suspicious prices to review", code: "needs_review")
  }

  observations = sightings.map(sighting => sighting.observation())
  chain = state.chains.get(city) else Chain.new()
  link = chain.link(basket, min_matches, observations) catch OutOfRange(_) {
    fail error.conflict("these prices move the index further than it can go", code: "out_of_range")
  }

  closed = ClosedWeek { matched: link.matched, min_matches, figure: link.figure }
  Draft { closed, link, sightings }
}

// Closing a week closes all of those before it, so only weeks with no prices may be passed over.
fn check_is_next(state: State, city: Str, week: Week) {
  state.check_is_open(city, week)
  var earlier = state.entries.all_by(it => it.counted).under(city).before((city, week))
  if state.last_closed_week(city) is some(last) { earlier = earlier.after((city, last)) }
  if earlier.limit(1).values() is [entry] {
    // This is logged too, which is harmless for a date.
    reason = error.any_text("publish the week of {entry.date.monday()} first")
    fail error.conflict(reason, code: "earlier_week_open")
  }
}

// Saves the week's draft, and returns what readers are shown.
pub fn close(edit state: State, city: Str, week: Week) -> ClosedWeek {
  Draft { closed, link, sightings } = draft(state, city, week)
  state.closed_weeks.insert((city, week), closed)
  state.chains.put(city, link.chain)
  for sighting in sightings {
    entry = sighting.entry
    state.shelves.put(shelves.shelf_key(entry), sighting.shelf_after(link))
    if sighting.shrink() is some(shrink) {
      state.shrinks.insert((city, week, entry.store, entry.product), shrink)
    }
  }

  closed
}
