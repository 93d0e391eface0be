// Closing a city's weeks, one after another.
part specs/closing

import error
import ./calendar { Week }
import ./chain { BasketItem, Chain, Link, Minimums, OutOfRange }
import ./quotes { Quote }
import ./shelves
import ./shrinks
import ./sightings { Sighting }
import ./state {
  City, ClosedWeek, Coverage, Entry, Shelf, ShelfKey, ShelfTable, Shrink, ShrinkKey, ShrinkTable,
  State, Watch,
}
import ./weighting

// What closing a week would save.
pub data Draft { closed: ClosedWeek, link: Link, sightings: List<Sighting> }

pub fn draft(state: State, city: Str, week: Week) -> Draft {
  claim if succeeds { sightings.stand_for(result.sightings, state, city, week) }

  // No suspicious price gets through without a verdict.
  claim if succeeds {
    every one in result.sightings {
      if one.shelf() is some(shelf)
          and quotes.suspicion(shelf.latest, one.entry.quote) is not none {
        one.entry.review is not none
      }
    }
  }

  // The figure comes from those prices alone, with the city's own chain and minimums.
  claim if succeeds {
    state.cities.row(city) is some(saved)
      and result.closed.min_matches == saved.min_matches
      and result.closed.coverage
        == some(Coverage { percent: result.link.coverage, minimum: saved.min_coverage })
      and result.closed.figure == result.link.figure
      and result.closed.matched == result.link.matched
  }

  // It's worked out under the saved weights, or the last figure's if those have to wait.
  claim if succeeds and state.cities.row(city) is some(saved) {
    (last, basket) = (chain_of(state, city), basket_in(state))
    minimums = Minimums { matches: saved.min_matches, coverage: saved.min_coverage }
    not basket.is_empty()
      and weighting.link(state, city, last, basket, minimums, result.sightings) returns link
      and identical(result.link, link)
  }

  // Later figures start from the chain and the shelves' baselines. A week with no figure leaves
  // those as they were, and takes a newcomer to have had its price at the city's last figure.
  claim if succeeds and result.closed.figure is none {
    last = chain_of(state, city)
    identical(result.link.chain, last) and every one in result.sightings {
      baseline = shelves.after(one, result.link).baseline
      match one.shelf() {
        some(known) => baseline == known.baseline
        none => baseline.quote == one.entry.quote
          and baseline.level
            == (last.levels.by_category.get(one.category) else last.levels.unmatched)
      }
    }
  }

  saved = error.found(state.cities.get(city))
  check_is_next(state, city, week)
  check_has_weights_and_prices(state, city, week)
  chosen = sightings.in_week(state, city, week)
  check_is_reviewed(chosen)
  calculate(state, city, saved, chosen) catch OutOfRange(_) {
    fail error.conflict("these prices move the index further than it can go", code: "out_of_range")
  }
}

fn calculate(state: State, city: Str, saved: City, take chosen: List<Sighting>) -> Draft {
  City { min_matches, min_coverage, .. } = saved
  last = state.chains.get(city) else Chain.new()
  minimums = Minimums { matches: min_matches, coverage: min_coverage }
  link = weighting.link(state, city, last, basket_in(state), minimums, chosen)
  coverage = Coverage { percent: link.coverage, minimum: min_coverage }
  closed = ClosedWeek { matched: link.matched, min_matches, figure: link.figure, coverage }
  Draft { closed, link, sightings: chosen }
}

fn basket_in(state: State) -> List<BasketItem> {
  claim result.size == state.weights.entries().size
  claim every item in result { state.weights.row(item.category) == some(item.weight) }
  claim every category: Text {
    state.weights.row(category) is none or any item in result { item.category == category }
  }

  state.weights.all().to_list().map(((category, weight)) => BasketItem { category, weight })
}

// Closing a week closes all of those before it, so only weeks with no prices may be passed over.
fn check_is_next(state: State, city: Str, week: Week) {
  state.check_is_open(city, week)
  var earlier = state.entries.all_by(it => it.counted).under(city).before((city, week))
  if state.last_closed_week(city) is some(last) { earlier = earlier.after((city, last)) }
  if earlier.limit(1).values() is [entry] {
    // This is logged too, which is harmless for a date.
    reason = error.any_text("publish the week of {entry.date.monday()} first")
    fail error.conflict(reason, code: "earlier_week_open")
  }
}

fn check_has_weights_and_prices(state: State, city: Str, week: Week) {
  if state.weights.size() == 0 {
    fail error.conflict("the basket has no weights yet", code: "no_basket")
  }

  if state.entries.count_by(it => it.counted, (city, week)) == 0 {
    fail error.conflict("that week has no prices, or only rejected ones", code: "no_prices")
  }
}

fn check_is_reviewed(chosen: [Sighting]) {
  if chosen.any(one => one.suspicion() is not none) {
    fail error.conflict("that week has suspicious prices to review", code: "needs_review")
  }
}

// Saves the week's draft, and returns what readers are shown.
pub fn close(edit state: State, city: Str, week: Week) -> ClosedWeek {
  claim if succeeds { state.closed_weeks.row((city, week)) == some(result) }

  // The claim after this one says nothing of a week whose draft is refused.
  claim if succeeds { draft(_, city, week) returned _ }
  claim if succeeds {
    if draft(old state, city, week) returns drafted {
      result == drafted.closed
        and identical(chain_of(state, city), drafted.link.chain)
        and shelves.are_saved(state.shelves, (old state).shelves, drafted.sightings, drafted.link)
        and shrinks.are_saved(state.shrinks, (old state).shrinks, drafted.sightings, week)
    }
  }

  // The basket, the catalog and the posted prices are left alone.
  claim identical(state, State {
    ..old state,
    closed_weeks: state.closed_weeks,
    chains: state.chains,
    shelves: state.shelves,
    shrinks: state.shrinks,
  })

  // What later weeks start from. specs/closing.stet says what each of these means.
  claim if succeeds {
    keeps_only_posted_prices(state.shelves, old state, city, week)
  }

  claim if succeeds and result.figure is none {
    identical(chain_of(state, city), chain_of(old state, city))
      and keeps_known_baselines(state.shelves, old state, week)
  }

  // Which packages are listed.
  claim if succeeds {
    lists_only_real_shrinks(state.shrinks, old state, city, week)
  }

  claim if succeeds and sightings.in_week(old state, city, week) returns chosen {
    lists_smaller_packages(state, chosen, city, week)
      and lists_watched_packages(state, chosen, city, week)
      and leaves_out_unlisted(state, old state, chosen, city, week)
  }

  Draft { closed, link, sightings: chosen } = draft(state, city, week)
  proof shrinks_follow_the_rule(chosen, link)
  prove every one in chosen { one.entry.city == city }

  state.closed_weeks.insert((city, week), closed)
  state.chains.put(city, link.chain)
  shelves.save(edit state.shelves, chosen, link)
  shrinks.save(edit state.shrinks, chosen, week)
  closed
}
