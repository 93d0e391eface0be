// What the claims in closing.stet mean. `before` is the state before the week was closed.
part of closing

spec fn chain_of(state: State, city: Str) -> Chain { state.chains.row(city) else Chain.new() }

// Whether this price was posted for that shelf and week, and hasn't been rejected.
spec fn was_posted(state: State, shelf: ShelfKey, week: Week, quote: Quote) -> Bool {
  any id: Text {
    state.entries.row(id) is some(entry)
      and sightings.counts_for(entry, shelf, week)
      and entry.quote == quote
  }
}

// A rejected price isn't kept for a later week to compare with, and nor is another shelf's.
spec fn keeps_only_posted_prices(now: ShelfTable, before: State, city: Str, week: Week) -> Bool {
  every key: ShelfKey {
    if now.row(key) is some(shelf) and before.shelves.row(key) != some(shelf) {
      key.0 == city
        and was_posted(before, key, week, shelf.latest)
        and (shelf.baseline.quote == shelf.latest
          or some(shelf.baseline) == before.shelves.row(key)?.baseline)
        and if shelf.watch is some(watch) {
          before.shelves.row(key) is some(known)
            and (known.watch == some(watch) or watch == Watch { larger: known.latest, since: week })
        }
    }
  }
}

// Each shelf has the same baseline and last match as before, unless it's new or restarted.
spec fn keeps_known_baselines(now: ShelfTable, before: State, week: Week) -> Bool {
  every key: ShelfKey {
    if before.shelves.row(key) is some(known) and not sightings.is_restarted(before, key, week) {
      now.row(key) is some(kept)
        and kept == Shelf { ..known, latest: kept.latest, watch: kept.watch }
    }
  }
}

// No brand is named but for its own shrink in that store, by a price that wasn't rejected.
spec fn lists_only_real_shrinks(now: ShrinkTable, before: State, city: Str, week: Week) -> Bool {
  every key: ShrinkKey {
    shelf: ShelfKey = (city, key.2, key.3)
    if now.row(key) is some(shrink) and before.shrinks.row(key) != some(shrink) {
      key.0 == city
        and key.1 == week
        and quotes.is_quiet_shrink(shrink.before, shrink.after)
        and (before.shelves.row(shelf)?.latest == some(shrink.before)
          or before.shelves.row(shelf)?.watch?.larger == some(shrink.before))
        and not sightings.is_restarted(before, shelf, week)
        and was_posted(before, shelf, week, shrink.after)
    }
  }
}

// A package that's smaller than when that store last had it, and no cheaper, is listed, unless an
// editor has said otherwise.
spec fn lists_smaller_packages(now: State, chosen: [Sighting], city: Str, week: Week) -> Bool {
  every one in chosen {
    after = one.entry.quote
    if one.shelf()?.latest is some(larger)
        and after.size < larger.size
        and after.price >= larger.price
        and not one.is_unlisted() {
      now.shrinks.row((city, week, one.entry.store, one.entry.product))
        == some(Shrink { date: one.entry.date, before: larger, after })
    }
  }
}

// So is one that's being watched and is back at the larger package's price, and only once.
spec fn lists_watched_packages(now: State, chosen: [Sighting], city: Str, week: Week) -> Bool {
  every one in chosen {
    after = one.entry.quote
    if shrinks.watched_for(one) is some(larger)
        and after.price >= larger.price
        and not one.is_unlisted() {
      now.shrinks.row((city, week, one.entry.store, one.entry.product))
          == some(Shrink { date: one.entry.date, before: larger, after })
        and now.shelves.row(sightings.shelf_key(one.entry))?.watch is none
    }
  }
}

// An unlisted price is never listed, and leaves no watch that could list it later.
spec fn leaves_out_unlisted(
  now: State,
  before: State,
  chosen: [Sighting],
  city: Str,
  week: Week,
) -> Bool {
  every one in chosen {
    key: ShrinkKey = (city, week, one.entry.store, one.entry.product)
    if one.entry.review?.verdict == some(:unlisted) {
      now.shrinks.row(key) == before.shrinks.row(key)
        and now.shelves.row(sightings.shelf_key(one.entry))?.watch is none
    }
  }
}

// The lemma behind the four rules above, which says as much of each price before any is saved.
proof fn shrinks_follow_the_rule(chosen: [Sighting], link: Link) {
  claim every one in chosen {
    after = one.entry.quote
    if shrinks.watched_for(one) is some(before)
        and after.price >= before.price
        and not one.is_unlisted() {
      shrinks.found_in(one) == some(Shrink { date: one.entry.date, before, after })
        and shelves.after(one, link).watch is none
    }
  }

  claim every one in chosen {
    if one.is_unlisted() {
      shrinks.found_in(one) is none and shelves.after(one, link).watch is none
    }
  }

  claim every one in chosen {
    if shrinks.found_in(one) is some(shrink) {
      quotes.is_quiet_shrink(shrink.before, shrink.after)
        and shrink.after == one.entry.quote
        and one.shelf() is some(shelf)
        and (shelf.latest == shrink.before or shelf.watch?.larger == some(shrink.before))
    }
  }
}
