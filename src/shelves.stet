// What a closed week leaves on each shelf, for the next price there to be compared with.
import ./chain { Baseline, Link }
import ./shrinks
import ./sightings { Sighting }
import ./state { Shelf, ShelfKey, ShelfTable }

// Returns the shelf as it is once the week has closed.
pub fn after(one: Sighting, link: Link) -> Shelf {
  claim result.latest == one.entry.quote

  // A change in a week with no figure isn't lost: it counts when the shelf is next in one.
  claim if link.figure is none and one.shelf() is some(shelf) {
    result == Shelf { ..shelf, latest: result.latest, watch: result.watch }
  }

  // Otherwise the next price is compared with this one, as of the level that it's part of.
  claim if link.figure is not none or one.shelf() is none {
    result.baseline.quote == one.entry.quote
      and result.baseline.level == link.chain.levels.of_category(one.category)
      and result.baseline_week == some(one.entry.date.monday())
  }

  // A first price is no match, and a restart doesn't undo one.
  claim if one.shelf() is none { result.last_match == one.saved?.last_match }
  claim if link.figure is not none and one.shelf() is not none {
    result.last_match == some(one.entry.date.monday())
  }

  claim result.watch == shrinks.watch_after(one)

  (quote, watch) = (one.entry.quote, shrinks.watch_after(one))
  if link.figure is none and one.shelf() is some(shelf) {
    return Shelf { ..shelf, latest: quote, watch }
  }

  (level, week) = (link.chain.levels.of_category(one.category), one.entry.date.monday())
  Shelf {
    baseline: Baseline { quote, level },
    latest: quote,
    watch,
    baseline_week: week,
    last_match: if one.shelf() is none { one.saved?.last_match } else { week },
  }
}

pub fn save(edit table: ShelfTable, chosen: [Sighting], link: Link) {
  proved require sightings.are_on_different_shelves(chosen)
  claim are_saved(table, old table, chosen, link)

  for one in chosen { table.put(sightings.shelf_key(one.entry), after(one, link)) }
}

// Whether each sighting's shelf has been saved, and every other is as it was.
pub spec fn are_saved(now: ShelfTable, was: ShelfTable, chosen: [Sighting], link: Link) -> Bool {
  (every one in chosen {
    now.row(sightings.shelf_key(one.entry)) == some(after(one, link))
  })
    and every key: ShelfKey {
      now.row(key) == was.row(key) or any one in chosen { sightings.shelf_key(one.entry) == key }
    }
}
