// A shelf is one product in one store. It remembers what the next price there is compared with.
import ./calendar { Week }
import ./chain { Baseline, Link, Observation }
import ./quotes { Suspicion }
import ./state { Entry, Shelf, Shrink, State }

// The price that stands for a shelf in one week, and what's known of that shelf from closed weeks.
// `shelf` is none if the product is new in that store, or an editor has restarted it.
pub data Sighting { id: Text, entry: Entry, category: Text, shelf: Shelf? }

pub fn shelf_key(entry: Entry) -> (Text, Text, Text) { (entry.city, entry.store, entry.product) }

// Returns one price for each shelf, so that visiting a store often doesn't give it more weight.
// That's the one with the latest date, and of those, the last to be posted.
pub fn sightings(state: State, city: Str, week: Week) -> List<Sighting> {
  var latest = Map<(Text, Text, Text), (Text, Entry)>(), restarted = Set<(Text, Text, Text)>()
  for (id, entry) in state.entries.all_with_key(it => it.counted, (city, week)).to_list() {
    key = shelf_key(entry)
    if entry.review?.verdict == some(:restart) { restarted.add(key) }
    if latest.get(key) is some((_, other)) and other.date > entry.date { continue }
    latest[key] = (id, entry)
  }

  latest.map((key, (id, entry)) => {
    category = state.product(entry.product).category
    shelf = if restarted.has(key) { none } else { state.shelves.get(key) }
    Sighting { id, entry, category, shelf }
  })
}

// Returns why an editor has to look at this price, if none has yet.
pub fn Sighting.suspicion(self) -> Suspicion? {
  if @entry.review is not none { return none }
  quotes.suspicion(try @shelf?.latest, @entry.quote)
}

pub fn Sighting.shrink(self) -> Shrink? {
  (before, after) = (try @shelf?.latest, @entry.quote)
  if quotes.has_quietly_shrunk(before, after) {
    Shrink { date: @entry.date, before, after }
  } else {
    none
  }
}

pub fn Sighting.observation(self) -> Observation {
  Observation { category: @category, quote: @entry.quote, baseline: @shelf?.baseline }
}

// Returns the shelf as it is once the week has closed.
pub fn Sighting.shelf_after(self, link: Link) -> Shelf {
  // A change in a week with no figure isn't lost: it counts when the shelf is next in one.
  claim if link.figure is none and @shelf is some(shelf) { result.baseline == shelf.baseline }

  quote = @entry.quote
  if link.figure is none and @shelf is some(shelf) { return Shelf { ..shelf, latest: quote } }
  level = link.chain.levels.of_category(@category)
  Shelf { baseline: Baseline { quote, level }, latest: quote }
}
