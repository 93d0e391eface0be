// Packages that quietly shrank: which ones are listed, which are watched, and the list itself.
import error
import json { Json }
import time { Date }
import server/http { Anyone, Request }
import server/verbs { Verbs }
import ./calendar { Week }
import ./names { Slug }
import ./paging { Page, Wanted }
import ./quotes { Measure, Quote }
import ./sightings { Sighting }
import ./state { database, Entry, Shelf, Shrink, ShrinkKey, ShrinkTable, State, Watch }

pub fn add_routes(edit router: http.Router<Text>) { router.read("GET /cities/:city/shrinks", list) }

// Returns the shrink that this price shows, if any.
pub fn found_in(one: Sighting) -> Shrink? {
  claim result
    == if one.is_unlisted() {
      none
    } else if one.shelf() is some(shelf) and quotes.is_quiet_shrink(shelf.latest, one.entry.quote) {
      some(Shrink { date: one.entry.date, before: shelf.latest, after: one.entry.quote })
    } else if watched_for(one) is some(larger) and one.entry.quote.price >= larger.price {
      some(Shrink { date: one.entry.date, before: larger, after: one.entry.quote })
    } else {
      none
    }

  // However it's found, the package is smaller and costs more per unit.
  claim if result is some(found) { quotes.is_quiet_shrink(found.before, found.after) }

  if one.is_unlisted() { return none }
  (date, latest, after) = (one.entry.date, try one.shelf()?.latest, one.entry.quote)
  if quotes.has_quietly_shrunk(latest, after) { return Shrink { date, before: latest, after } }
  larger = try running_watch(one)?.larger
  if after.price >= larger.price { Shrink { date, before: larger, after } } else { none }
}

const weeks_watched = 8

// Returns the shelf's watch, unless its time is up or this package is another size.
fn running_watch(one: Sighting) -> Watch? {
  shelf = try one.shelf()
  watch = try shelf.watch
  is_in_time = time.days_between(watch.since, one.entry.date.monday()) <= 7 * weeks_watched
  if is_in_time and one.entry.quote.size == shelf.latest.size { watch } else { none }
}

// The larger package that this one replaced on offer, if that was at most eight weeks ago.
pub spec fn watched_for(one: Sighting) -> Quote? {
  opaque

  claim if result is some(larger) {
    one.shelf() is some(shelf)
      and shelf.watch?.larger == some(larger)
      and shelf.latest.size == one.entry.quote.size
  }

  some(Shelf { latest, watch: some(watch), .. }) = one.shelf() else return none
  if one.entry.quote.size != latest.size { return none }
  if time.days_between(watch.since, one.entry.date.monday()) > 56 { none } else { watch.larger }
}

// Returns what's being watched for once the week has closed. A shrink is only listed once.
pub fn watch_after(one: Sighting) -> Watch? {
  // A watch begins just when a package gets smaller at no more per unit. It goes on unchanged until
  // the package is listed, its size changes, it's restarted or its eight weeks are over. An
  // unlisted price leaves none.
  claim result
    == if one.is_unlisted() {
      none
    } else if one.shelf() is some(shelf) and one.entry.quote.size < shelf.latest.size {
      if quotes.is_quiet_shrink(shelf.latest, one.entry.quote) {
        none
      } else {
        some(Watch { larger: shelf.latest, since: one.entry.date.monday() })
      }
    } else if watched_for(one) is some(larger) and one.entry.quote.price < larger.price {
      one.shelf()?.watch
    } else {
      none
    }

  if one.is_unlisted() or found_in(one) is not none { return none }
  latest = try one.shelf()?.latest
  if one.entry.quote.size < latest.size {
    return Watch { larger: latest, since: one.entry.date.monday() }
  }

  running_watch(one)
}

pub fn save(edit table: ShrinkTable, chosen: [Sighting], week: Week) {
  claim are_saved(table, old table, chosen, week)

  for one in chosen {
    if found_in(one) is some(shrink) { table.insert(shrink_key(one.entry, week), shrink) }
  }
}

fn shrink_key(entry: Entry, week: Week) -> ShrinkKey {
  (entry.city, week, entry.store, entry.product)
}

// Whether the list has gained the sightings' shrinks, and nothing else.
pub spec fn are_saved(now: ShrinkTable, was: ShrinkTable, chosen: [Sighting], week: Week) -> Bool {
  (every one in chosen {
    if found_in(one) is some(shrink) { now.row(shrink_key(one.entry, week)) == some(shrink) }
  })
    and every key: ShrinkKey {
      now.row(key) == was.row(key) or any one in chosen {
        shrink_key(one.entry, week) == key
          and found_in(one) is some(shrink)
          and now.row(key) == some(shrink)
      }
    }
}

pub data ShrinkReply is Json {
  date: Date,
  store: Text,
  store_name: Text,
  product: Text,
  product_name: Text,
  unit: Measure,
  before: Quote,
  after: Quote,
  unit_price_ratio: Text,  // The terms can be too long for the numbers in JavaScript's JSON.
}

pub fn reply(state: State, city: Str, store: Str, product: Str, shrink: Shrink) -> ShrinkReply {
  claim result.store == store and result.product == product
  claim Shrink { date: result.date, before: result.before, after: result.after } == shrink
  spec exact = quotes.price_ratio(shrink.before, shrink.after)
  claim result.unit_price_ratio == "{exact.numerator}/{exact.denominator}"

  ratio = quotes.price_ratio(shrink.before, shrink.after)
  ShrinkReply {
    date: shrink.date,
    store,
    store_name: state.stores.get((city, store))?.name else panic("a store is never removed"),
    product,
    product_name: state.product(product).name,
    unit: state.product(product).measure,
    before: shrink.before,
    after: shrink.after,
    unit_price_ratio: "{ratio.numerator}/{ratio.denominator}",
  }
}

fn list(_: Anyone, request: Request, city: Slug, wanted: Wanted) -> Page<ShrinkReply> {
  database.read(request, state => published(state, city, wanted))
}

pub fn published(state: State, city: Str, wanted: Wanted) -> Page<ShrinkReply> {
  _ = error.found(state.cities.get(city))
  rows = state.shrinks.all().under(city).reversed()
  Page.of(rows.page(wanted.from, wanted.limit, ((_, _, store, product), shrink) => {
    reply(state, city, store, product, shrink)
  }))
}
