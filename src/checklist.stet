// Downloading a price sheet, which lists what's left to check in a week.
import error
import time
import server/http { Request, Response }
import server/sheets
import server/verbs { Verbs }
import ./access { Contributor }
import ./calendar { Week }
import ./names { Slug }
import ./quotes { Quote }
import ./sheet_format { Unchecked }
import ./sightings
import ./state { database, Entry, ShelfKey, State }

pub fn add_routes(edit router: http.Router<Text>) {
  router.read("GET /cities/:city/weeks/:week/sheet", download)
}

data Filter is http.Query { store: Text? }

fn download(_: Contributor, request: Request, city: Slug, week: Week, filter: Filter) -> Response {
  text = database.read(request, state => {
    _ = error.found(state.cities.get(city))
    state.check_is_open(city, week)
    if filter.store is some(store) { _ = error.found(state.stores.get((city, store))) }
    sheet_format.write(rows_for(state, city, week, filter.store))
  })

  http.bytes(200, sheets.content_type, text.into_bytes()).as_attachment("{city}-{week}.csv")
}

fn rows_for(state: State, city: Str, week: Week, only_store: Text?) -> List<Unchecked> {
  var rows = left_to_check(state, city, week).filter_map(((_, store, product), last) => {
    if only_store is some(wanted) and store != wanted { return none }
    known = state.product(product)
    Unchecked { store, product, name: known.name, last, unit: known.measure }
  })

  rows.sort_by(row => (row.store[..], row.product[..]))
  rows
}

const weeks_remembered = 8

// Returns the last price of each shelf that has had one lately, but has none this week.
fn left_to_check(state: State, city: Str, week: Week) -> Map<ShelfKey, Quote> {
  // A shelf is listed just if it has a price in the eight weeks before, and none in this one.
  claim every shelf: ShelfKey {
    result.has(shelf)
      == (shelf.0 == city
        and has_price(state, shelf, week, 1, 8)
        and not has_price(state, shelf, week, 0, 0))
  }

  // What's shown is that shelf's own price from those weeks, and wasn't rejected.
  claim every shelf, quote in result {
    any id: Text {
      state.entries.row(id) is some(entry)
        and is_within(entry, shelf, week, 1, 8)
        and entry.quote == quote
    }
  }

  var last = Map<ShelfKey, Quote>()
  for weeks_ago in reverse 1..weeks_remembered + 1 {
    invariant every shelf: ShelfKey {
      last.has(shelf) == (shelf.0 == city and has_price(state, shelf, week, weeks_ago, 8))
    }

    invariant every shelf, quote in last {
      any id: Text {
        state.entries.row(id) is some(entry)
          and is_within(entry, shelf, week, 1, 8)
          and entry.quote == quote
      }
    }

    for shelf, quote in prices_in(state, city, week, weeks_ago) { last[shelf] = quote }
  }

  checked = prices_in(state, city, week, 0)
  last.retain((shelf, _) => not checked.has(shelf))
  last
}

// Returns the price that counts for each shelf, some weeks before `week`.
fn prices_in(state: State, city: Str, week: Week, weeks_ago: Int) -> Map<ShelfKey, Quote> {
  claim every shelf: ShelfKey {
    result.has(shelf) == (shelf.0 == city and has_price(state, shelf, week, weeks_ago, weeks_ago))
  }

  claim every shelf, quote in result {
    any id: Text {
      state.entries.row(id) is some(entry)
        and is_within(entry, shelf, week, weeks_ago, weeks_ago)
        and entry.quote == quote
    }
  }

  // The calendar starts in the year 0.
  monday = week.plus_days(-7 * weeks_ago) else return Map<ShelfKey, Quote>()
  chosen = sightings.in_week(state, city, Week(monday))
  Map.of(chosen, one => (sightings.shelf_key(one.entry), one.entry.quote))
}

// Whether a price is for this shelf, isn't rejected, and is from `fewest` to `most` weeks before
// `week`.
spec fn is_within(entry: Entry, shelf: ShelfKey, week: Week, fewest: Int, most: Int) -> Bool {
  (entry.city, entry.store, entry.product) == shelf
    and entry.review?.verdict != some(:reject)
    and any ago in fewest..=most { time.days_between(entry.date.monday(), week) == 7 * ago }
}

spec fn has_price(state: State, shelf: ShelfKey, week: Week, fewest: Int, most: Int) -> Bool {
  any id: Text {
    state.entries.row(id) is some(entry) and is_within(entry, shelf, week, fewest, most)
  }
}
