// Downloading a price sheet, which lists what's left to check in a week.
import error
import server/http { Request, Response }
import server/sheets
import server/verbs { Verbs }
import ./access { Contributor }
import ./calendar { Week }
import ./names { Slug }
import ./quotes { Quote }
import ./sheet_format { Unchecked }
import ./shelves
import ./state { database, ShelfKey, State }

pub fn add_routes(edit router: http.Router<Text>) {
  router.read("GET /cities/:city/weeks/:week/sheet", download)
}

data Filter is http.Query { store: Text? }

fn download(_: Contributor, request: Request, city: Slug, week: Week, filter: Filter) -> Response {
  text = database.read(request, state => {
    _ = error.found(state.cities.get(city))
    state.check_is_open(city, week)
    if filter.store is some(store) { _ = error.found(state.stores.get((city, store))) }
    sheet_format.write(rows_for(state, city, week, filter.store))
  })

  http.bytes(200, sheets.content_type, text.into_bytes()).as_attachment("{city}-{week}.csv")
}

fn rows_for(state: State, city: Str, week: Week, only_store: Text?) -> List<Unchecked> {
  var rows = left_to_check(state, city, week).filter_map(((_, store, product), last) => {
    if only_store is some(wanted) and store != wanted { return none }
    known = state.product(product)
    Unchecked { store, product, name: known.name, last, unit: known.measure }
  })

  rows.sort_by(row => (row.store[..], row.product[..]))
  rows
}

const weeks_remembered = 8

// Returns the last price of each shelf that has had one lately, but has none this week.
fn left_to_check(state: State, city: Str, week: Week) -> Map<ShelfKey, Quote> {
  var last = Map<ShelfKey, Quote>()
  for weeks_ago in reverse 1..=weeks_remembered {
    earlier = week.plus_days(-7 * weeks_ago) else continue  // The calendar starts in the year 0.
    for one in shelves.sightings(state, city, Week(earlier)) {
      last[shelves.shelf_key(one.entry)] = one.entry.quote
    }
  }

  for one in shelves.sightings(state, city, week) {
    _ = last.swap_remove(shelves.shelf_key(one.entry))
  }

  last
}
