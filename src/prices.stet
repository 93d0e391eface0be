// Posting shelf prices, and listing them for the newsroom.
import error
import json { Json }
import time { Date }
import server/http { Created, Reply, Request, Response }
import server/verbs { Verbs }
import ./access { Contributor }
import ./calendar { Week }
import ./names { Slug }
import ./paging { Page, Wanted }
import ./quotes { PackageSize, Price, Quote, Unit }
import ./state { database, earliest_year, Entry, Review, State }

pub fn add_routes(edit router: http.Router<Text>) {
  router.write("POST /prices", post)
  router.read("GET /cities/:city/weeks/:week/prices", list)
}

pub data EntryReply {
  id: Text,
  city: Text,
  store: Text,
  product: Text,
  date: Date,
  price: Price,
  size: PackageSize,
  unit: quotes.Measure,
  contributor: Text,
  posted_at: Moment,
  review: Review?,
}

pub EntryReply is Json { writes_null = true }

pub fn reply(state: State, id: Str, entry: Entry) -> EntryReply {
  EntryReply {
    id,
    city: entry.city,
    store: entry.store,
    product: entry.product,
    date: entry.date,
    price: entry.quote.price,
    size: entry.quote.size,
    unit: state.product(entry.product).measure,
    contributor: entry.contributor,
    posted_at: entry.posted_at,
    review: entry.review,
  }
}

pub data PriceForm is Json {
  city: Slug,
  store: Slug,
  product: Slug,
  date: Date,
  price: Price,
  size: PackageSize,
  unit: Unit,
}

fn post(by: Contributor, request: Request, form: PriceForm) -> Response {
  database.write(request, by.caller, (state, tx) => {
    access.permit(tx, :contributor)
    entry = checked_entry(state, form, tx.user_id, tx.now)
    state.check_is_open(entry.city, entry.date.monday())
    id = tx.new_id()
    state.entries.insert(id, entry)
    Created(reply(state, id, entry)).respond()
  })
}

pub fn checked_entry(state: State, form: PriceForm, contributor: Str, now: Moment) -> Entry {
  _ = error.check_field("city", state.cities.get(form.city), "isn't a known city")
  _ = error.check_field("store", state.stores.get((form.city, form.store)), "isn't in that city")
  product = error.check_field("product", state.products.get(form.product), "isn't a known product")
  if form.unit.measure != product.measure {
    fail error.with_field(error.bad_request("the product isn't measured in that unit"), "unit")
  }

  size = error.check_field("size", form.unit.convert(form.size), "is too large")
  if form.date.year < earliest_year {
    fail error.with_field(error.bad_request("the date is before 1900"), "date")
  }

  if not calendar.has_begun(form.date, now) {
    fail error.with_field(error.bad_request("the date is in the future"), "date")
  }

  Entry {
    city: form.city,
    store: form.store,
    product: form.product,
    date: form.date,
    quote: Quote { price: form.price, size },
    contributor,
    posted_at: now,
  }
}

fn list(
  _: Contributor,
  request: Request,
  city: Slug,
  week: Week,
  wanted: Wanted,
) -> Page<EntryReply> {
  database.read(request, state => {
    _ = error.found(state.cities.get(city))
    rows = state.entries.all_with_key(it => it.week, (city, week))
    Page.of(rows.page(wanted.from, wanted.limit, (id, entry) => reply(state, id, entry)))
  })
}
