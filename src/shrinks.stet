// The list of packages that quietly shrank.
import error
import json { Json }
import time { Date }
import server/http { Anyone, Request }
import server/verbs { Verbs }
import ./names { Slug }
import ./paging { Page, Wanted }
import ./quotes { Measure, Quote }
import ./state { database, Shrink, State }

pub fn add_routes(edit router: http.Router<Text>) { router.read("GET /cities/:city/shrinks", list) }

pub data ShrinkReply is Json {
  date: Date,
  store: Text,
  store_name: Text,
  product: Text,
  product_name: Text,
  unit: Measure,
  before: Quote,
  after: Quote,
  unit_price_ratio: Text,  // The terms can be too long for the numbers in JavaScript's JSON.
}

pub fn reply(state: State, city: Str, store: Str, product: Str, shrink: Shrink) -> ShrinkReply {
  claim result.store == store and result.product == product
  claim Shrink { date: result.date, before: result.before, after: result.after } == shrink
  spec exact = quotes.price_ratio(shrink.before, shrink.after)
  claim result.unit_price_ratio == "{exact.numerator}/{exact.denominator}"

  ratio = quotes.price_ratio(shrink.before, shrink.after)
  ShrinkReply {
    date: shrink.date,
    store,
    store_name: state.stores.get((city, store))?.name else panic("a store is never removed"),
    product,
    product_name: state.product(product).name,
    unit: state.product(product).measure,
    before: shrink.before,
    after: shrink.after,
    unit_price_ratio: "{ratio.numerator}/{ratio.denominator}",
  }
}

fn list(_: Anyone, request: Request, city: Slug, wanted: Wanted) -> Page<ShrinkReply> {
  database.read(request, state => published(state, city, wanted))
}

pub fn published(state: State, city: Str, wanted: Wanted) -> Page<ShrinkReply> {
  _ = error.found(state.cities.get(city))
  rows = state.shrinks.all().under(city).reversed()
  Page.of(rows.page(wanted.from, wanted.limit, ((_, _, store, product), shrink) => {
    reply(state, city, store, product, shrink)
  }))
}
