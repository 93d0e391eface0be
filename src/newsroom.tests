// Steps that the tests of the whole server share. They run it on a simulated network, disk and
// clock, which starts on Monday 2027-03-01 at 09:00 UTC.
import json
import random
import time { Date }
import server/scenarios { Reply, TestClient, anonymous, as_user }
import ./main

pub fn with_server(scene: fn()) {
  scenarios.run(main.main, settings: ["EDITOR_NAME=elena", "EDITOR_PASSWORD=elena password"], scene)
}

pub fn sign_up(name: Str) -> TestClient {
  as_user(name).with_login(anonymous().post("/join", "name={name}&password={name}+password", :form))
}

pub fn log_in(name: Str) -> TestClient {
  as_user(name)
    .with_login(anonymous().post("/login", "name={name}&password={name}+password", :form))
}

pub fn editor() -> TestClient { log_in("elena") }

// Signs someone up, has the editor make them a contributor, and returns them with their id.
pub fn hire(name: Str, by: TestClient? = none) -> (TestClient, Text) {
  joined = anonymous().post("/join", "name={name}&password={name}+password", :form)
  id = joined.text_at("id")
  expect (by else editor()).put("/members/{id}/role", `{"role":"contributor"}`).status() == 200
  (as_user(name).with_login(joined), id)
}

pub fn contributor(name: Str) -> TestClient { hire(name).0 }

const usual_basket = "dairy 1, grains 3"
pub const full_basket = "dairy 1, grains 3, meat 1"

pub const categories: List<Text> = ["dairy", "grains", "meat"]
pub const stores: List<Text> = ["centro", "norte", "gourmet"]

// Each has its id, its category and its measure.
pub const products: List<(Text, Text, Text)> = [
  ("milk", "dairy", "ml"),
  ("eggs", "dairy", "piece"),
  ("rice", "grains", "g"),
  ("beans", "grains", "g"),
  ("ham", "meat", "g"),
]

// Runs a scene in Puebla, which is given the editor and a contributor. A test names only the
// settings that it depends on. By default one match makes a figure, whatever it covers, so that a
// test needn't check every category. Keep this short, since a longer scene's races are tried in
// fewer orders.
pub fn with_puebla(
  basket: Str = usual_basket,
  min_matches: Int = 1,
  min_coverage: Int = 0,
  scene: fn(TestClient, TestClient),
) {
  with_server(() => {
    elena = editor()
    add_catalog(elena, basket)
    add_city(elena, "puebla", min_matches, min_coverage)
    scene(elena, hire("ana", by: elena).0)
  })
}

// Sets the basket, and adds the products in its categories.
pub fn add_catalog(elena: TestClient, basket: Str = usual_basket) {
  set_basket(elena, basket)
  for (id, category, measure) in products {
    if basket.words().has(category) { put_product(elena, id, category, measure) }
  }
}

// Adds or renames a product. Like a city or a store, it's named by its id in capitals by default.
pub fn put_product(client: TestClient, id: Str, category: Str, measure: Str, name: Str? = none) {
  product = json.object()
    .put("name", name else id.upper_ascii())
    .put("category", category)
    .put("measure", measure)
  expect client.put("/products/{id}", product.finish()).status() == 200
}

// Adds a city with the usual stores.
pub fn add_city(elena: TestClient, id: Str, min_matches: Int = 1, min_coverage: Int = 0) {
  city = json.object()
    .put("name", id.upper_ascii())
    .put("min_matches", min_matches)
    .put("min_coverage", min_coverage)
  expect elena.put("/cities/{id}", city.finish()).status() == 200
  for store in stores {
    body = json.object().put("name", store.upper_ascii())
    expect elena.put("/cities/{id}/stores/{store}", body.finish()).status() == 200
  }
}

pub fn set_min_coverage(elena: TestClient, percent: Int) {
  city = json.object().put("name", "PUEBLA").put("min_coverage", percent)
  expect elena.put("/cities/puebla", city.finish()).int_at("min_coverage") == percent
}

// Sets weights that are written as in "dairy 3, meat 1".
pub fn set_basket(elena: TestClient, basket: Str) {
  var weights = json.object()
  for item in basket.split(',') {
    [category, weight] = item.words().list() else panic("a category is followed by its weight")
    weights = weights.put(category, number(weight))
  }

  expect elena.put("/basket", json.object().object("weights", weights).finish()).status() == 200
}

// Sets a basket of one to three categories, and returns its weights.
pub fn set_random_basket(elena: TestClient, edit rng: random.Rng) -> Map<Text, Int> {
  var weights = Map<Text, Int>()
  kept = categories[rng.below(categories.size)]
  for category in categories {
    if category == kept or rng.below(2) == 0 { weights[category] = 1 + rng.below(24) }
  }

  set_basket(elena, weights.map((category, weight) => "{category} {weight}").join(", "))
  weights
}

// Week 0 begins on 2027-01-04, and week 7 is the last that has ended when a scene starts.
pub fn date_in(week: Int, days: Int = 0) -> Date {
  day("2027-01-04").plus_days(7 * week + days) else panic("that's a date")
}

pub fn day(text: Str) -> Date { Date.read(text) else panic("that's a date") }

// Returns the number of the week that has a date, which is written as in "2026-11-02".
pub fn week_of(date: Str) -> Int { time.days_between(date_in(0), day(date)).floor_div(7) }

pub fn week_path(week: Int, city: Str = "puebla") -> Text { "/cities/{city}/weeks/{date_in(week)}" }

// Posts a price that's written as in "centro milk 25.50 1000", with its size in the product's
// measure, or as in "centro milk 25.50 1 l". A product that a test has added is in grams.
pub fn post_price(client: TestClient, date: Date, line: Str, city: Str = "puebla") -> Reply {
  words = line.words().list()
  [store, product, price, size, ..] = words else panic("a price has at least four words")
  measure = products.first_where(known => known.0 == product).map(known => known.2) else "g"
  body = json.object()
    .put("city", city)
    .put("store", store)
    .put("product", product)
    .put("date", "{date}")
    .put("price", number(price))
    .put("size", number(size))
    .put("unit", words.get(4) else measure)
  client.post("/prices", body.finish())
}

fn number(text: Str) -> json.RawJson {
  json.try_decode<json.RawJson>(text) else panic("not a number")
}

// Posts prices for a week's Monday, and returns their ids. An editor may follow one with a verdict
// to give it, as in "centro milk 30 1000: unlisted".
pub fn post_prices(
  client: TestClient,
  week: Int,
  lines: [Str],
  city: Str = "puebla",
) -> List<Text> {
  lines.map(line => {
    (price, verdict) = line.cut_text(": ")
    id = post_price(client, date_in(week), price, city).text_at("id")
    if verdict is some(given) {
      expect give_verdict(client, id, given).text_at("review.verdict") == given
    }

    id
  })
}

pub fn publish_week(elena: TestClient, week: Int, city: Str = "puebla") -> Reply {
  elena.post("{week_path(week, city)}/publish", "")
}

pub fn expect_no_prices(elena: TestClient, week: Int) {
  expect publish_week(elena, week).text_at("error") == "no_prices"
}

// Posts a week's prices and publishes it. Returns the index that readers get, which may be "null".
pub fn index_after(elena: TestClient, week: Int, lines: [Str], city: Str = "puebla") -> Text {
  _ = post_prices(elena, week, lines, city)
  published = publish_week(elena, week, city)
  expect published.status() == 201
  expect anonymous().get(week_path(week, city)).body == published.body
  published.json_at("index")
}

// Publishes each list of prices as a week, and returns their indexes.
pub fn indexes(
  elena: TestClient,
  weeks: [List<Text>],
  from: Int = 0,
  city: Str = "puebla",
) -> List<Text> {
  List.filled_by(
    weeks.size,
    at => index_after(elena, from + at, weeks[at].map(line => line[..]), city),
  )
}

// Returns a week for each of one shelf's prices, as in `weekly("centro rice", ["30 1000"])`.
pub fn weekly(shelf: Str, prices: [Str]) -> List<List<Text>> {
  prices.map(price => ["{shelf} {price}"])
}

pub fn give_verdict(client: TestClient, id: Str, verdict: Str) -> Reply {
  client.put("/prices/{id}/review", json.object().put("verdict", verdict).finish())
}

pub fn milk_at(pesos: Int) -> List<Text> { ["centro milk {pesos} 1000"] }

pub const ham: List<Text> = ["centro ham 20 1000"]
pub const gourmet_ham: List<Text> = ["gourmet ham 60 1000"]
pub const milk_and_ham = milk_at(20) + ham
