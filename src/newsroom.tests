// Steps that the tests of the whole server share. They run it on a simulated network, disk and
// clock, which starts on Monday 2027-03-01 at 09:00 UTC.
import json
import time { Date }
import server/scenarios { Reply, TestClient, anonymous, as_user }
import ./main

pub fn with_server(scene: fn()) {
  scenarios.run(main.main, settings: ["EDITOR_NAME=elena", "EDITOR_PASSWORD=elena password"], scene)
}

pub fn sign_up(name: Str) -> TestClient {
  as_user(name).with_login(anonymous().post("/join", "name={name}&password={name}+password", :form))
}

pub fn log_in(name: Str) -> TestClient {
  as_user(name)
    .with_login(anonymous().post("/login", "name={name}&password={name}+password", :form))
}

pub fn editor() -> TestClient { log_in("elena") }

// Signs someone up, has the editor make them a contributor, and returns them with their id.
pub fn hire(name: Str) -> (TestClient, Text) {
  joined = anonymous().post("/join", "name={name}&password={name}+password", :form)
  id = joined.text_at("id")
  expect editor().put("/members/{id}/role", `{"role":"contributor"}`).status() == 200
  (as_user(name).with_login(joined), id)
}

pub fn contributor(name: Str) -> TestClient { hire(name).0 }

// The id, category and measure of each product that `set_up_puebla` adds.
pub const products: List<(Text, Text, Text)> = [
  ("milk", "dairy", "ml"),
  ("eggs", "dairy", "piece"),
  ("rice", "grains", "g"),
  ("beans", "grains", "g"),
]

// Adds the city, three stores and the products. Dairy is a quarter of the basket. The city asks for
// no coverage, so that a test needn't check every category.
pub fn set_up_puebla(elena: TestClient, min_matches: Int) {
  city = json.object().put("name", "Puebla").put("min_matches", min_matches).put("min_coverage", 0)
  expect elena.put("/cities/puebla", city.finish()).status() == 200
  expect elena.put("/basket", `{"weights":{"dairy":1,"grains":3}}`).status() == 200
  for id in ["centro", "norte", "gourmet"] {
    store = json.object().put("name", id.upper_ascii())
    expect elena.put("/cities/puebla/stores/{id}", store.finish()).status() == 200
  }

  for (id, category, measure) in products {
    product =
      json.object().put("name", id.upper_ascii()).put("category", category).put("measure", measure)
    expect elena.put("/products/{id}", product.finish()).status() == 200
  }
}

pub fn set_basket(elena: TestClient, weights: Map<Text, Int>) {
  expect elena.put("/basket", json.object().put("weights", weights).finish()).status() == 200
}

pub fn set_min_coverage(elena: TestClient, percent: Int) {
  city = json.object().put("name", "Puebla").put("min_coverage", percent)
  expect elena.put("/cities/puebla", city.finish()).int_at("min_coverage") == percent
}

// Puts meat in the basket, with one product.
pub fn add_ham(elena: TestClient) {
  expect elena.put("/basket", `{"weights":{"dairy":1,"grains":3,"meat":1}}`).status() == 200
  expect elena.put("/products/ham", `{"name":"HAM","category":"meat","measure":"g"}`).status()
    == 200
}

// Runs a scene in Puebla, which is given the editor and a contributor.
pub fn with_puebla(min_matches: Int, scene: fn(TestClient, TestClient)) {
  with_server(() => {
    elena = editor()
    set_up_puebla(elena, min_matches)
    scene(elena, contributor("ana"))
  })
}

// Week 0 begins on 2027-01-04, and week 7 is the last that has ended when a scene starts.
pub fn date_in(week: Int, day: Int = 0) -> Date {
  Date.of(2027, 1, 4)?.plus_days(7 * week + day) else panic("that's a date")
}

pub fn week_path(week: Int) -> Text { "/cities/puebla/weeks/{date_in(week)}" }

// Posts a price that's written as in "centro milk 25.50 1000", with its size in the product's
// measure. That's grams for a product that a test has added itself.
pub fn post_price(client: TestClient, date: Date, line: Str) -> Reply {
  [store, product, price, size] = line.words().list() else panic("a price has four words")
  unit = products.first_where(known => known.0 == product).map(known => known.2) else "g"
  body = json.object()
    .put("city", "puebla")
    .put("store", store)
    .put("product", product)
    .put("date", "{date}")
    .put("price", number(price))
    .put("size", number(size))
    .put("unit", unit)
  client.post("/prices", body.finish())
}

fn number(text: Str) -> json.RawJson {
  json.try_decode<json.RawJson>(text) else panic("not a number")
}

// Posts prices for a week's Monday, and returns their ids.
pub fn post_prices(client: TestClient, week: Int, lines: [Str]) -> List<Text> {
  lines.map(line => post_price(client, date_in(week), line).text_at("id"))
}

pub fn publish_week(elena: TestClient, week: Int) -> Reply {
  elena.post("{week_path(week)}/publish", "")
}

pub fn expect_no_prices(elena: TestClient, week: Int) {
  expect publish_week(elena, week).text_at("error") == "no_prices"
}

// Posts a week's prices and publishes it. Returns the index that readers get, which may be "null".
pub fn index_after(elena: TestClient, week: Int, lines: [Str]) -> Text {
  _ = post_prices(elena, week, lines)
  expect publish_week(elena, week).status() == 201
  anonymous().get(week_path(week)).json_at("index")
}

// Publishes each list of prices as a week, and returns their indexes.
pub fn indexes(elena: TestClient, weeks: [List<Text>], from: Int = 0) -> List<Text> {
  List.filled_by(weeks.size, at => index_after(elena, from + at, weeks[at].map(line => line[..])))
}

pub fn give_verdict(client: TestClient, id: Str, verdict: Str) -> Reply {
  client.put("/prices/{id}/review", json.object().put("verdict", verdict).finish())
}

// Runs a scene in a city that needs one match and the default coverage, with milk and ham.
pub fn with_milk_and_ham(dairy: Int, meat: Int, scene: fn(TestClient)) {
  with_server(() => {
    elena = editor()
    expect elena.put("/cities/puebla", `{"name":"Puebla","min_matches":1}`).status() == 200
    set_basket(elena, Map.of_pairs([("dairy", dairy), ("meat", meat)]))
    for (path, body) in [
      ("/cities/puebla/stores/centro", `{"name":"Centro"}`),
      ("/cities/puebla/stores/norte", `{"name":"Norte"}`),
      ("/cities/puebla/stores/lujo", `{"name":"Lujo"}`),
      ("/products/milk", `{"name":"Leche","category":"dairy","measure":"ml"}`),
      ("/products/ham", `{"name":"Jamón","category":"meat","measure":"g"}`),
    ] {
      expect elena.put(path, body).status() == 200
    }

    scene(elena)
  })
}

pub fn milk_at(pesos: Int) -> List<Text> { ["centro milk {pesos} 1000"] }

pub const ham: List<Text> = ["centro ham 20 1000"]
pub const lujo_ham: List<Text> = ["lujo ham 60 1000"]
pub const milk_and_ham = milk_at(20) + ham
