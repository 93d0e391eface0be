// Steps that the tests of the whole server share. They run it on a simulated network, disk and
// clock, which starts on Monday 2027-03-01 at 09:00 UTC.
import json
import server/scenarios { TestClient, anonymous, as_user }
import ./main

pub fn with_server(scene: fn()) {
  scenarios.run(main.main, settings: ["EDITOR_NAME=elena", "EDITOR_PASSWORD=elena password"], scene)
}

pub fn sign_up(name: Str) -> TestClient {
  as_user(name).with_login(anonymous().post("/join", "name={name}&password={name}+password", :form))
}

pub fn log_in(name: Str) -> TestClient {
  as_user(name)
    .with_login(anonymous().post("/login", "name={name}&password={name}+password", :form))
}

pub fn editor() -> TestClient { log_in("elena") }

// Signs someone up, has the editor make them a contributor, and returns them with their id.
pub fn hire(name: Str) -> (TestClient, Text) {
  joined = anonymous().post("/join", "name={name}&password={name}+password", :form)
  id = joined.text_at("id")
  expect editor().put("/members/{id}/role", `{"role":"contributor"}`).status() == 200
  (as_user(name).with_login(joined), id)
}

pub fn contributor(name: Str) -> TestClient { hire(name).0 }

// The id, category and measure of each product that `set_up_puebla` adds.
pub const products: List<(Text, Text, Text)> = [
  ("milk", "dairy", "ml"),
  ("eggs", "dairy", "piece"),
  ("rice", "grains", "g"),
  ("beans", "grains", "g"),
]

// Adds the city, three stores and the products. Dairy is a quarter of the basket.
pub fn set_up_puebla(elena: TestClient, min_matches: Int) {
  city = json.object().put("name", "Puebla").put("min_matches", min_matches)
  expect elena.put("/cities/puebla", city.finish()).status() == 200
  expect elena.put("/basket", `{"weights":{"dairy":1,"grains":3}}`).status() == 200
  for id in ["centro", "norte", "gourmet"] {
    store = json.object().put("name", id.upper_ascii())
    expect elena.put("/cities/puebla/stores/{id}", store.finish()).status() == 200
  }

  for (id, category, measure) in products {
    product =
      json.object().put("name", id.upper_ascii()).put("category", category).put("measure", measure)
    expect elena.put("/products/{id}", product.finish()).status() == 200
  }
}

// Runs a scene in Puebla, which is given the editor and a contributor.
pub fn with_puebla(min_matches: Int, scene: fn(TestClient, TestClient)) {
  with_server(() => {
    elena = editor()
    set_up_puebla(elena, min_matches)
    scene(elena, contributor("ana"))
  })
}
