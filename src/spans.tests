import server/scenarios { Reply, TestClient, anonymous }
import ./newsroom { editor, with_server }

with scenarios

fn set_weights(elena: TestClient, weights: Str) {
  expect elena.put("/basket", "\{\"weights\":{weights}}").status() == 200
}

fn add_city(elena: TestClient, city: Str) {
  expect elena.put("/cities/{city}", `{"name":"Ciudad","min_matches":1}`).status() == 200
  expect elena.put("/cities/{city}/stores/centro", `{"name":"Centro"}`).status() == 200
}

// Posts the prices of arroz and then leche, as in "30 20". With one price, leche isn't checked.
fn post_week(elena: TestClient, city: Str, week: Str, prices: Str) {
  for at, price in prices.words().list() {
    (product, unit) = [("arroz", "g"), ("leche", "ml")][at]
    shelf = "\"city\":\"{city}\",\"store\":\"centro\",\"product\":\"{product}\""
    quote = "\"price\":{price},\"size\":1000,\"unit\":\"{unit}\""
    expect elena.post("/prices", "\{{shelf},\"date\":\"{week}\",{quote}}").status() == 201
  }
}

fn publish(elena: TestClient, city: Str, week: Str, prices: Str) -> Reply {
  post_week(elena, city, week, prices)
  published = elena.post("/cities/{city}/weeks/{week}/publish", "")
  expect published.status() == 201
  published
}

// Runs a scene in which Puebla has published six weeks, up to 2026-12-14. It's given the editor.
fn with_six_weeks(scene: fn(TestClient)) {
  with_server(() => {
    elena = editor()
    set_weights(elena, `{"grains":1,"dairy":1}`)
    add_city(elena, "puebla")
    for (path, body) in [
      ("/products/arroz", `{"name":"Arroz","category":"grains","measure":"g"}`),
      ("/products/leche", `{"name":"Leche","category":"dairy","measure":"ml"}`),
    ] {
      expect elena.put(path, body).status() == 200
    }

    for (week, prices, index) in [
      ("2026-11-02", "30 20", "null"),
      ("2026-11-09", "30 20", "100.000"),
      ("2026-11-16", "33 20", "105.000"),
      ("2026-11-23", "33", "null"),
      ("2026-12-07", "35 22", "113.333"),
    ] {
      expect publish(elena, "puebla", week, prices).json_at("index") == index
    }

    set_weights(elena, `{"grains":3,"dairy":1}`)
    expect publish(elena, "puebla", "2026-12-14", "35 19.80").json_at("index") == "110.500"
    scene(elena)
  })
}

// The answer and the stamp are as the server gave them before there was a `since`.
test "a week that's asked for without since is as it always was, and so is a draft's stamp" {
  with_six_weeks(elena => {
    for query in ["", "?other=1", "?other=%zz", "?%ff=1", "?since.x=1"] {
      expect anonymous().get("/cities/puebla/weeks/2026-12-07{query}").body
        == `{"city":"puebla","week":"2026-12-07","matched":2,"min_matches":1,"coverage":100,`
          + `"min_coverage":75,"index":113.333,"change":8.333,"percent_change":7.937,`
          + `"contributions":[{"category":"dairy","weight":1,"matched":1,"points":5.000},`
          + `{"category":"grains","weight":1,"matched":1,"points":3.333}]}`
    }

    post_week(elena, "puebla", "2026-12-21", "36 21")
    expect elena.get("/cities/puebla/weeks/2026-12-21/draft").text_at("stamp")
      == "5c528d7d74b0bd08fb9e4894456dd2b7"
  })
}

test "the list of weeks, a draft and publishing ignore since" {
  query = each("?since=2026-11-09", "?since=ayer")
  with_six_weeks(elena => {
    expect anonymous().get("/cities/puebla/weeks{query}").body
      == anonymous().get("/cities/puebla/weeks").body

    post_week(elena, "puebla", "2026-12-21", "36 21")
    path = "/cities/puebla/weeks/2026-12-21"
    drafted = elena.get("{path}/draft")
    expect elena.get("{path}/draft{query}").body == drafted.body
    expect elena.post("{path}/publish{query}", "").body == drafted.json_at("summary")
  })
}
