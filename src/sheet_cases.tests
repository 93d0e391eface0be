// The newsroom that the tests of the price sheet start from, and the steps that they share.
import server/scenarios { Reply, TestClient }
import ./newsroom { contributor, editor, with_server }

pub const this_week = "/cities/puebla/weeks/2026-12-14"

// Runs a scene in which the week of 2026-12-07 is published. It's given the editor and a
// contributor.
pub fn with_first_week(scene: fn(TestClient, TestClient)) {
  with_server(() => {
    elena = editor()
    for (path, body) in [
      ("/basket", `{"weights":{"grains":1,"dairy":1}}`),
      ("/cities/puebla", `{"name":"Puebla","min_matches":1}`),
      ("/cities/puebla/stores/centro", `{"name":"Centro"}`),
      ("/cities/puebla/stores/norte", `{"name":"Norte"}`),
      ("/products/arroz", `{"name":"Arroz, blanco","category":"grains","measure":"g"}`),
      ("/products/leche", `{"name":"Leche","category":"dairy","measure":"ml"}`),
    ] {
      expect elena.put(path, body).status() == 200
    }

    for line in ["norte arroz 32 1000 g", "centro leche 20 1000 ml", "centro arroz 30 1000 g"] {
      _ = post_one(elena, "2026-12-08", line)
    }

    expect elena.post("/cities/puebla/weeks/2026-12-07/publish", "").status() == 201
    scene(elena, contributor("ana"))
  })
}

// Posts a price that's written as in "centro leche 22 1 l", and returns its id.
pub fn post_one(client: TestClient, date: Str, line: Str) -> Text {
  [store, product, price, size, unit] = line.words().list() else panic("a price has five words")
  shelf = "\"city\":\"puebla\",\"store\":\"{store}\",\"product\":\"{product}\""
  quote = "\"price\":{price},\"size\":{size},\"unit\":\"{unit}\""
  client.post("/prices", "\{{shelf},\"date\":\"{date}\",{quote}}").text_at("id")
}

// Returns the lines of a week's download, after its header.
pub fn left_in(client: TestClient, week: Str, query: Str = "") -> List<Text> {
  sheet = client.get("/cities/puebla/weeks/{week}/sheet{query}")
  expect sheet.status() == 200 and sheet.body.starts_with("\u{feff}")
  lines = sheet.body.lines()
  expect lines[0] == "store,product,name,last_price,last_size,date,price,size,unit"
  lines[1..].map(line => "{line}")
}
