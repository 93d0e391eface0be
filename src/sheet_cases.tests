// The newsroom that the tests of the price sheet start from, and the steps that they share.
import server/scenarios { Reply, TestClient }
import ./newsroom { contributor, editor, with_server }

pub const this_week = "/cities/puebla/weeks/2026-12-14"

// Runs a scene in which the week of 2026-12-07 is published. It's given the editor and a
// contributor.
pub fn with_first_week(scene: fn(TestClient, TestClient)) {
  with_server(() => {
    elena = editor()
    for (path, body) in [
      ("/basket", `{"weights":{"grains":1,"dairy":1}}`),
      ("/cities/puebla", `{"name":"Puebla","min_matches":1}`),
      ("/cities/puebla/stores/centro", `{"name":"Centro"}`),
      ("/cities/puebla/stores/norte", `{"name":"Norte"}`),
      ("/products/arroz", `{"name":"Arroz, blanco","category":"grains","measure":"g"}`),
      ("/products/leche", `{"name":"Leche","category":"dairy","measure":"ml"}`),
    ] {
      expect elena.put(path, body).status() == 200
    }

    for line in ["norte arroz 32 1000 g", "centro leche 20 1000 ml", "centro arroz 30 1000 g"] {
      _ = post_one(elena, "2026-12-08", line)
    }

    expect elena.post("/cities/puebla/weeks/2026-12-07/publish", "").status() == 201
    scene(elena, contributor("ana"))
  })
}

// Posts a price that's written as in "centro leche 22 1 l", and returns its id.
pub fn post_one(client: TestClient, date: Str, line: Str) -> Text {
  [store, product, price, size, unit] = line.words().list() else panic("a price has five words")
  shelf = "\"city\":\"puebla\",\"store\":\"{store}\",\"product\":\"{product}\""
  quote = "\"price\":{price},\"size\":{size},\"unit\":\"{unit}\""
  client.post("/prices", "\{{shelf},\"date\":\"{date}\",{quote}}").text_at("id")
}

// Returns the lines of a week's download, after its header.
pub fn left_in(client: TestClient, week: Str, query: Str = "") -> List<Text> {
  sheet = client.get("/cities/puebla/weeks/{week}/sheet{query}")
  expect sheet.status() == 200 and sheet.body.starts_with("\u{feff}")
  lines = sheet.body.lines()
  expect lines[0] == "store,product,name,last_price,last_size,date,price,size,unit"
  lines[1..].map(line => "{line}")
}

pub const sheet_a = """
  store,product,date,price,size,unit,notas
  centro,arroz,15/12/2026,$30.00,0.9,kg,"bolsa nueva, más chica"
  centro,leche,2026-12-15,22,1,l,
  norte,arroz,,,,g,agotado
  """

pub fn send_to(client: TestClient, week_path: Str, file: Str) -> Reply {
  client.with_header("content-type", "text/csv").call_with_bytes("POST", "{week_path}/sheet", file)
}

pub fn send(client: TestClient, file: Str) -> Reply { send_to(client, this_week, file) }

// Returns how many of an accepted sheet's rows were posted, repeated and blank.
pub fn counts(reply: Reply) -> (Int, Int, Int) {
  expect reply.status() == 200
  (reply.int_at("posted"), reply.int_at("repeated"), reply.int_at("blank"))
}

// Returns an accepted sheet's `not_counted` and `suspicious` rows, as in "[2,4] []".
pub fn warnings(reply: Reply) -> Text {
  "{reply.json_at("not_counted")} {reply.json_at("suspicious")}"
}

pub fn price_count(client: TestClient) -> Int {
  client.get("{this_week}/prices").int_at("items.size")
}

pub fn drafted_index(elena: TestClient) -> Text {
  elena.get("{this_week}/draft").json_at("summary.index")
}
