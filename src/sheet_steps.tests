// Steps that the tests of the price sheet share.
import server/scenarios { Reply, TestClient }
import ./newsroom { day, post_price, publish_week, put_product, week_of, with_puebla }

pub const this_week = "/cities/puebla/weeks/2026-12-14"

// Runs a scene in which the week of 2026-12-07 is published. The beans' name has a comma, which a
// download has to quote, and the prices are posted out of the order that it lists them in.
pub fn with_first_week(scene: fn(TestClient, TestClient)) {
  with_puebla(basket: "dairy 1, grains 1", min_coverage: 75, (elena, ana) => {
    put_product(elena, "beans", "grains", "g", name: "Frijol, negro")
    for line in ["norte beans 32 1000", "centro milk 20 1000", "centro beans 30 1000"] {
      expect post_price(elena, day("2026-12-08"), line).status() == 201
    }

    expect publish_week(elena, week_of("2026-12-07")).status() == 201
    scene(elena, ana)
  })
}

// Returns the lines of a week's download, after its header.
pub fn left_in(client: TestClient, week: Str, query: Str = "") -> List<Text> {
  sheet = client.get("/cities/puebla/weeks/{week}/sheet{query}")
  expect sheet.status() == 200 and sheet.body.starts_with("\u{feff}")
  lines = sheet.body.lines()
  expect lines[0] == "store,product,name,last_price,last_size,date,price,size,unit"
  lines[1..].map(line => "{line}")
}

pub const sheet_a = """
  store,product,date,price,size,unit,notas
  centro,beans,15/12/2026,$30.00,0.9,kg,"bolsa nueva, más chica"
  centro,milk,2026-12-15,22,1,l,
  norte,beans,,,,g,agotado
  """

pub fn send_to(client: TestClient, week_path: Str, file: Str) -> Reply {
  client.with_header("content-type", "text/csv").call_with_bytes("POST", "{week_path}/sheet", file)
}

pub fn send(client: TestClient, file: Str) -> Reply { send_to(client, this_week, file) }

// Returns how many of an accepted sheet's rows were posted, repeated and blank.
pub fn counts(reply: Reply) -> (Int, Int, Int) {
  expect reply.status() == 200
  (reply.int_at("posted"), reply.int_at("repeated"), reply.int_at("blank"))
}

// Returns an accepted sheet's `not_counted` and `suspicious` rows, as in "[2,4] []".
pub fn warnings(reply: Reply) -> Text {
  "{reply.json_at("not_counted")} {reply.json_at("suspicious")}"
}

pub fn price_count(client: TestClient) -> Int {
  client.get("{this_week}/prices").int_at("items.size")
}

pub fn drafted_index(elena: TestClient) -> Text {
  elena.get("{this_week}/draft").json_at("summary.index")
}
