import tasks
import server/scenarios { TestClient, anonymous, kill, start }
import ./newsroom { with_puebla }

with scenarios

const milk = `{"city":"puebla","store":"centro","product":"milk","date":"2027-01-10","price":28.50,"size":0.946,"unit":"l"}`

const first_week = "/cities/puebla/weeks/2027-01-04/prices"

test "a price is saved in its product's measure, under the Monday of its week" {
  with_puebla((_, ana) => {
    posted = ana.post("/prices", milk)
    expect posted.status() == 201
    expect posted.contains(`"price":28.50,"size":946.000,"unit":"ml"`)
    expect ana.post("/prices", milk.replace("01-10", "01-11")).status() == 201

    kill()
    start([])
    expect ana.get(first_week).json_at("items") == "[{posted.body}]"
    expect ana.get("/cities/puebla/weeks/2027-01-11/prices").int_at("items.size") == 1
    expect ana.get("/cities/puebla/weeks/2027-01-05/prices").status() == 404
    expect anonymous().get(first_week).status() == 401
  })
}

test "a bad price is refused, and the reply names the field" {
  with_puebla((_, ana) => {
    for (good, bad, field) in [
      ("puebla", "leon", "city"),
      ("centro", "nowhere", "store"),
      ("milk", "caviar", "product"),
      ("2027-01-10", "2027-03-02", "date"),
      ("2027-01-10", "2027-02-30", "date"),
      ("2027-01-10", "0000-01-01", "date"),
      ("28.50", "0", "price"),
      ("28.50", "28.505", "price"),
      ("28.50", "100000.01", "price"),
      ("0.946", "0", "size"),
      ("0.946", "1000.001", "size"),
      (`"l"`, `"kg"`, "unit"),
    ] {
      refused = ana.post("/prices", milk.replace(good, bad))
      expect (refused.status(), refused.text_at("field")) == (400, field)
    }

    expect ana.get(first_week).int_at("items.size") == 0
  })
}

test "a date before 1900 is refused, alone or in a sheet" {
  with_puebla((_, ana) => {
    for date in ["0026-11-02", "0001-01-01", "1899-12-31"] {
      refused = ana.post("/prices", milk.replace("2027-01-10", date))
      expect refused.status() == 400 and refused.text_at("field") == "date"
    }

    sheet = "store,product,date,price,size,unit\ncentro,milk,1899-12-31,20,1,l"
    refused = ana.post("/cities/puebla/weeks/1899-12-25/sheet", sheet, :text)
    expect refused.status() == 400 and refused.text_at("error") == "bad_rows"
    expect refused.int_at("rows.0.row") == 2 and refused.text_at("rows.0.field") == "date"

    expect ana.post("/prices", milk.replace("2027-01-10", "1900-01-01")).status() == 201
  })
}

fn post_once(client: TestClient, key: Int) -> scenarios.Reply {
  client.with_header("idempotency-key", "key-{key}").post("/prices", milk)
}

test "whatever fails, an acknowledged price is kept and a retry doesn't save it twice" {
  with_puebla((_, ana) => {
    replies = simulate(() => tasks.map_index(3, key => post_once(ana, key)))
    saved = ana.get(first_week)
    for posted in replies {
      if posted.end is :status(201) { expect saved.contains(posted.text_at("id")) }
    }

    expect tasks.map_index(3, key => post_once(ana, key).status()) == [201, 201, 201]
    expect ana.get(first_week).int_at("items.size") == 3
  })
}
