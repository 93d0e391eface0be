import server/scenarios { anonymous }
import ./newsroom { give_verdict, index_after, post_prices, publish_week, week_path, with_puebla }

with scenarios

fn listed() -> scenarios.Reply { anonymous().get("/cities/puebla/shrinks") }

test "a smaller package at the same price raises the index, and is listed once it's published" {
  with_puebla(min_matches: 1, (elena, ana) => {
    _ = index_after(elena, 0, ["centro rice 30 1000"])
    _ = post_prices(ana, 1, ["centro rice 30 900"])
    drafted = elena.get("{week_path(1)}/draft")
    expect listed().int_at("items.size") == 0

    expect publish_week(elena, 1).json_at("index") == "111.111"
    expect index_after(elena, 2, ["centro rice 30 900"]) == "111.111"
    expect listed().json_at("items") == drafted.json_at("shrinks")
    expect listed().json_at("items")
      == `[{"date":"2027-01-11","store":"centro","store_name":"CENTRO","product":"rice",`
        + `"product_name":"RICE","unit":"g","before":{"price":30.00,"size":1000.000},`
        + `"after":{"price":30.00,"size":900.000},"unit_price_ratio":"10/9"}]`
  })
}

test "a package that vanishes and comes back smaller is caught" {
  with_puebla(min_matches: 1, (elena, _) => {
    _ = index_after(elena, 0, ["centro rice 30 1000", "centro milk 25 1000"])
    expect index_after(elena, 1, ["centro milk 25 1000"]) == "100.000"
    expect index_after(elena, 5, ["centro rice 30 800", "centro milk 25 1000"]) == "118.750"
    expect listed().text_at("items.0.unit_price_ratio") == "5/4"
  })
}

test "a shrink in a week with no figure is listed then, and only then" {
  with_puebla(min_matches: 2, (elena, _) => {
    _ = index_after(elena, 0, ["centro rice 30 1000", "centro milk 25 1000"])
    expect index_after(elena, 1, ["centro rice 30 800"]) == "null"
    expect index_after(elena, 2, ["centro rice 30 800", "centro milk 25 1000"]) == "118.750"
    expect listed().int_at("items.size") == 1 and listed().text_at("items.0.date") == "2027-01-11"
  })
}

test "no brand is named for another store's size, or for a price that's rejected or restarted" {
  with_puebla(min_matches: 1, (elena, ana) => {
    _ = index_after(elena, 0, ["centro rice 30 1000", "centro milk 25 1000"])
    ids = post_prices(ana, 1, ["centro rice 30 900", "centro milk 25 900", "norte rice 30 900"])
    _ = give_verdict(elena, ids[0], "reject")
    _ = give_verdict(elena, ids[1], "restart")
    expect publish_week(elena, 1).status() == 201
    expect listed().int_at("items.size") == 0
  })
}
