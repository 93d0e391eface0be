import server/scenarios { TestClient, anonymous }
import ./newsroom {
  date_in, give_verdict, index_after, indexes, put_product, milk_and_ham, set_basket, weekly,
  post_price, post_prices, publish_week, set_basket, week_path, with_puebla,
}

with scenarios

fn listed(query: Str = "") -> scenarios.Reply { anonymous().get("/cities/puebla/shrinks{query}") }

test "a smaller package at the same price raises the index, and is listed once it's published" {
  with_puebla((elena, ana) => {
    _ = index_after(elena, 0, ["centro rice 30 1000"])
    _ = post_prices(ana, 1, ["centro rice 30 900"])
    drafted = elena.get("{week_path(1)}/draft")
    expect listed().int_at("items.size") == 0

    expect publish_week(elena, 1).json_at("index") == "111.111"
    expect index_after(elena, 2, ["centro rice 30 900"]) == "111.111"
    expect listed().json_at("items") == drafted.json_at("shrinks")
    expect listed().json_at("items")
      == `[{"date":"2027-01-11","store":"centro","store_name":"CENTRO","product":"rice",`
        + `"product_name":"RICE","unit":"g","before":{"price":30.00,"size":1000.000},`
        + `"after":{"price":30.00,"size":900.000},"unit_price_ratio":"10/9"}]`
  })
}

// Runs a scene in which centro's milk shrank in the second week, and norte's in the third.
fn with_two_shrinks(scene: fn(TestClient)) {
  with_puebla(basket: "dairy 1", min_coverage: 75, (elena, _) => {
    expect indexes(elena, [
      ["centro milk 20 1000", "norte milk 20 1000"],
      ["centro milk 20 900", "norte milk 20 1000"],
      ["centro milk 20 900", "norte milk 20 800"],
    ]) == ["null", "105.409", "117.851"]
    scene(elena)
  })
}

// Returns the store and the fraction of a page's only shrink.
fn only_shrink(page: scenarios.Reply) -> Text {
  expect page.int_at("items.size") == 1
  "{page.text_at("items.0.store")} {page.text_at("items.0.unit_price_ratio")}"
}

test "shrinks are read newest first, in pages of 1 to 500" {
  with_two_shrinks(_ => {
    newest = listed("?limit=1")
    expect only_shrink(newest) == "norte 5/4"
    older = listed("?limit=1&from={newest.text_at("next")}")
    expect only_shrink(older) == "centro 10/9" and older.json_at("next") == "null"
    expect [500, 0, 501].map(limit => listed("?limit={limit}").status()) == [200, 400, 400]
  })
}

test "renaming a product or a store changes the names in its shrinks, and nothing else" {
  with_two_shrinks(elena => {
    (shrinks, weeks) = (listed().body, anonymous().get("/cities/puebla/weeks").body)
    put_product(elena, "milk", "dairy", "ml", name: "Leche entera")
    expect elena.put("/cities/puebla/stores/norte", `{"name":"Mercado Norte"}`).status() == 200

    expect shrinks.count("MILK") == 2 and shrinks.count("NORTE") == 1
    expect listed().body
      == shrinks.replace("MILK", "Leche entera").replace("NORTE", "Mercado Norte")
    expect anonymous().get("/cities/puebla/weeks").body == weeks
  })
}

test "a package that vanishes and comes back smaller is caught" {
  with_puebla((elena, _) => {
    _ = index_after(elena, 0, ["centro rice 30 1000", "centro milk 25 1000"])
    expect index_after(elena, 1, ["centro milk 25 1000"]) == "100.000"
    expect index_after(elena, 5, ["centro rice 30 800", "centro milk 25 1000"]) == "118.750"
    expect listed().text_at("items.0.unit_price_ratio") == "5/4"
  })
}

test "a shrink in a week with no figure is listed then, and only then" {
  with_puebla(min_matches: 2, (elena, _) => {
    _ = index_after(elena, 0, ["centro rice 30 1000", "centro milk 25 1000"])
    expect index_after(elena, 1, ["centro rice 30 800"]) == "null"
    expect index_after(elena, 2, ["centro rice 30 800", "centro milk 25 1000"]) == "118.750"
    expect listed().int_at("items.size") == 1 and listed().text_at("items.0.date") == "2027-01-11"
  })
}

test "a product whose category has left the basket is still reviewed, and its shrink is listed" {
  with_puebla(basket: "dairy 1, meat 1", min_coverage: 75, (elena, ana) => {
    _ = indexes(elena, [milk_and_ham, milk_and_ham])
    set_basket(elena, "dairy 1")
    ids = post_prices(ana, 2, ["centro milk 20 1000", "centro ham 20 500"])
    refused = publish_week(elena, 2)
    expect refused.status() == 409 and refused.text_at("error") == "needs_review"

    _ = give_verdict(elena, ids[1], "accept")
    published = publish_week(elena, 2)
    expect published.json_at("index") == "100.000" and published.int_at("matched") == 1
    expect only_shrink(listed()) == "centro 2/1" and listed().text_at("items.0.product") == "ham"
  })
}

test "no brand is named for another store's size, or for a price that's rejected or restarted" {
  with_puebla((elena, ana) => {
    _ = index_after(elena, 0, ["centro rice 30 1000", "centro milk 25 1000"])
    ids = post_prices(ana, 1, ["centro rice 30 900", "centro milk 25 900", "norte rice 30 900"])
    _ = give_verdict(elena, ids[0], "reject")
    _ = give_verdict(elena, ids[1], "restart")
    expect publish_week(elena, 1).status() == 201
    expect listed().int_at("items.size") == 0
  })
}

test "a smaller package that starts on offer is listed once, when its price gets back" {
  has_figures = each(true, false)
  with_puebla(min_matches: if has_figures { 1 } else { 2 }, (elena, ana) => {
    var found = indexes(elena, weekly("centro rice", ["30 1000", "27 900", "29 900"]))
    _ = post_price(ana, date_in(3, 2), "centro rice 30 900")
    drafted = elena.get("{week_path(3)}/draft")
    expect listed().int_at("items.size") == 0

    found.push(index_after(elena, 3, []))
    found.push(index_after(elena, 4, ["centro rice 31 900"]))
    if has_figures {
      expect found == ["null", "100.000", "107.407", "111.111", "114.815"]
    }

    expect listed().json_at("items") == drafted.json_at("shrinks")
    expect listed().json_at("items")
      == `[{"date":"2027-01-27","store":"centro","store_name":"CENTRO","product":"rice",`
        + `"product_name":"RICE","unit":"g","before":{"price":30.00,"size":1000.000},`
        + `"after":{"price":30.00,"size":900.000},"unit_price_ratio":"10/9"}]`
  })
}

test "a package is watched for eight calendar weeks, from any day to any day" {
  (weeks, shrinks) = each((8, 1), (9, 0))
  (first_day, last_day) = each((0, 6), (6, 0))
  with_puebla((elena, ana) => {
    _ = index_after(elena, -3, ["centro rice 30 1000"])
    _ = post_price(ana, date_in(-2, first_day), "centro rice 27 900")
    _ = index_after(elena, -2, [])
    _ = post_price(ana, date_in(weeks - 2, last_day), "centro rice 30 900")
    _ = index_after(elena, weeks - 2, [])
    expect listed().int_at("items.size") == shrinks
  })
}

test "another size ends a watch" {
  with_puebla((elena, _) => {
    _ = indexes(elena, weekly("centro rice", ["30 1000", "27 900", "28 950", "30 950"]))
    expect listed().int_at("items.size") == 0
  })
}

test "a restart ends a watch, and doesn't start one" {
  restarted_in = each(1, 2)
  with_puebla((elena, ana) => {
    for week, price in ["30 1000", "27 900", "27 900", "30 900"] {
      id = post_prices(ana, week, ["centro rice {price}"])[0]
      if week == restarted_in { _ = give_verdict(elena, id, "restart") }
      _ = index_after(elena, week, [])
    }

    expect listed().int_at("items.size") == 0
  })
}

test "a still smaller package is judged against the one before it" {
  offer = each("24 800", "27 800")
  with_puebla((elena, _) => {
    _ = indexes(elena, weekly("centro rice", ["30 1000", "27 900", offer, "27 800", "30 800"]))
    expect listed().int_at("items.size") == 1
    expect listed().json_at("items.0.before") == `{"price":27.00,"size":900.000}`
    expect listed().json_at("items.0.after") == `{"price":27.00,"size":800.000}`
  })
}

test "a watch looks only at the price that counts for a week" {
  with_puebla((elena, ana) => {
    _ = indexes(elena, weekly("centro rice", ["30 1000", "27 900"]))
    ids = post_prices(ana, 2, ["centro rice 30 900", "centro rice 28 900", "centro rice 31 900"])
    _ = give_verdict(elena, ids[2], "reject")
    _ = index_after(elena, 2, ["norte rice 30 900"])
    expect listed().int_at("items.size") == 0
    _ = index_after(elena, 3, ["centro rice 30 900"])
    expect listed().int_at("items.size") == 1
  })
}

test "the end of a bonus pack can be counted without being listed" {
  with_puebla(basket: "dairy 1", (elena, _) => {
    expect indexes(elena, weekly("centro milk", [
      "30 1000", "30 1000", "30 1200", "30 1000: unlisted", "30 900",
    ])) == ["null", "100.000", "83.333", "100.000", "111.111"]
    expect listed().int_at("items.size") == 1
    expect listed().text_at("items.0.date") == "{date_in(4)}"
    expect listed().text_at("items.0.unit_price_ratio") == "10/9"
  })
}

test "unlisting a shrink changes the stamp, and can be undone until the week closes" {
  with_puebla((elena, ana) => {
    _ = indexes(elena, weekly("centro milk", ["30 1000", "30 1000", "30 1200"]))
    id = post_prices(ana, 3, ["centro milk 30 1000"])[0]
    publish = "{week_path(3)}/publish?stamp={elena.get("{week_path(3)}/draft").text_at("stamp")}"
    expect give_verdict(elena, id, "unlisted").text_at("review.verdict") == "unlisted"
    expect elena.post(publish, "").text_at("error") == "draft_changed"

    _ = give_verdict(elena, id, "accept")
    expect elena.post(publish, "").status() == 201
    expect give_verdict(elena, id, "unlisted").text_at("error") == "week_closed"
    expect listed().text_at("items.0.unit_price_ratio") == "6/5"
  })
}

test "a price that replaces an unlisted one is listed" {
  with_puebla((elena, _) => {
    _ = indexes(elena, weekly("centro milk", ["30 1000", "30 1000", "30 1200"]))
    _ = post_prices(elena, 3, ["centro milk 30 1000: unlisted"])
    _ = index_after(elena, 3, ["centro milk 30 900"])
    expect listed().int_at("items.size") == 1
    expect listed().text_at("items.0.unit_price_ratio") == "4/3"
  })
}

test "an unlisted price starts no watch, and ends one" {
  prices: List<Str> = each(
    ["30 1000", "27 900: unlisted", "30 900"],
    ["30 1000", "27 900", "30 900: unlisted", "31 900"],
    ["30 1000", "27 900", "28 900: unlisted", "30 900"],
  )

  with_puebla((elena, _) => {
    _ = indexes(elena, weekly("centro milk", prices))
    expect listed().int_at("items.size") == 0
  })
}
