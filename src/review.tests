import server/scenarios { TestClient }
import ./newsroom { give_verdict, index_after, post_prices, publish_week, week_path, with_puebla }

with scenarios

fn suspicious(elena: TestClient, week: Int) -> scenarios.Reply {
  elena.get("{week_path(week)}/suspicious")
}

test "a suspicious price holds up its week until an editor decides" {
  (verdict, index) = each(
    ("accept", "200.000"),
    ("unlisted", "200.000"),
    ("reject", "100.000"),
    ("restart", "100.000"),
  )
  with_puebla((elena, ana) => {
    _ = index_after(elena, 0, ["centro milk 25 1000", "norte milk 25 1000"])
    id = post_prices(ana, 1, ["centro milk 100 1000", "norte milk 25 1000"])[0]
    listed = suspicious(elena, 1)
    expect listed.int_at("items.size") == 1 and listed.text_at("items.0.entry.id") == id
    expect listed.text_at("items.0.reason") == "price_jump"
    expect listed.json_at("items.0.previous") == `{"price":25.00,"size":1000.000}`
    expect publish_week(elena, 1).text_at("error") == "needs_review"

    expect give_verdict(ana, id, verdict).status() == 403
    expect give_verdict(elena, id, verdict).text_at("review.verdict") == verdict
    expect suspicious(elena, 1).int_at("items.size") == 0
    expect publish_week(elena, 1).json_at("index") == index
    expect give_verdict(elena, id, "reject").text_at("error") == "week_closed"
  })
}

test "rejecting a price uncovers the one before it, which may be suspicious too" {
  with_puebla((elena, ana) => {
    _ = index_after(elena, 0, ["centro milk 25 1000"])
    ids = post_prices(ana, 1, ["centro milk 30 1000", "centro milk 3 1000", "centro milk 26 1000"])
    expect suspicious(elena, 1).int_at("items.size") == 0
    _ = give_verdict(elena, ids[2], "reject")
    expect publish_week(elena, 1).text_at("error") == "needs_review"
    _ = give_verdict(elena, ids[1], "reject")
    expect publish_week(elena, 1).json_at("index") == "120.000"
  })
}

test "a restart gets past a typing error in a product's first price" {
  with_puebla((elena, ana) => {
    _ = index_after(elena, 0, ["centro milk 2500 1000"])
    ids = post_prices(ana, 1, ["centro milk 24 1000", "centro milk 25 1000"])
    _ = give_verdict(elena, ids[0], "restart")
    expect publish_week(elena, 1).int_at("matched") == 0
    expect index_after(elena, 2, ["centro milk 30 1000"]) == "120.000"
  })
}

test "a jump that's accepted in a week with no figure counts later, with no second review" {
  with_puebla(min_matches: 2, (elena, ana) => {
    _ = index_after(elena, 0, ["centro milk 25 1000", "norte milk 25 1000"])
    _ = give_verdict(elena, post_prices(ana, 1, ["centro milk 100 1000"])[0], "accept")
    expect publish_week(elena, 1).json_at("index") == "null"
    expect index_after(elena, 2, ["centro milk 100 1000", "norte milk 25 1000"]) == "200.000"
  })
}

test "a price is judged against closed weeks only, so publishing an earlier one can clear it" {
  with_puebla(basket: "dairy 1", min_coverage: 75, (elena, ana) => {
    _ = index_after(elena, 0, ["centro milk 20 1000"])
    _ = post_prices(ana, 1, ["centro milk 28 1000"])
    _ = post_prices(ana, 2, ["centro milk 40 1000"])
    listed = suspicious(elena, 2)
    expect listed.int_at("items.size") == 1 and listed.json_at("items.0.entry.price") == "40.00"
    expect listed.json_at("items.0.previous.price") == "20.00"

    expect publish_week(elena, 1).json_at("index") == "140.000"
    expect suspicious(elena, 2).json_at("items") == "[]"
    expect publish_week(elena, 2).json_at("index") == "200.000"
  })
}

test "a week whose prices were all rejected may be passed over" {
  with_puebla((elena, ana) => {
    _ = give_verdict(elena, post_prices(ana, -500, ["centro milk 25 1000"])[0], "reject")
    _ = post_prices(ana, 0, ["centro milk 25 1000"])
    expect publish_week(elena, 0).status() == 201
  })
}

test "an accepted price that the index can't hold is refused, and can be taken back" {
  with_puebla((elena, ana) => {
    _ = index_after(elena, 0, ["centro milk 0.01 1000000"])
    id = post_prices(ana, 1, ["centro milk 100000 0.001"])[0]
    _ = give_verdict(elena, id, "accept")
    expect publish_week(elena, 1).text_at("error") == "out_of_range"
    _ = give_verdict(elena, id, "restart")
    expect publish_week(elena, 1).status() == 201
  })
}
