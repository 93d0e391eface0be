import json
import server/scenarios { anonymous }
import ./chain
import ./newsroom {
  date_in, index_after, post_prices, publish_week, set_basket, set_min_coverage, week_path,
  with_puebla,
}
import ./state { ClosedWeek }

with scenarios

test "readers get a week's index and contributions once it's published" {
  with_puebla(min_matches: 2, (elena, ana) => {
    expect index_after(elena, 0, ["centro milk 25 1000", "centro rice 30 1000"]) == "null"
    _ = post_prices(ana, 1, ["centro milk 30 1000", "centro rice 27 1000"])
    drafted = elena.get("{week_path(1)}/draft").json_at("summary")
    expect anonymous().get(week_path(1)).status() == 404

    expect publish_week(elena, 1).body == drafted
    expect anonymous().get(week_path(1)).body
      == `{"city":"puebla","week":"2027-01-11","matched":2,"min_matches":2,"coverage":100,`
        + `"min_coverage":0,"index":97.500,"change":-2.500,"percent_change":-2.500,"contributions":[`
        + `{"category":"dairy","weight":1,"matched":1,"points":5.000},`
        + `{"category":"grains","weight":3,"matched":1,"points":-7.500}]}`

    newest = anonymous().get("/cities/puebla/weeks?limit=1")
    expect newest.json_at("items") == "[{drafted}]"
    older = anonymous().get("/cities/puebla/weeks?from={newest.text_at("next")}")
    expect older.text_at("items.0.week") == "2027-01-04"
  })
}

test "a week with too few matches shows readers no figure, and its changes count in the next" {
  with_puebla(min_matches: 2, (elena, _) => {
    _ = index_after(elena, 0, ["centro milk 20 1000", "norte milk 20 1000"])
    _ = index_after(elena, 1, [
      "centro milk 24 1000",
      "gourmet milk 50 1000",
      "gourmet rice 50 1000",
    ])
    expect anonymous().get(week_path(1)).body
      == `{"city":"puebla","week":"2027-01-11","matched":1,"min_matches":2,"coverage":25,`
        + `"min_coverage":0,"index":null,"change":null,"percent_change":null,"contributions":[]}`

    // Centro's rise of a fifth counts now, beside the new store's steady price.
    expect index_after(elena, 2, ["centro milk 24 1000", "gourmet milk 50 1000"]) == "109.545"
    expect anonymous().get(week_path(2)).json_at("change") == "9.545"
  })
}

test "new weights and new minimums leave published weeks alone" {
  with_puebla((elena, _) => {
    _ = index_after(elena, 0, ["centro milk 20 1000", "centro rice 20 1000"])
    _ = index_after(elena, 1, ["centro milk 24 1000", "centro rice 20 1000"])
    published = anonymous().get("/cities/puebla/weeks").body
    set_basket(elena, "dairy 9, grains 1")
    expect elena.put("/cities/puebla", `{"name":"Puebla","min_matches":3}`).status() == 200
    set_min_coverage(elena, 100)
    expect anonymous().get("/cities/puebla/weeks").body == published
  })
}

test "a week that was published before coverage was measured keeps its figure, and shows none" {
  figure = chain.Figure { index: 140, change: 40, percent_change: 40, contributions: [] }
  closed = ClosedWeek { matched: 1, min_matches: 1, figure }
  expect json.encode(summaries.reply("puebla", date_in(0), closed))
    .contains(`"coverage":null,"min_coverage":null,"index":140.000`)
}
