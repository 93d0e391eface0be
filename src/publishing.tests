import server/scenarios { anonymous }
import ./newsroom {
  date_in, index_after, post_price, post_prices, publish_week, week_path, with_puebla,
}

with scenarios

test "readers get a week's index and contributions once it's published" {
  with_puebla(min_matches: 2, (elena, ana) => {
    expect index_after(elena, 0, ["centro milk 25 1000", "centro rice 30 1000"]) == "null"
    _ = post_prices(ana, 1, ["centro milk 30 1000", "centro rice 27 1000"])
    drafted = elena.get("{week_path(1)}/draft").json_at("summary")
    expect anonymous().get(week_path(1)).status() == 404

    expect publish_week(elena, 1).body == drafted
    expect anonymous().get(week_path(1)).body
      == `{"city":"puebla","week":"2027-01-11","matched":2,"min_matches":2,"index":97.500,`
        + `"change":-2.500,"percent_change":-2.500,"contributions":[`
        + `{"category":"dairy","weight":1,"matched":1,"points":5.000},`
        + `{"category":"grains","weight":3,"matched":1,"points":-7.500}]}`

    newest = anonymous().get("/cities/puebla/weeks?limit=1")
    expect newest.json_at("items") == "[{drafted}]"
    older = anonymous().get("/cities/puebla/weeks?from={newest.text_at("next")}")
    expect older.text_at("items.0.week") == "2027-01-04"
  })
}

test "weeks are published once, in order, and after they've ended" {
  with_puebla(min_matches: 1, (elena, ana) => {
    for week in [0, 1, 4] { _ = post_prices(ana, week, ["centro milk 25 1000"]) }
    expect publish_week(elena, 1).text_at("message") == "publish the week of 2027-01-04 first"
    expect publish_week(elena, 0).status() == 201
    expect publish_week(elena, 0).text_at("error") == "week_closed"
    expect publish_week(elena, 4).text_at("error") == "earlier_week_open"
    expect publish_week(elena, 1).status() == 201
    expect publish_week(elena, 4).status() == 201
    expect publish_week(elena, 8).text_at("error") == "week_not_over"

    expect publish_week(elena, 3).text_at("error") == "week_closed"
    expect post_price(ana, date_in(3), "centro milk 25 1000").text_at("error") == "week_closed"
    expect post_price(ana, date_in(4, 6), "centro milk 25 1000").text_at("error") == "week_closed"
    expect post_price(ana, date_in(5), "centro milk 25 1000").status() == 201
  })
}

test "a shelf counts once a week, by its latest date and then its last post" {
  with_puebla(min_matches: 1, (elena, ana) => {
    _ = index_after(elena, 0, ["centro milk 100 1000"])
    for (day, price) in [(1, 101), (3, 102), (3, 103), (2, 104)] {
      expect post_price(ana, date_in(1, day), "centro milk {price} 1000").status() == 201
    }

    published = publish_week(elena, 1)
    expect published.int_at("matched") == 1 and published.json_at("index") == "103.000"
  })
}
