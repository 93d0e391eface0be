import tasks
import server/scenarios { Reply, TestClient, anonymous, start }
import ./newsroom {
  add_city, index_after, indexes, post_prices, publish_week, set_basket, week_of, weekly,
  with_puebla,
}
import ./state { ClosedWeek }

with scenarios

fn rice_and_milk(rice: Str, milk: Str) -> List<Text> {
  ["centro rice {rice} 1000", "centro milk {milk} 1000"]
}

const first = week_of("2026-11-02")
const seventh = week_of("2026-12-21")

// Runs a scene in which Puebla has published six weeks, up to 2026-12-14. The week of 2026-11-23
// has no figure, and the one after it was passed over.
fn with_six_weeks(scene: fn(TestClient)) {
  with_puebla(basket: "dairy 1, grains 1", min_coverage: 75, (elena, _) => {
    usual = rice_and_milk("30", "20")
    expect indexes(elena, [usual, usual, rice_and_milk("33", "20"), ["centro rice 33 1000"]], first)
      == ["null", "100.000", "105.000", "null"]
    expect indexes(elena, [rice_and_milk("35", "22")], week_of("2026-12-07")) == ["113.333"]
    set_basket(elena, "dairy 1, grains 3")
    expect indexes(elena, [rice_and_milk("35", "19.80")], week_of("2026-12-14")) == ["110.500"]
    scene(elena)
  })
}

const seventh_prices: [Str] = ["centro rice 36 1000", "centro milk 21 1000"]

// The answer and the stamp are as the server gave them before there was a `since`.
test "a week that's asked for without since is as it always was, and so is a draft's stamp" {
  with_six_weeks(elena => {
    for query in ["", "?other=1", "?other=%zz", "?%ff=1", "?since.x=1"] {
      expect anonymous().get("/cities/puebla/weeks/2026-12-07{query}").body
        == `{"city":"puebla","week":"2026-12-07","matched":2,"min_matches":1,"coverage":100,`
          + `"min_coverage":75,"index":113.333,"change":8.333,"percent_change":7.937,`
          + `"contributions":[{"category":"dairy","weight":1,"matched":1,"points":5.000},`
          + `{"category":"grains","weight":1,"matched":1,"points":3.333}]}`
    }

    _ = post_prices(elena, seventh, seventh_prices)
    expect elena.get("/cities/puebla/weeks/2026-12-21/draft").text_at("stamp")
      == "5c528d7d74b0bd08fb9e4894456dd2b7"
  })
}

test "the list of weeks and a draft ignore since, and publishing refuses it" {
  query = each("?since=2026-11-09", "?since=ayer")
  with_six_weeks(elena => {
    expect anonymous().get("/cities/puebla/weeks{query}").body
      == anonymous().get("/cities/puebla/weeks").body

    _ = post_prices(elena, seventh, seventh_prices)
    path = "/cities/puebla/weeks/2026-12-21"
    drafted = elena.get("{path}/draft")
    expect elena.get("{path}/draft{query}").body == drafted.body
    expect elena.post("{path}/publish{query}", "").status() == 400
    expect elena.post("{path}/publish", "").body == drafted.json_at("summary")
  })
}

fn week_since(week: Str, since: Str, city: Str = "puebla") -> Reply {
  anonymous().get("/cities/{city}/weeks/{week}?since={since}")
}

// Returns an answer's change and its percentage, and then each category with its weight, its
// matches and its points.
fn figures(reply: Reply) -> Text {
  lines = List.filled_by(reply.int_at("contributions.size"), at => {
    numbers =
      ["weight", "matched", "points"].map(name => reply.json_at("contributions.{at}.{name}"))
    "{reply.text_at("contributions.{at}.category")} {numbers.join(" ")}"
  })

  "{reply.json_at("change")} {reply.json_at("percent_change")}%: {lines.join(", ")}"
}

test "anyone gets a week's usual answer with the change since an earlier week" {
  with_six_weeks(_ => {
    expect week_since("2026-12-07", "2026-11-09").body
      == `{"city":"puebla","week":"2026-12-07","since":"2026-11-09","matched":2,"min_matches":1,`
        + `"coverage":100,"min_coverage":75,"index":113.333,"change":13.333,"percent_change":13.333,`
        + `"contributions":[{"category":"dairy","weight":1,"matched":1,"points":5.000},`
        + `{"category":"grains","weight":1,"matched":1,"points":8.333}]}`
  })
}

test "the percentage is of the published indexes, so it may differ from the weekly one" {
  with_six_weeks(_ => {
    expect figures(week_since("2026-12-07", "2026-11-16"))
      == "8.333 7.936%: dairy 1 1 5.000, grains 1 1 3.333"
    expect figures(anonymous().get("/cities/puebla/weeks/2026-12-07"))
      == "8.333 7.937%: dairy 1 1 5.000, grains 1 1 3.333"
  })
}

test "points add up across new weights, and leave out the earlier week's own" {
  with_six_weeks(_ => {
    expect figures(week_since("2026-12-14", "2026-11-16"))
      == "5.500 5.238%: dairy 1 1 2.167, grains 3 1 3.333"
    expect figures(week_since("2026-12-14", "2026-12-07"))
      == "-2.833 -2.500%: dairy 1 1 -2.833, grains 3 1 0.000"
  })
}

test "a week with no figure is named, or the earlier of two, and no other stands in" {
  with_six_weeks(_ => {
    for (week, since, named) in [
      ("2026-12-14", "2026-11-23", "2026-11-23"),
      ("2026-12-14", "2026-11-30", "2026-11-30"),
      ("2026-12-14", "2025-12-15", "2025-12-15"),
      ("2026-11-23", "2026-11-09", "2026-11-23"),
      ("2026-11-23", "2026-11-02", "2026-11-02"),
      ("2026-11-23", "2026-10-26", "2026-10-26"),
    ] {
      refused = week_since(week, since)
      expect refused.status() == 409 and refused.text_at("error") == "no_figure"
      expect refused.text_at("message") == "the week of {named} has no published figure"
    }
  })
}

test "since has to be a Monday before the week, whether or not that's published" {
  with_six_weeks(_ => {
    for since in ["2026-11-10", "2026-12-14", "2026-12-21", "ayer", "", "2026-02-30", "%zz"] {
      for city in ["puebla", "nowhere"] {
        refused = week_since("2026-12-14", since, city)
        expect refused.status() == 400 and refused.text_at("field") == "since"
      }
    }
  })
}

test "an unknown city or an unpublished week isn't found, even if since has no figure" {
  with_six_weeks(_ => {
    for since in ["2026-11-09", "2026-11-23"] {
      expect week_since("2026-12-14", since, "nowhere").status() == 404
      expect week_since("2026-11-30", since).status() == 404
      expect week_since("2026-12-21", since).status() == 404
    }
  })
}

test "an answer comes from published weeks alone, and outlasts later ones and a restart" {
  with_six_weeks(elena => {
    answer = week_since("2026-12-14", "2026-11-16").body
    _ = post_prices(elena, seventh, seventh_prices)
    set_basket(elena, "dairy 7, grains 1")
    expect week_since("2026-12-21", "2026-11-09").status() == 404
    expect week_since("2026-12-14", "2026-11-16").body == answer

    expect elena.post("/cities/puebla/weeks/2026-12-21/publish", "").status() == 201
    expect week_since("2026-12-21", "2026-11-09").status() == 200
    expect week_since("2026-12-14", "2026-11-16").body == answer

    start([])
    expect week_since("2026-12-14", "2026-11-16").body == answer
  })
}

test "half a thousandth of a percent goes away from zero, and another city's weeks don't count" {
  with_six_weeks(elena => {
    add_city(elena, "leon")
    weeks = ["1000", "800", "800.02", "799.98"].map(price => rice_and_milk(price, price))
    expect indexes(elena, weeks, first, city: "leon")[1] == "80.000"
    expect figures(week_since("2026-11-16", "2026-11-09", "leon"))
      == "0.002 0.003%: dairy 1 1 0.001, grains 3 1 0.001"
    expect figures(week_since("2026-11-23", "2026-11-09", "leon"))
      == "-0.002 -0.003%: dairy 1 1 0.000, grains 3 1 -0.002"
    expect figures(week_since("2026-12-14", "2026-11-16"))
      == "5.500 5.238%: dairy 1 1 2.167, grains 3 1 3.333"
  })
}

test "there's no percentage of an index of 0.000, and a huge one of 0.001" {
  with_six_weeks(elena => {
    add_city(elena, "leon")
    weeks = ["10000", "0.01", "0.10", "100000"].map(price => {
      rice_and_milk(price, price).map(line => "{line}: accept")
    })

    expect indexes(elena, weeks, first, city: "leon") == ["null", "0.000", "0.001", "1000.000"]
    expect figures(week_since("2026-11-23", "2026-11-09", "leon"))
      == "1000.000 null%: dairy 1 1 250.000, grains 3 1 750.000"
    expect week_since("2026-11-23", "2026-11-16", "leon").json_at("percent_change")
      == "99999900.000"
  })
}

test "a category that has left the basket is listed last if the rest wouldn't add up without it" {
  with_six_weeks(elena => {
    set_basket(elena, "grains 1")
    _ = indexes(elena, [rice_and_milk("38.50", "19.80")], seventh)
    answer = week_since("2026-12-21", "2026-11-16")
    expect figures(answer) == "16.550 15.762%: grains 1 1 14.383, dairy 0 0 2.167"
    expect figures(week_since("2026-12-21", "2026-12-14")) == "11.050 10.000%: grains 1 1 11.050"

    // When it comes back, it has the points of the weeks that it was in.
    set_basket(elena, "dairy 1, grains 1")
    _ = indexes(elena, [rice_and_milk("38.50", "23.76")], seventh + 1)
    expect figures(week_since("2026-12-28", "2026-11-16"))
      == "28.705 27.338%: dairy 1 1 14.322, grains 1 1 14.383"
    expect week_since("2026-12-21", "2026-11-16").body == answer.body
  })
}

test "a figure that an earlier version published for the year 0 can still be compared with" {
  var weeks = ClosedWeeks()
  (since, week) = (Week(Date.of(0, 1, 10) else panic("that's a date")), Week(newsroom.date_in(0)))
  for (monday, change) in [(since, Points(0)), (week, Points(5))] {
    grains = Contribution { category: "grains", weight: 1, matched: 1, points: change }
    figure = Figure { index: 100 + change, change, percent_change: 0, contributions: [grains] }
    weeks.put(("puebla", monday), ClosedWeek { matched: 1, min_matches: 1, figure })
  }

  span = between(weeks, "puebla", since, week)
  expect span.change == 5 and span.contributions.map(one => one.points) == [5]
}

// Returns the categories that are listed for a week that has only grains, given each one's total.
fn listed_for(totals: List<(Text, Points)>) -> List<Text> {
  grains = Contribution { category: "grains", weight: 1, matched: 1, points: 0 }
  contributions([grains], Map.of_pairs(totals)).map(one => one.category)
}

test listed_for {
  [("grains", 0)]                             => ["grains"]
  [("dairy", 0), ("grains", 5)]               => ["grains"]
  [("dairy", 2), ("meat", -2), ("grains", 5)] => ["grains"]
  [("meat", -2), ("fruit", 0), ("grains", 5), ("dairy", 0.001)] => ["grains", "dairy", "meat"]
}

// This has a short history of its own, so that the race is tried in more orders.
test "readers who race with publishing get a whole answer or none" {
  with_puebla(basket: "dairy 1, grains 1", (elena, _) => {
    _ = indexes(
      elena,
      [rice_and_milk("30", "20")] + weekly("centro rice", ["30 1000", "33 1000"]),
      first,
    )
    _ = post_prices(elena, first + 3, ["centro rice 36 1000", "centro milk 21 1000"])
    replies = simulate(only: [], () => tasks.map_index(3, caller => match caller {
      0 => publish_week(elena, first + 3)
      1 => week_since("2026-11-23", "2026-11-09")
      else => week_since("2026-11-16", "2026-11-09")
    }))

    expect replies[0].status() == 201
    expect replies[1].status() == 404
      or figures(replies[1]) == "12.500 12.500%: dairy 1 1 2.500, grains 1 1 10.000"
    expect figures(replies[2]) == "10.000 10.000%: dairy 1 0 5.000, grains 1 1 5.000"
  })
}
