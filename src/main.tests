// Tests that find every route by themselves.
import server/access_test { Customer }
import server/request_search
import server/scenarios
import ./newsroom { contributor, editor, sign_up, with_server }

with scenarios

// The newsroom shares all of its data, so these tests are about roles.
fn set_up_newsroom(name: Str) -> Customer {
  (elena, reporter, reader) = (editor(), contributor(name), sign_up("{name}-reader"))
  newsroom.add_catalog(elena)
  newsroom.add_city(elena, "puebla")

  // This runs twice on one server, so it goes on from the weeks that are closed.
  closed = elena.get("/cities/puebla/weeks").int_at("items.size")
  for week in closed..closed + 3 {
    _ = newsroom.post_prices(reporter, week, ["centro milk 25 {1000 - 10 * week}"])
    expect elena.get("{newsroom.week_path(week)}/draft").status() == 200
    expect newsroom.publish_week(elena, week).status() == 201
  }

  since = newsroom.date_in(closed + 1)
  expect reader.get("{newsroom.week_path(closed + 2)}?since={since}").status() == 200

  in_each_unit = [
    "milk 30 1000 ml", "milk 30 1 l", "rice 30 1000 g", "rice 30 1 kg", "eggs 30 12 piece",
  ]
  for line in in_each_unit { _ = newsroom.post_prices(reporter, 7, ["centro {line}"]) }

  sheet = "store,product,date,price,size,unit\nnorte,rice,22/2/2027,30,1,kg\nnorte,milk,,,,ml"
  expect reporter.post("{newsroom.week_path(7)}/sheet", sheet, :text).status() == 200

  for verdict in ["accept", "reject", "restart", "unlisted"] {
    ids = newsroom.post_prices(reporter, 7, ["centro milk 250 1000", "centro milk 260 1000"])
    expect elena.get("{newsroom.week_path(7)}/suspicious").status() == 200
    expect newsroom.give_verdict(elena, ids[0], verdict).status() == 200
  }

  Customer {
    people: [elena, reporter, reader],
    refused: [
      (reader, "PUT POST /* except /join /login /logout /password"),
      (reader, "/cities/:city/weeks/:week/* except /cities/:city/weeks/:week"),
      (reader, "/members/*"),
      (reporter, "/members/*"),
      (reporter, "PUT /cities/:city"),
      (reporter, "PUT /basket"),
      (reporter, "/prices/:id/review"),
      (
        reporter,
        "/cities/:city/weeks/:week/* except /cities/:city/weeks/:week /cities/:city/weeks/:week/prices /cities/:city/weeks/:week/sheet",
      ),
    ],
  }
}

test "each route refuses those whose role is too low" {
  set_time_limit(5m)
  access_test.run(with_server, set_up_newsroom, [:shared("/*")])
}

test "no sequence of requests breaks a rule, panics or gets a 500" (seed: request_search.Seed) {
  // The search can't guess a password, so accounts.tests covers changing one.
  request_search.run(with_server, seed, set_up_newsroom, except: ["PUT /password"])
}
