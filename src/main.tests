// Tests that find every route by themselves.
import json
import server/access_test { Customer }
import server/request_search
import server/scenarios
import ./newsroom { contributor, editor, sign_up, with_server }

with scenarios

// The newsroom shares all of its data, so these tests are about roles.
fn set_up_newsroom(name: Str) -> Customer {
  (elena, reporter, reader) = (editor(), contributor(name), sign_up("{name}-reader"))
  expect elena.put("/cities/puebla", `{"name":"Puebla","min_matches":1}`).status() == 200
  expect elena.put("/basket", `{"weights":{"dairy":1,"grains":3}}`).status() == 200
  expect reporter.put("/cities/puebla/stores/centro", `{"name":"Centro"}`).status() == 200
  for (id, measure) in [("milk", "ml"), ("cheese", "g"), ("eggs", "piece")] {
    product = json.object().put("name", id).put("category", "dairy").put("measure", measure)
    expect reporter.put("/products/{id}", product.finish()).status() == 200
  }

  Customer {
    people: [elena, reporter, reader],
    refused: [
      (reader, "PUT /* except /password"),
      (reader, "/members/*"),
      (reporter, "/members/*"),
      (reporter, "PUT /cities/:city"),
      (reporter, "PUT /basket"),
    ],
  }
}

test "each route refuses those whose role is too low" {
  set_time_limit(5m)
  access_test.run(with_server, set_up_newsroom, [:shared("/*")])
}

test "no sequence of requests breaks a rule, panics or gets a 500" (seed: request_search.Seed) {
  // The search can't guess a password, so accounts.tests covers changing one.
  request_search.run(with_server, seed, set_up_newsroom, except: ["PUT /password"])
}
