import server/scenarios { anonymous }
import ./newsroom { editor, sign_up, with_server }

with scenarios

test "an editor adds a city, and anyone can list it" {
  with_server(() => {
    body = `{"name":"Mérida"}`
    expect anonymous().put("/cities/merida", body).status() == 401
    expect sign_up("ana").put("/cities/merida", body).status() == 403
    expect editor().put("/cities/merida", body).status() == 200
    expect anonymous().get("/cities").json_at("items")
      == `[{"id":"merida","name":"Mérida","min_matches":10,"min_coverage":75}]`
  })
}

test "a city's minimum is at least 1, and outlasts a change of name" {
  with_server(() => {
    elena = editor()
    expect elena.put("/cities/leon", `{"name":"Leon","min_matches":0}`).status() == 400
    expect elena.put("/cities/leon", `{"name":"Leon","min_matches":40}`).status() == 200
    expect elena.put("/cities/leon", `{"name":"León"}`).int_at("min_matches") == 40
  })
}

test "a city's minimum coverage is a whole percentage, and stays until another is given" {
  with_server(() => {
    elena = editor()
    for percent in [0, 100, 40] {
      city = json.object().put("name", "Leon").put("min_coverage", percent)
      expect elena.put("/cities/leon", city.finish()).int_at("min_coverage") == percent
    }

    for wrong in ["101", "-1", "7.5"] {
      expect elena.put("/cities/leon", `{"name":"Leon","min_coverage":` + wrong + "}").status()
        == 400
    }

    expect elena.put("/cities/leon", `{"name":"León","min_matches":3}`).int_at("min_coverage") == 40
  })
}
