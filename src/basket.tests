import server/scenarios { anonymous }
import ./newsroom { editor, with_server }

with scenarios

test "a new basket replaces the whole of the old one" {
  with_server(() => {
    elena = editor()
    expect anonymous().get("/basket").body == `{"weights":{}}`
    expect elena.put("/basket", `{"weights":{"dairy":1,"meat":2}}`).status() == 200
    expect elena.put("/basket", `{"weights":{"grains":3,"dairy":5}}`).status() == 200
    expect anonymous().get("/basket").body == `{"weights":{"dairy":5,"grains":3}}`
  })
}

test "a basket needs a category, and each needs a positive whole weight" {
  with_server(() => {
    elena = editor()
    for weights in [`{}`, `{"dairy":0}`, `{"dairy":-1}`, `{"dairy":1.5}`, `{"Dairy":1}`] {
      expect elena.put("/basket", `{"weights":` + weights + "}").status() == 400
    }
  })
}

fn basket_of(categories: Int, weight: Int) -> Text {
  weights = Map.of_pairs(List.filled_by(categories, at => ("c{at.zero_pad(3)}", weight)))
  json.object().put("weights", weights).finish()
}

test "a basket has at most 200 categories, and a weight is at most 1,000,000" {
  with_server(() => {
    (elena, largest) = (editor(), basket_of(200, weight: 1_000_000))
    expect elena.put("/basket", largest).status() == 200
    expect elena.put("/basket", basket_of(201, weight: 1_000_000)).status() == 400
    expect elena.put("/basket", basket_of(200, weight: 1_000_001)).status() == 400
    expect anonymous().get("/basket").body == largest
  })
}
