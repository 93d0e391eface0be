import server/scenarios { anonymous }
import ./newsroom { contributor, editor, with_server }

with scenarios

test "a contributor adds a store to a city, and only an editor renames it" {
  with_server(() => {
    (elena, ana) = (editor(), contributor("ana"))
    path = "/cities/puebla/stores/centro"
    expect ana.put(path, `{"name":"Centor"}`).status() == 404
    expect elena.put("/cities/puebla", `{"name":"Puebla"}`).status() == 200
    expect elena.put("/cities/puebla-sur", `{"name":"Puebla Sur"}`).status() == 200

    for _ in 0..2 { expect ana.put(path, `{"name":"Centor"}`).status() == 200 }
    expect ana.put(path, `{"name":"Centro"}`).text_at("error") == "id_taken"
    expect elena.put(path, `{"name":"Centro"}`).status() == 200
    expect anonymous().get("/cities/puebla/stores").json_at("items")
      == `[{"id":"centro","name":"Centro"}]`
    expect anonymous().get("/cities/puebla-sur/stores").int_at("items.size") == 0
  })
}

test "a product joins a category of the basket, and keeps its category and measure" {
  with_server(() => {
    (elena, ana) = (editor(), contributor("ana"))
    milk = `{"name":"Leche","category":"dairy","measure":"ml"}`
    expect ana.put("/products/milk", milk).text_at("field") == "category"
    expect elena.put("/basket", `{"weights":{"dairy":1,"grains":1}}`).status() == 200
    expect ana.put("/products/milk", milk).status() == 200

    for changed in [milk.replace("dairy", "grains"), milk.replace("ml", "g")] {
      expect elena.put("/products/milk", changed).text_at("error") == "product_fixed"
    }

    renamed = milk.replace("Leche", "Leche entera")
    expect ana.put("/products/milk", renamed).text_at("error") == "id_taken"
    expect elena.put("/products/milk", renamed).status() == 200
    expect anonymous().get("/products").json_at("items")
      == `[{"id":"milk","name":"Leche entera","category":"dairy","measure":"ml"}]`
  })
}
