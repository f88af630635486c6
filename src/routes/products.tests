import server/scenarios
import /src/scenes { open_group, must_put, with_server }

with scenarios

test "a buyer records a supplier's list, and a product without one is unknown" {
  with_server(() => {
    group = open_group()
    group.record("pesto", `{"contains":["tree_nuts","milk"],"may_contain":["peanuts"]}`)
    must_put(group.buyer, "/products/stock", `{"name":"Stock","supplier":"Acme"}`)

    first = group.chef.get("/products?limit=1")
    expect first.json_at("products.0.label.contains") == `["milk","tree_nuts"]`
    expect first.json_at("products.0.label.may_contain") == `["peanuts"]`
    expect first.int_at("products.0.label.free_of.size") == 11

    second = group.chef.get("/products?limit=1&from={first.text_at("next")}")
    expect second.text_at("products.0.id") == "stock"
    expect second.int_at("products.0.label.unknown.size") == 14
    expect second.json_at("products.0.label.free_of") == `[]`
  })
}

test "a list that's misspelled or unfinished is refused, and not taken as empty" {
  with_server(() => {
    buyer = open_group().buyer
    lists: List<Text> = [
      `{}`,
      `{"contains":null}`,
      `{"contains":["nuts"]}`,
      `{"contains":[],"may":["milk"]}`,
    ]
    for list in lists {
      body = `{"name":"Pesto","supplier":"Acme","allergens":` + list + `}`
      expect buyer.put("/products/pesto", body).status() == 400
    }
  })
}
