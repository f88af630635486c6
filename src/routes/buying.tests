import server/scenarios
import /src/scenes { open_group, with_server }

with scenarios

test "a substitution belongs to one branch, until it's ended" {
  with_server(() => {
    group = open_group()
    group.stock("oil", `{"contains":[]}`)
    group.record("peanut-oil", `{"contains":["peanuts"]}`)
    group.substitute("soho", "oil", "peanut-oil")

    expect group.chef.get("/ingredients").text_at("ingredients.0.product") == "oil"
    expect group.chef.get("/branches/leeds/substitutions").int_at("ingredients.size") == 0
    expect group.chef.get("/branches/soho/substitutions").body
      == `{"ingredients":[{"ingredient":"oil","product":"peanut-oil"}]}`

    for status in [204, 404] {
      expect group.buyer.delete("/branches/soho/substitutions/oil").status() == status
      expect group.buyer.delete("/ingredients/oil").status() == status
    }
  })
}

test "only a recorded product can be bought, and only for a branch that exists" {
  with_server(() => {
    group = open_group()
    group.record("oil", `null`)
    expect group.buyer.put("/ingredients/oil", `{"product":"lard"}`).status() == 400
    expect group.buyer.put("/branches/soho/substitutions/oil", `{"product":"lard"}`).status() == 400
    expect group.buyer.put("/branches/york/substitutions/oil", `{"product":"oil"}`).status() == 404
  })
}

test "a product can be deleted only once nobody buys it" {
  with_server(() => {
    group = open_group()
    group.stock("oil", `null`)
    expect group.buyer.delete("/products/oil").status() == 409

    group.substitute("leeds", "fat", "oil")
    expect group.buyer.delete("/ingredients/oil").status() == 204
    expect group.buyer.delete("/products/oil").status() == 409

    expect group.buyer.delete("/branches/leeds/substitutions/fat").status() == 204
    for status in [204, 404] {
      expect group.buyer.delete("/products/oil").status() == status
    }
  })
}
