import server/scenarios { anonymous, kill, start }
import /src/scenes { Group, must_put, open_group, recipe_of, sign_up, swap_of, with_server }

with scenarios

test "a substitution belongs to one branch, until it's deleted" {
  with_server(() => {
    group = open_group()
    group.stock("oil", `{"contains":[]}`)
    group.record("peanut-oil", `{"contains":["peanuts"]}`)
    group.substitute("soho", "oil", "peanut-oil")

    expect group.chef.get("/ingredients").text_at("ingredients.0.product") == "oil"
    expect group.chef.get("/branches/leeds/substitutions").int_at("ingredients.size") == 0
    expect group.chef.get("/branches/soho/substitutions").body
      == `{"ingredients":[{"ingredient":"oil","product":"peanut-oil"}]}`

    for status in [204, 404] {
      expect group.buyer.delete("/branches/soho/substitutions/oil").status() == status
      expect group.buyer.delete("/ingredients/oil").status() == status
    }
  })
}

test "only a recorded product can be bought, and only for a branch that exists" {
  with_server(() => {
    group = open_group()
    group.stock("oil", `null`)
    expect group.buyer.put("/ingredients/oil", `{"product":"lard"}`).status() == 400
    expect group.buyer.put("/branches/soho/substitutions/oil", `{"product":"lard"}`).status() == 400
    expect group.buyer.put("/branches/york/substitutions/oil", `{"product":"oil"}`).status() == 404
  })
}

test "a product can be deleted only once nobody buys it" {
  with_server(() => {
    group = open_group()
    group.stock("oil", `null`)
    expect group.buyer.delete("/products/oil").status() == 409

    group.draft("dripping", recipe_of("fat"))
    group.substitute("leeds", "fat", "oil")
    expect group.buyer.delete("/ingredients/oil").status() == 204
    expect group.buyer.delete("/products/oil").status() == 409

    expect group.buyer.delete("/branches/leeds/substitutions/fat").status() == 204
    for status in [204, 404] {
      expect group.buyer.delete("/products/oil").status() == status
    }
  })
}

const groundnut = `{"product":"groundnut"}`

fn expect_unknown(group: Group, ingredient: Str) {
  reply = group.buyer.put("/branches/soho/substitutions/{ingredient}", groundnut)
  expect reply.status() == 400 and reply.text_at("field") == "ingredient"
}

fn substituted(group: Group) -> Text {
  group.buyer.get("/branches/soho/substitutions").json_at("ingredients")
}

test "a substitution for a misspelled ingredient is refused" {
  with_server(() => {
    group = open_group()
    group.add_chips()
    group.publish("soho", ["chips"])
    expect_unknown(group, "oill")
    expect substituted(group) == "[]"
    expect anonymous().get("/branches/soho/menu").text_at("dishes.0.id") == "chips"

    expect sign_up("ann").put("/branches/soho/substitutions/oill", groundnut).status() == 403
    expect group.buyer.put("/branches/nowhere/substitutions/oill", groundnut).status() == 404

    group.substitute("soho", "oil", "groundnut")
    expect anonymous().get("/branches/soho/menu").int_at("dishes.size") == 0
  })
}

test "a usual product makes an ingredient known, and its substitution outlasts that" {
  with_server(() => {
    group = open_group()
    group.add_chips()
    expect_unknown(group, "satay")
    must_put(group.buyer, "/ingredients/satay", `{"product":"potato"}`)
    group.substitute("soho", "satay", "groundnut")

    saved = `[{"ingredient":"satay","product":"groundnut"}]`
    expect group.buyer.delete("/ingredients/satay").status() == 204
    expect substituted(group) == saved
    kill()
    start([])
    expect substituted(group) == saved

    expect_unknown(group, "satay")
    expect group.buyer.delete("/branches/soho/substitutions/satay").status() == 204
  })
}

test "a draft, its swap or another branch's idle fryer makes an ingredient known" {
  with_server(() => {
    group = open_group()
    group.add_chips()
    group.draft("brine", recipe_of("salt", swaps: [swap_of("herby", "", "dill")]))
    group.fry("leeds", "spare", [], oil: "lard")
    for ingredient in ["salt", "dill", "lard"] { group.substitute("soho", ingredient, "groundnut") }

    // The ids of other things don't count, even that of a product that's bought.
    group.record("piper", `{"contains":[]}`)
    must_put(group.buyer, "/ingredients/potato", `{"product":"piper"}`)
    for other in ["brine", "herby", "spare", "piper"] { expect_unknown(group, other) }
  })
}
