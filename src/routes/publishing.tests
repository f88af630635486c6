import server/scenarios
import /src/scenes { hire, menu_of, must_put, open_group, recipe_of, summary, swap_of, with_server }

with scenarios

const soho = "/branches/soho/publication"

test "a manager publishes dishes with their labels, and chooses which swaps to offer" {
  with_server(() => {
    group = open_group()
    group.add_burger()
    expect group.chef.get(soho).status() == 404

    group.publish("soho", ["burger", "aioli"])
    first = group.chef.get(soho)
    expect first.int_at("edition") == 1 and first.text_at("dishes.1.id") == "aioli"
    expect summary(first.json_at("dishes.0.label")) == "eggs gluten milk"
    expect summary(first.json_at("dishes.0.swaps.0.label")) == "gluten milk"
    expect first.int_at("dishes.0.swaps.size") == 2

    must_put(group.manager, soho, `{"dishes":[{"recipe":"burger","swaps":["rice-bun"]}]}`)
    second = group.chef.get(soho)
    expect second.int_at("edition") == 2 and second.int_at("dishes.size") == 1
    expect second.int_at("dishes.0.swaps.size") == 1
    expect second.text_at("dishes.0.swaps.0.id") == "rice-bun"
  })
}

test "a menu needs the branch's own manager, and real dishes that are listed once" {
  with_server(() => {
    group = open_group()
    group.add_burger()
    other = hire(group.admin, "other", `{"manages":["leeds"]}`)
    expect other.put(soho, `{"dishes":[]}`).status() == 403
    expect group.manager.put(soho, `{"dishes":[{"recipe":"pie"}]}`).status() == 400
    expect group.manager.put(soho, `{"dishes":[{"recipe":"mayo","swaps":["odd"]}]}`).status() == 400
    expect group.manager.put(soho, `{"dishes":[{"recipe":"mayo"},{"recipe":"mayo"}]}`).status()
      == 400
  })
}

test "a recipe can't be deleted while a menu has it" {
  with_server(() => {
    group = open_group()
    group.add_burger()
    group.publish("soho", ["burger"])
    expect group.chef.delete("/recipes/burger").status() == 409
    group.publish("soho", [])
    expect group.chef.delete("/recipes/burger").status() == 204
  })
}

test "nothing fried is published until the branch has a fryer for it" {
  with_server(() => {
    group = open_group()
    group.add_fried_food()
    group.draft("supper", recipe_of("@chips", swaps: [swap_of("with-fish", "", "@fish")]))
    expect group.manager.put(soho, menu_of(["supper"])).text_at("field") == "supper"

    group.fry("soho", "main", ["chips"])
    refused = group.manager.put(soho, menu_of(["supper"]))
    expect refused.status() == 409 and refused.text_at("field") == "supper.with-fish"
    must_put(group.manager, soho, `{"dishes":[{"recipe":"supper","swaps":[]}]}`)
  })
}
