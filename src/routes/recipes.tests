import tasks
import server/scenarios
import /src/scenes { open_group, recipe_of, swap_of, with_server }

with scenarios

test "a chef's recipe reads back as it was written" {
  with_server(() => {
    group = open_group()
    body =
      `{"name":"Toast","parts":[{"ingredient":"bread"},{"ingredient":"butter"}],"is_fried":false,`
        + `"swaps":{"dry":{"name":"No butter","remove":[{"ingredient":"butter"}],"add":[]}}}`
    expect group.chef.put("/recipes/toast", body).status() == 204
    expect group.buyer.get("/recipes/toast").body == body
    expect group.buyer.get("/recipes").body == `{"recipes":[{"id":"toast","name":"Toast"}]}`
  })
}

test "no recipe contains itself, directly, further down or by a swap" {
  with_server(() => {
    group = open_group()
    expect group.try_draft("stock", recipe_of("@stock")) == 409

    group.draft("stock", recipe_of("bones"))
    group.draft("jus", recipe_of("@stock wine"))
    group.draft("gravy", recipe_of("@jus @stock"))
    expect group.try_draft("stock", recipe_of("bones @gravy")) == 409
    expect group.try_draft("stock", recipe_of("bones", swaps: [swap_of("rich", "", "@gravy")]))
      == 409

    group.draft("pie", recipe_of("pastry", swaps: [swap_of("wet", "", "@gravy")]))
    expect group.try_draft("stock", recipe_of("@pie")) == 409
    expect group.chef.get("/recipes/stock").json_at("parts") == `[{"ingredient":"bones"}]`
  })
}

test "when two edits would make a loop between them, only one is saved" {
  with_server(() => {
    group = open_group()
    ids = ["red", "white"]
    for id in ids { group.draft(id, recipe_of("wine")) }
    statuses = simulate(
      only: [],
      () => tasks.map_index(2, i => group.try_draft(ids[i], recipe_of("@{ids[1 - i]}"))),
    )
    expect statuses.has(204) and statuses.has(409)
  })
}

test "a recipe needs parts that exist, and swaps that make sense" {
  with_server(() => {
    group = open_group()
    expect group.chef.put("/recipes/air", `{"name":"Air","parts":[],"is_fried":false}`).status()
      == 400
    expect group.try_draft("toast", recipe_of("@jam")) == 400
    for (remove, add) in [("", ""), ("jam", ""), ("bread", ""), ("", "@jam"), ("bread", "bread")] {
      expect group.try_draft("toast", recipe_of("bread", swaps: [swap_of("odd", remove, add)]))
        == 400
    }
  })
}

test "a recipe can be deleted only once no other has it" {
  with_server(() => {
    group = open_group()
    group.draft("jam", recipe_of("plums"))
    group.draft("toast", recipe_of("bread", swaps: [swap_of("sweet", "", "@jam")]))
    expect group.chef.delete("/recipes/jam").status() == 409
    expect group.chef.delete("/recipes/toast").status() == 204
    for status in [204, 404] { expect group.chef.delete("/recipes/jam").status() == status }
  })
}

test "a swap may change just how much there is of a part" {
  with_server(() => {
    group = open_group()
    for (parts, remove, add) in [
      ("bun patty", "patty", "patty patty"),
      ("bun patty patty", "patty patty", "patty"),
      ("scoop scoop", "scoop", ""),
    ] {
      expect group.try_draft("dish", recipe_of(parts, swaps: [swap_of("size", remove, add)])) == 204
    }
  })
}
