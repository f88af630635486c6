import server/scenarios
import /src/scenes { hire, open_group, with_server }

test "a branch's own manager sets up a fryer, with recipes that exist" with scenarios {
  with_server(() => {
    group = open_group()
    group.add_fried_food()
    body = `{"oil":"oil","recipes":["chips"]}`
    other = hire(group.admin, "other", `{"manages":["leeds"]}`)
    expect other.put("/branches/soho/fryers/main", body).status() == 403
    expect group.manager.put("/branches/soho/fryers/main", body.replace("chips", "cod")).status()
      == 400
    expect group.manager.put("/branches/soho/fryers/main", body).status() == 204
    expect other.get("/branches/soho/fryers").body
      == `{"fryers":[{"id":"main","oil":"oil","recipes":["chips"]}]}`
    expect other.get("/branches/leeds/fryers").int_at("fryers.size") == 0

    expect group.chef.delete("/recipes/chips").status() == 409
    for status in [204, 404] {
      expect group.manager.delete("/branches/soho/fryers/main").status() == status
    }

    expect group.chef.delete("/recipes/chips").status() == 204
  })
}
