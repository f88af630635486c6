import json
import tasks
import server/scenarios { TestClient, anonymous, set_disk_fault, wait }
import /src/scenes { menu_of, must_put, open_burger_bars, recipe_of, sign_up, with_server }

with scenarios

const kinds: List<Text> = ["publication", "amendment", "fryer", "recipe"]

fn send_change(client: TestClient, kind: Str) -> Int {
  match kind {
    "publication" => client.put("/branches/leeds/publication", menu_of(["salad"])).status()
    "amendment" => client.post("/branches/leeds/amendments", `{"remove":["soup"]}`).status()
    "fryer" => client.put("/branches/leeds/fryers/spare", `{"oil":"oil","recipes":[]}`).status()
    else => client.put("/recipes/soup", json.encode(recipe_of("leaves"))).status()
  }
}

test "once 128 changes are waiting, the next is turned away, but a recall isn't" {
  kind = each(kinds)
  with_server(() => {
    group = open_burger_bars()
    client = if kind == "recipe" { group.chef } else { group.manager }
    stranger = sign_up("ann")
    set_disk_fault(:slow(3s))
    _ = tasks.map_index(130, i => {
      if i < 128 {
        expect send_change(group.manager, "fryer") == 204
      } else if i == 128 {
        wait(1s)
        expect send_change(client, kind) == 503 and send_change(stranger, kind) == 403
        set_disk_fault(:ok)
      } else {
        wait(1s)
        group.record("potato", `{"contains":["peanuts"]}`)
        expect not anonymous().get("/branches/soho/menu").contains("chips")
      }

      i
    })

    expect send_change(client, kind) == if kind == "amendment" { 400 } else { 204 }
  })
}

test "a publication may list a swap as often as its size allows" {
  swaps = List.filled(47_000, `"no-sauce"`).join(",")
  body = `{"dishes":[{"recipe":"burger","swaps":[` + swaps + "]}]}"
  with_server(() => {
    must_put(open_burger_bars().manager, "/branches/soho/publication", body)
    expect anonymous().get("/branches/soho/menu").int_at("dishes.0.swaps.size") == 1
  })
}
