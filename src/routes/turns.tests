import json
import tasks
import server/scenarios { TestClient, anonymous, set_disk_fault, wait }
import /src/scenes {
  hire, menu_of, must_put, open_burger_bars, open_chip_shops, recipe_of, sign_up, with_server,
}

with scenarios

const kinds: List<Text> = ["publication", "amendment", "fryer", "recipe"]

fn send_change(client: TestClient, kind: Str) -> Int {
  match kind {
    "publication" => client.put("/branches/leeds/publication", menu_of(["salad"])).status()
    "amendment" => client.post("/branches/leeds/amendments", `{"remove":["soup"]}`).status()
    "fryer" => client.put("/branches/leeds/fryers/spare", `{"oil":"oil","recipes":[]}`).status()
    else => client.put("/recipes/soup", json.encode(recipe_of("leaves"))).status()
  }
}

test "once 128 changes are waiting, the next is turned away, but a recall isn't" {
  kind = each(kinds)
  with_server(() => {
    group = open_burger_bars()
    client = if kind == "recipe" { group.chef } else { group.manager }
    stranger = sign_up("ann")
    set_disk_fault(:slow(3s))
    _ = tasks.map_index(130, i => {
      if i < 128 {
        expect send_change(group.manager, "fryer") == 204
      } else if i == 128 {
        wait(1s)
        expect send_change(client, kind) == 503 and send_change(stranger, kind) == 403
        set_disk_fault(:ok)
      } else {
        wait(1s)
        group.record("potato", `{"contains":["peanuts"]}`)
        expect not anonymous().get("/branches/soho/menu").contains("chips")
      }

      i
    })

    expect send_change(client, kind) == if kind == "amendment" { 400 } else { 204 }
  })
}

test "a publication may list a swap as often as its size allows" {
  swaps = List.filled(47_000, `"no-sauce"`).join(",")
  body = `{"dishes":[{"recipe":"burger","swaps":[` + swaps + "]}]}"
  with_server(() => {
    must_put(open_burger_bars().manager, "/branches/soho/publication", body)
    expect anonymous().get("/branches/soho/menu").int_at("dishes.0.swaps.size") == 1
  })
}

// The answers to a body that isn't JSON, from a branch's fryer, publication and amendments.
fn send_broken_bodies(client: TestClient, branch: Str) -> List<Int> {
  [
    client.put("/branches/{branch}/fryers/main", `{`).status(),
    client.put("/branches/{branch}/publication", `{`).status(),
    client.post("/branches/{branch}/amendments", `{`).status(),
  ]
}

test "the duty and the branch are checked ahead of the body" {
  with_server(() => {
    admin = open_chip_shops().admin
    bo = hire(admin, "bo", `{"is_buyer":true}`)
    for (client, status) in [(bo, 403), (admin, 400)] {
      expect client.put("/recipes/chips", `{`).status() == status
      expect send_broken_bodies(client, "soho") == [status, status, status]
      expect send_broken_bodies(client, "york") == [403, 403, 404]
    }
  })
}

test "a repeated publication brings nothing back, and is refused once its sender has no duty" {
  with_server(() => {
    group = open_chip_shops()
    mo = hire(group.admin, "mo", `{"manages":["soho"]}`).with_header("Idempotency-Key", "once")
    (path, chips) = ("/branches/soho/publication", menu_of(["chips"]))
    must_put(mo, path, chips)
    group.record("potato", `{"contains":["milk"]}`)
    must_put(mo, path, chips)
    menu = anonymous().get("/branches/soho/menu")
    expect menu.int_at("edition") == 2 and menu.int_at("dishes.size") == 0

    staff = group.admin.get("/staff")
    expect staff.text_at("staff.1.name") == "mo"
    must_put(group.admin, "/staff/{staff.text_at("staff.1.id")}", `{}`)
    expect mo.put(path, chips).status() == 403
  })
}
