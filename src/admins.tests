// Restarts the server with other settings for its admin.
import random
import server/scenarios { TestClient, anonymous, kill, power_loss, start }
import ./scenes {
  can_log_in, hire, log_in, open_chip_shops, send_password, sign_up, start_as, with_server,
}

with scenarios

test "a start that creates an admin closes the old one's account, and no other" {
  with_server(() => {
    admin = open_chip_shops().admin
    ann = hire(admin, "ann", `{"is_buyer":true}`)
    start_as("second")
    for _ in 0..2 {
      expect admin.get("/products").status() == 401 and not can_log_in("admin")
      staff = log_in("second").get("/staff")
      expect staff.int_at("staff.size") == 1 and staff.text_at("staff.0.name") == "ann"
      expect ann.get("/products").int_at("products.size") == 3
      expect anonymous().get("/branches/soho/menu").text_at("dishes.0.id") == "chips"
      start_as("admin")
    }
  })
}

test "a start that creates no admin closes none" {
  with_server(() => {
    _ = open_chip_shops()
    ann = sign_up("ann")
    for (name, password) in [("admin", "another password"), ("", ""), ("ann", "ann password")] {
      start(["ADMIN_NAME={name}", "ADMIN_PASSWORD={password}"])
      staff = log_in("admin").get("/staff")
      expect staff.json_at("staff.0")
        .ends_with(`"name":"admin","is_chef":true,"is_buyer":true,"manages":["soho","leeds"]}`)
      expect ann.get("/staff").status() == 403
    }
  })
}

test "someone who signs up with a closed admin's name gets none of their powers" {
  with_server(() => {
    _ = open_chip_shops()
    start_as("second")
    joined = send_password("/join", "admin")
    expect joined.status() == 200

    start_as("admin")
    namesake = anonymous().with_login(joined)
    for path in ["/staff", "/products"] { expect namesake.get(path).status() == 403 }
    expect log_in("second").get("/staff").int_at("staff.size") == 0
  })
}

// "" leaves the admin's name unset, and "ann" is taken by someone who signed up.
const names: List<Text> = ["admin", "second", "third", "fourth", "ann", ""]

test "whatever the starts, only the last admin that was created can sign in or change anything" {
  var rng = random.new(u64(each(0..8)))
  with_server(() => {
    ann = sign_up("ann")
    var admins: List<(Text, TestClient)> = [("admin", open_chip_shops().admin)]
    for _ in 0..6 {
      match rng.below(3) {
        0 => kill()
        1 => power_loss()
        else => {}
      }

      name = names[rng.below(names.size)]
      start_as(name)
      if name is not "ann" | "" and not admins.any(admin => admin.0 == name) {
        admins.push((name, log_in(name)))
      }

      for i, (created, client) in admins {
        is_last = i == admins.size - 1
        expect can_log_in(created) == is_last
        expect client.put("/branches/soho", `{"name":"Soho"}`).status()
          == if is_last { 204 } else { 401 }
      }

      expect ann.get("/staff").status() == 403
    }
  })
}

test "whatever fails, a start either replaces the admin or changes nothing" {
  with_server(() => {
    admin = open_chip_shops().admin
    simulate(() => start_as("second"))
    start_as("")
    is_replaced = can_log_in("second")
    expect can_log_in("admin") == not is_replaced
    expect admin.get("/products").status() == if is_replaced { 401 } else { 200 }
  })
}
