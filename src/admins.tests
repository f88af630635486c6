// Restarts the server with other settings for its admin.
import server/scenarios { anonymous, start }
import ./scenes { can_log_in, hire, log_in, open_chip_shops, sign_up, start_as, with_server }

with scenarios

test "a start that creates an admin closes the old one's account, and no other" {
  with_server(() => {
    admin = open_chip_shops().admin
    ann = hire(admin, "ann", `{"is_buyer":true}`)
    start_as("second")
    for _ in 0..2 {
      expect admin.get("/products").status() == 401 and not can_log_in("admin")
      staff = log_in("second").get("/staff")
      expect staff.int_at("staff.size") == 1 and staff.text_at("staff.0.name") == "ann"
      expect ann.get("/products").int_at("products.size") == 3
      expect anonymous().get("/branches/soho/menu").text_at("dishes.0.id") == "chips"
      start_as("admin")
    }
  })
}

test "a start that creates no admin closes none" {
  with_server(() => {
    _ = open_chip_shops()
    ann = sign_up("ann")
    for (name, password) in [("admin", "another password"), ("", ""), ("ann", "ann password")] {
      start(["ADMIN_NAME={name}", "ADMIN_PASSWORD={password}"])
      staff = log_in("admin").get("/staff")
      expect staff.json_at("staff.0")
        .ends_with(`"name":"admin","is_chef":true,"is_buyer":true,"manages":["soho","leeds"]}`)
      expect ann.get("/staff").status() == 403
    }
  })
}
