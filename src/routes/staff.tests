import server/scenarios
import /src/scenes { hire, log_in, must_put, with_server }

with scenarios

test "an admin gives duties and takes them away, and nobody else can" {
  with_server(() => {
    admin = log_in("admin")
    must_put(admin, "/branches/soho", `{"name":"Soho"}`)
    ann = hire(admin, "ann", `{"is_chef":true,"manages":["soho"]}`)
    listed = admin.get("/staff")
    id = listed.text_at("staff.0.id")
    expect listed.text_at("staff.0.name") == "ann"
    expect listed.json_at("staff.0.manages") == `["soho"]`

    expect ann.put("/staff/{id}", `{"is_buyer":true}`).status() == 403
    expect admin.put("/staff/{id}", `{"manages":["leeds"]}`).status() == 400
    expect admin.put("/staff/nobody", `{"is_buyer":true}`).status() == 404

    must_put(admin, "/staff/{id}", `{}`)
    expect admin.get("/staff").int_at("staff.size") == 0
  })
}

test "someone who closes their account leaves the staff" {
  with_server(() => {
    admin = log_in("admin")
    expect hire(admin, "ann", `{"is_chef":true}`).delete("/me").status() == 204
    expect admin.get("/staff").int_at("staff.size") == 0
  })
}
