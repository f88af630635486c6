import server/scenarios { anonymous, kill, start }
import /src/scenes { log_in, sign_up, with_server }

with scenarios

test "an admin opens and renames a branch, which survives a crash" {
  with_server(() => {
    admin = log_in("admin")
    expect admin.put("/branches/soho", `{"name":"Soho"}`).status() == 204
    expect admin.put("/branches/soho", `{"name":"Soho Square"}`).status() == 204

    kill()
    start([])
    expect anonymous().get("/branches").body == `{"branches":[{"id":"soho","name":"Soho Square"}]}`
  })
}

test "a branch needs an admin, a valid id and a name" {
  with_server(() => {
    admin = log_in("admin")
    expect anonymous().put("/branches/soho", `{"name":"Soho"}`).status() == 401
    expect sign_up("ann").put("/branches/soho", `{"name":"Soho"}`).status() == 403
    expect admin.put("/branches/Soho", `{"name":"Soho"}`).status() == 404
    expect admin.put("/branches/soho", `{"name":" "}`).status() == 400
  })
}
