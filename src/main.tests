// Tests of the whole server. These find each route by themselves.
import server/access_test { Customer }
import server/request_search
import server/scenarios
import ./scenes { log_in, with_server }

with scenarios

// Everyone works for the one group, so the two "customers" are just two of its branches.
fn set_up_branch(name: Str) -> Customer {
  admin = log_in("admin")
  expect admin.put("/branches/{name}", `{"name":"A branch"}`).status() == 204
  Customer { people: [admin] }
}

test "no sequence of requests breaks a rule or panics" (seed: request_search.Seed) {
  request_search.run(with_server, seed, set_up_branch)
}
