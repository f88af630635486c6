// Tests of the whole server. These find each route by themselves.
import json
import server/access_test { Customer }
import server/request_search
import server/scenarios
import ./scenes { Group, hire, log_in, must_put, recipe_of, swap_of, with_server }

with scenarios

// Everyone works for the one group, so the two "customers" are just two of its branches.
fn set_up_branch(name: Str) -> Customer {
  admin = log_in("admin")
  must_put(admin, "/branches/{name}", `{"name":"A branch"}`)
  chef = hire(admin, "{name}-chef", `{"is_chef":true}`)
  buyer = hire(admin, "{name}-buyer", `{"is_buyer":true}`)
  manager = hire(admin, "{name}-manager", json.object().put("manages", [name]).finish())
  group = Group { admin, chef, buyer, manager }
  group.stock("flour", `{"contains":["gluten"],"may_contain":["soya"]}`)
  group.stock("oil", `{"contains":[]}`)
  group.record("spare", `null`)
  group.substitute(name, "salt", "oil")
  group.draft("batter", recipe_of("flour salt"))
  group.draft("fritter", recipe_of("@batter corn", is_fried: true, swaps: [
    swap_of("bare", "@batter", "salt"),
  ]))
  group.draft("spare", recipe_of("salt"))
  group.fry(name, "main", ["fritter"])
  group.publish(name, ["fritter", "batter"])
  Customer { people: [admin, chef, buyer, manager] }
}

test "no sequence of requests breaks a rule or panics" (seed: request_search.Seed) {
  set_time_limit(3m)
  request_search.run(with_server, seed, set_up_branch)
}
