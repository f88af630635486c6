// Tests of the whole server. The first two find each route by themselves.
import json
import tasks
import server/access_test { Customer }
import server/request_search
import server/scenarios { anonymous }
import ./scenes {
  Group, hire, log_in, menu_of, must_put, open_group, proposal_of, recipe_of, sign_up, swap_of,
  with_server,
}

with scenarios

// Everyone works for the one group, so the two "customers" are just two of its branches.
fn set_up_branch(name: Str) -> Customer {
  admin = log_in("admin")
  must_put(admin, "/branches/{name}", `{"name":"A branch"}`)
  chef = hire(admin, "{name}-chef", `{"is_chef":true}`)
  buyer = hire(admin, "{name}-buyer", `{"is_buyer":true}`)
  manager = hire(admin, "{name}-manager", json.object().put("manages", [name]).finish())
  group = Group { admin, chef, buyer, manager }
  group.stock("flour", `{"contains":["gluten"],"may_contain":["soya"]}`)
  group.stock("oil", `{"contains":[]}`)
  for unused in ["{name}-old", "{name}-spare"] { group.record(unused, `null`) }
  expect buyer.delete("/products/{name}-old").status() == 204
  group.draft("batter", recipe_of("flour salt"))
  group.substitute(name, "salt", "oil")
  group.draft("fritter", recipe_of("@batter corn", is_fried: true, swaps: [
    swap_of("bare", "@batter", "salt"),
  ]))
  swaps = [swap_of("thick", "salt", "@batter"), swap_of("thin", "@batter", "oil")]
  group.draft("spare", recipe_of("salt @batter", swaps: swaps))
  group.draft("scrapped", recipe_of("salt"))
  expect chef.delete("/recipes/scrapped").status() == 204
  group.fry(name, "main", ["fritter"])
  group.publish(name, ["fritter", "batter"])
  for view in ["label", "trace"] {
    expect chef.get("/branches/{name}/recipes/fritter/{view}?swap=bare").status() == 200
  }

  group.amend(name, [proposal_of("fritter", "gluten ~soya ?", [("bare", "~gluten ~soya ?")])])
  group.record("flour", `{"contains":["gluten","lupin"]}`)  // This pulls both dishes.

  dismissed = hire(admin, "{name}-former", `{"is_chef":true,"is_buyer":true}`)
  staff = admin.get("/staff")
  must_put(admin, "/staff/{staff.text_at("staff.{staff.int_at("staff.size") - 1}.id")}", `{}`)

  staff_routes = "/* except /me /logout /login /join /healthz /branches /branches/:branch/menu"
  writes_except = "POST PUT DELETE /* except /me /logout /login /join"
  menu_routes = "/branches/:branch/publication /branches/:branch/amendments"
  Customer {
    people: [admin, chef, buyer, manager],
    refused: [
      (sign_up("{name}-stranger"), staff_routes),
      (dismissed, staff_routes),
      (chef, "{writes_except} /recipes/*"),
      (buyer, "{writes_except} /products/* /ingredients/* /branches/:branch/substitutions/*"),
      (manager, "{writes_except} /branches/:branch/fryers/* {menu_routes}"),
    ],
  }
}

test "no sequence of requests breaks a rule or panics" (seed: request_search.Seed) {
  set_time_limit(3m)
  request_search.run(with_server, seed, set_up_branch)
}

test "each route refuses those whose duty it isn't" {
  set_time_limit(5m)

  // Diners choose from the list of branches, so it's for anyone.
  access_test.run(with_server, set_up_branch, [:shared("/*"), :shared_reply("GET /branches")])
}

fn open_with_mayo() -> Group {
  group = open_group()
  group.stock("oil", `{"contains":[]}`)
  group.record("peanut-oil", `{"contains":["peanuts"]}`)
  group.draft("mayo", recipe_of("oil"))
  group.publish("soho", ["mayo"])
  group
}

fn offers_mayo_without_peanuts() -> Bool {
  anonymous().get("/branches/soho/menu?free_of=peanuts").int_at("dishes.size") == 1
}

test "whatever fails, a substitution and its pull are saved together, and kept once acknowledged" {
  with_server(() => {
    group = open_with_mayo()
    reply = simulate(
      () => group.buyer.put("/branches/soho/substitutions/oil", `{"product":"peanut-oil"}`)
    )

    is_saved = group.buyer.get("/branches/soho/substitutions").int_at("ingredients.size") == 1
    if reply.end is :status(204) { expect is_saved }
    expect offers_mayo_without_peanuts() == not is_saved
  })
}

test "a menu that's published during a substitution doesn't keep the old label" {
  with_server(() => {
    group = open_with_mayo()
    _ = simulate(only: [], () => tasks.map_index(3, i => {
      if i == 0 {
        group.substitute("soho", "oil", "peanut-oil")
        expect not offers_mayo_without_peanuts()
      } else {
        group.publish("soho", ["mayo"])
      }

      i
    }))

    expect not offers_mayo_without_peanuts()
    expect group.manager.get("/branches/soho/publication").int_at("edition") == 3
  })
}

// As JSON. The types that would build these can't hold more than the limit.
fn repeated(count: Int, item: fn(Int) -> Text) -> Text { List.filled_by(count, item).join(",") }

fn salt(count: Int) -> Text { "[{repeated(count, _ => `{"ingredient":"salt"}`)}]" }
fn dill(count: Int) -> Text { "[{repeated(count, _ => `{"ingredient":"dill"}`)}]" }

fn recipe_json(
  name: Int = 1,
  parts: Int = 1,
  swaps: Int = 1,
  remove: Int = 0,
  add: Int = 1,
) -> Text {
  swap = `{"name":"A swap","remove":` + salt(remove) + `,"add":` + dill(add) + `}`
  `{"name":"`
    + "n".repeat(name)
    + `","is_fried":false,"parts":`
    + salt(parts)
    + `,"swaps":{`
    + repeated(swaps, i => "\"s{i}\":{swap}")
    + `}}`
}

test "each size is allowed up to its limit, and no further" {
  extra = each(0, 1)
  status = if extra == 0 { 204 } else { 400 }
  with_server(() => {
    group = open_group()
    for body in [
      recipe_json(name: 200 + extra),
      recipe_json(parts: 50 + extra),
      recipe_json(swaps: 10 + extra),
      recipe_json(remove: 10 + extra),
      recipe_json(add: 10 + extra),
    ] {
      expect group.chef.put("/recipes/brine", body).status() == status
    }

    ids = List.filled_by(300 + extra, i => "dish-{i}")
    for id in ids { group.draft(id, recipe_of("salt")) }
    fryer = json.object().put("oil", "oil").put("recipes", ids[..100 + extra]).finish()
    expect group.manager.put("/branches/soho/fryers/main", fryer).status() == status
    expect group.manager.put("/branches/soho/publication", menu_of(ids)).status() == status
  })
}

// With a letter dropped, doubled or in capitals, or with something added.
fn misspellings(name: Str) -> List<Text> {
  var found: List<Text> = ["{name}s", "{name}[]", "{name}%20", "_{name}"]
  for at in 0..name.size {
    (start, letter, end) = (name[..at], name[at..at + 1], name[at + 1..])
    for slip in ["", letter.repeat(2), letter.upper_ascii()] { found.push("{start}{slip}{end}") }
  }

  found.filter(spelling => spelling != name)
}

test "no question about allergens is answered with part of it ignored" {
  (route, query) = each(
    ("branches/soho/menu", "free_of=milk&free_of=eggs"),
    ("branches/soho/recipes/burger/label", "swap=no-sauce"),
    ("branches/soho/recipes/burger/trace", "swap=no-sauce&allergen=milk&from=0"),
    ("pulls", "branch=soho&limit=1&from=soho.0"),
  )
  with_server(() => {
    group = open_group()
    group.add_burger()
    group.publish("soho", ["burger"])
    expect group.chef.get("/{route}?{query}").status() == 200

    for pair in query.split('&') {
      name = pair.cut('=').0
      for spelling in misspellings(name) {
        slipped = query.replace(pair, pair.replace("{name}=", "{spelling}="))
        expect group.chef.get("/{route}?{slipped}").status() == 400
      }
    }
  })
}
