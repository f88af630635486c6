// These break each rule in `State.rules` on purpose. The routes never do, so nothing else would
// notice if a rule were weakened.
import ./causes { Cause }
import ./labels
import ./menus { Dish, Offer, Pull }
import ./saved_menus { put_edition, pulls_of }
import ./scenes { recipe_of, swap_of }
import ./substitutions { Substitution }

fn group() -> State {
  var state = State {}
  state.staff.put("chef", Duties { is_chef: true })
  state.staff.put("buyer", Duties { is_buyer: true })
  state.staff.put("manager", Duties { manages: ["soho"] })
  for id in ["soho", "leeds"] { state.branches.put(id, Branch { name: id }) }
  state.products.put("salt", salt)
  state.recipes.put("salad", recipe_of("leaves", swaps: [swap_of("soup", "", "stock")]))
  put_edition(edit state, "soho", menu_with(salad, pulled_soup))
  state
}

fn is_allowed(user_id: Str, make_edit: fn(edit State)) -> Bool {
  before = group()
  role = if user_id == "admin" { admin_role } else { 0 }
  var after = copy before, tx = saved_state.fake_tx(user_id, Moment.epoch(), role)
  make_edit(edit after)
  saved_state.run_rules(before, after, edit tx)
  tx.broken_rule is none
}

fn open_branches(edit state: State, count: Int) {
  for i in 0..count { state.branches.put("new-{i}", Branch { name: "New" }) }
}

test "only an admin opens a branch" {
  expect is_allowed("admin", state => open_branches(edit state, 1))
  expect not is_allowed("ann", state => open_branches(edit state, 1))
}

test "there can be 100 branches" {
  expect is_allowed("admin", state => open_branches(edit state, 98))
  expect not is_allowed("admin", state => open_branches(edit state, 99))
}

test "only an admin gives duties, though anyone may leave" {
  expect is_allowed("admin", state => state.staff.put("ann", Duties { is_chef: true }))
  expect not is_allowed("chef", state => state.staff.put("chef", Duties { is_buyer: true }))
  expect not is_allowed("chef", state => state.staff.remove("buyer"))
  expect is_allowed("chef", state => state.staff.remove("chef"))
}

test "each duty allows its own actions" {
  actions: List<access.Action> = [:look, :cook, :buy, :manage("soho"), :manage("leeds")]
  state = group()
  expect actions.filter(action => access.may(state, "chef", action)) == [:look, :cook]
  expect actions.filter(action => access.may(state, "buyer", action)) == [:look, :buy]
  expect actions.filter(action => access.may(state, "manager", action)) == [:look, :manage("soho")]
  expect not actions.any(action => access.may(state, "stranger", action))
}

const salt = Product { name: "Salt", supplier: "Acme", label: labels.Label.empty() }

test "only a buyer changes what is bought" {
  user = each("buyer", "chef", "manager", "admin")
  expect is_allowed(user, state => state.products.put("sea-salt", salt)) == (user == "buyer")
  expect is_allowed(user, state => state.usual_products.put("salt", "salt")) == (user == "buyer")
  expect is_allowed(user, state => state.substitutions.put(("soho", "leaves"), Substitution {
    product: "salt",
  })) == (user == "buyer")
}

test "without a buyer, a substitution can only be removed, and only once it's over" {
  now = Moment.from_seconds(60)
  until = each(some(now - 1ms), some(now), some(now + 1ms), none)
  var before = group()
  before.substitutions.put(("soho", "leaves"), Substitution { product: "salt", until })
  var after = copy before, tx = saved_state.fake_tx(each("", "chef"), now, 0)
  is_removed = each(true, false)
  if is_removed {
    after.substitutions.remove(("soho", "leaves"))
  } else {
    after.substitutions.put(("soho", "leaves"), Substitution { product: "salt", until: now + 1h })
  }

  saved_state.run_rules(before, after, edit tx)
  expect (tx.broken_rule is none) == (is_removed and (until == now - 1ms or until == now))
}

test "there can be 20,000 products" {
  count = each(20_000, 20_001)
  expect is_allowed("buyer", state => for i in 1..count { state.products.put("{i}", salt) })
    == (count == 20_000)
}

test "only a recorded product is bought" {
  expect not is_allowed("buyer", state => state.usual_products.put("salt", "msg"))
  expect not is_allowed("buyer", state => state.substitutions.put(("soho", "leaves"), Substitution {
    product: "msg",
  }))
}

test "only a known ingredient is substituted" {
  id = each("leaves", "stock", "leafs", "salad", "salt")
  expect is_allowed("buyer", state => state.substitutions.put(("soho", id), Substitution {
    product: "salt",
  })) == (id is "leaves" | "stock")
}

test "there can be 10,000 ingredients, and 500 substitutions at a branch" {
  extra = each(0, 1)
  expect (extra == 0) == is_allowed("buyer", state => {
    for i in 0..10_000 + extra { state.usual_products.put("{i}", "salt") }
  })

  expect (extra == 0) == is_allowed("buyer", state => {
    for i in 0..500 + extra {
      state.usual_products.put("{i}", "salt")
      state.substitutions.put(("soho", "{i}"), Substitution { product: "salt" })
    }
  })
}

test "only a chef changes recipes" {
  user = each("buyer", "chef", "manager", "admin")
  expect is_allowed(user, state => state.recipes.put("brine", recipe_of("salt")))
    == (user == "chef")
}

test "a recipe's inner recipes exist" {
  expect not is_allowed("chef", state => state.recipes.put("pickle", recipe_of("@brine")))
}

test "a change to several recipes can nest them, but not in a loop" {
  last_part = each("salt", "@gravy")
  expect (last_part == "salt") == is_allowed("chef", state => {
    state.recipes.put("gravy", recipe_of("@jus @stock"))
    state.recipes.put("jus", recipe_of("wine", swaps: [swap_of("rich", "", "@stock")]))
    state.recipes.put("stock", recipe_of(last_part))
  })
}

test "there can be 2,000 recipes" {
  extra = each(0, 1)
  expect (extra == 0) == is_allowed("chef", state => {
    for i in 1..2_000 + extra { state.recipes.put("{i}", recipe_of("salt")) }
  })
}

const empty_fryer = Fryer { oil: "oil", recipes: [] }

test "only a branch's manager changes its fryers" {
  (user, branch) = (each("buyer", "chef", "manager", "admin"), each("soho", "leeds"))
  expect is_allowed(user, state => state.fryers.put((branch, "main"), empty_fryer))
    == (user == "manager" and branch == "soho")
}

test "a fryer's recipes exist" {
  fryer = Fryer { oil: "oil", recipes: ["chips"] }
  expect not is_allowed("manager", state => state.fryers.put(("soho", "main"), fryer))
}

test "there can be 10 fryers at a branch" {
  extra = each(0, 1)
  expect (extra == 0) == is_allowed("manager", state => {
    for i in 0..10 + extra { state.fryers.put(("soho", "{i}"), empty_fryer) }
  })
}

test "only a branch's manager publishes its menu" {
  (user, branch) = (each("buyer", "chef", "manager", "admin"), each("soho", "leeds"))
  menu = Menu { edition: 2, published_at: Moment.epoch(), dishes: [] }
  expect is_allowed(user, state => put_edition(edit state, branch, menu))
    == (user == "manager" and branch == "soho")
}

const pull = Pull { at: Moment.epoch(), actual: none, cause: 0 }
const salad = Offer { id: "salad", name: "Salad", label: labels.Label.unknown() }
const pulled_soup = Offer { ..salad, id: "soup", pull }

fn menu_with(usual: Offer, swap: Offer, cause: Str = "stock") -> Menu {
  dish = Dish { usual, swaps: [swap], causes: [Cause { kind: :product, id: cause }] }
  Menu { edition: 1, published_at: Moment.epoch(), dishes: [dish] }
}

test "within an edition, an offer can be pulled, but not restored or relabelled" {
  user = each("buyer", "manager")
  expect is_allowed(
    user,
    state => put_edition(edit state, "soho", menu_with(Offer { ..salad, pull }, pulled_soup)),
  )

  restored = menu_with(salad, Offer { ..pulled_soup, pull: none })
  expect not is_allowed(user, state => put_edition(edit state, "soho", restored))

  relabelled = menu_with(Offer { ..salad, label: labels.Label.empty() }, pulled_soup)
  expect not is_allowed(user, state => put_edition(edit state, "soho", relabelled))
  expect not is_allowed(user, state => state.editions.remove("soho"))
}

test "within an edition, a pull's cause isn't replaced" {
  cause = each("stock", "salt")
  expect is_allowed(
    "buyer",
    state => put_edition(edit state, "soho", menu_with(salad, pulled_soup, cause)),
  ) == (cause == "stock")
}

test "a pull that's saved apart from its edition can't be undone either, but by a new edition" {
  var before = group()
  before.latest_pulls.put("soho", pulls_of(menu_with(Offer { ..salad, pull }, pulled_soup)))
  restored = menu_with(salad, pulled_soup)
  var after = copy before, tx = saved_state.fake_tx("manager", Moment.epoch(), 0)
  way = each("remove", "replace", "publish")
  match way {
    "remove" => after.latest_pulls.remove("soho")
    "replace" => after.latest_pulls.put("soho", pulls_of(restored))
    else => put_edition(edit after, "soho", Menu { ..restored, edition: 2 })
  }

  expect get_menu(after, "soho")?.dishes == restored.dishes
  saved_state.run_rules(before, after, edit tx)
  expect (tx.broken_rule is none) == (way == "publish")
}

test "within an edition, a pull can note more warnings, but can't forget one" {
  (was, now) = (each(false, true), each(false, true))
  var before = group()
  before.latest_pulls.put("soho", soup_pulls(has_noted_milk: was))
  var after = copy before, tx = saved_state.fake_tx("buyer", Moment.epoch(), 0)
  after.latest_pulls.put("soho", soup_pulls(has_noted_milk: now))
  saved_state.run_rules(before, after, edit tx)
  expect (tx.broken_rule is none) == (now or not was)
}

fn soup_pulls(has_noted_milk: Bool) -> MenuPulls {
  strongest = if has_noted_milk { labels.Label.declared([:milk], []) } else { labels.Label.empty() }
  pulls_of(menu_with(salad, Offer { ..pulled_soup, pull: Pull { ..pull, strongest } }))
}
