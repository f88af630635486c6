// Starts the server on rows that it didn't save itself, as it does after an upgrade.
import server/members
import server/rules
import server/saved_state
import server/scenarios { anonymous, wait }
import server/store
import ./branches { Branch }
import ./labels { Label }
import ./main
import ./names { Id, Name }
import ./products { Product }
import ./recipes { Recipes }
import ./scenes {
  admin_settings, can_log_in, hire, listed_pulls, log_in, names_at, recipe_of, start_as, summary,
  swap_of,
}
import ./state as current { admin_role }

// A menu as it was saved before pulls had causes.
data Pull { at: Moment, actual: Label? }
data Offer { id: Id, name: Name, label: Label, pull: Pull? = none }
data Dish { usual: Offer, swaps: List<Offer> }
data Menu { edition: Int, published_at: Moment, dishes: List<Dish> }

// Some of `State`'s tables, without its rules or its pulls.
type OldState {
  branches: store.Table<Text, Branch> = store.Table(),
  products: store.Table<Text, Product> = store.Table(),
  usual_products: store.Table<Text, Text> = store.Table(),
  substitutions: store.Table<(Text, Text), Text> = store.Table(),
  recipes: Recipes = store.Table(),
  menus: store.Table<Text, Menu> = store.Table(),
}

OldState is store.Tables

OldState is saved_state.Stored {
  fn rules(_before: OldState, _after: OldState, edit _tx: saved_state.Tx) {}
}

// Both burgers have a swap that removes one slice of cheese, and is labelled free of milk.
fn OldState.serve_burgers(edit self) {
  (plain, milky) = (Label.empty(), Label.declared([:milk], []))
  for (id, label) in [("bun", plain), ("cheese", milky)] {
    @products.put(id, Product { name: "A product", supplier: "Acme", label })
    @usual_products.put(id, id)
  }

  swaps = [swap_of("less", "cheese", "")]
  @recipes.put("single", recipe_of("bun cheese", swaps: swaps))
  @recipes.put("double", recipe_of("bun cheese cheese", swaps: swaps))

  less = Offer { id: "less", name: "Less cheese", label: plain }
  dishes = [
    Dish { usual: Offer { id: "double", name: "Double", label: milky }, swaps: [less] },
    Dish { usual: Offer { id: "single", name: "Single", label: milky }, swaps: [less] },
  ]
  @branches.put("soho", Branch { name: "Soho" })
  @menus.put("soho", Menu { edition: 1, published_at: Moment.epoch(), dishes })
}

// Each of these makes the single burger's label false.
type Fault = product | unbought | ingredient | recipe | fryer | label

fn OldState.falsify_single(edit self, fault: Fault) {
  match fault {
    :product => _ = @products.update("bun", bun => { bun.label = Label.declared([], [:sesame]) })
    :unbought => @usual_products.remove("bun")
    :ingredient => @recipes.put("single", recipe_of("bun cheese pickle"))
    :recipe => @recipes.remove("single")
    :fryer => _ = @recipes.update("single", single => { single.is_fried = true })
    :label => _ = @menus.update("soho", menu => { menu.dishes[1].usual.label = Label.empty() })
  }
}

fn OldState.pull_single(edit self) {
  _ = @menus.update("soho", menu => {
    menu.dishes[1].usual.pull = Pull { at: Moment.epoch(), actual: Label.unknown() }
  })
}

fn OldState.pull_double_for_soya(edit self) {
  actual = Label.declared([:milk, :soya], [])
  _ = @menus.update("soho", menu => {
    menu.dishes[0].usual.pull = Pull { at: Moment.epoch(), actual }
    menu.dishes[0].swaps.clear()
  })
}

fn OldState.substitute_nuts(edit self) {
  label = Label.declared([:peanuts], [])
  @products.put("nut-bun", Product { name: "A product", supplier: "Acme", label })
  @substitutions.put(("soho", "bun"), "nut-bun")
}

fn OldState.pull_then_substitute(edit self) {
  @pull_double_for_soya()
  @substitute_nuts()
}

fn save_old_rows(happened: pure fn(edit OldState)) {
  database = saved_state.Database<OldState>.new()
  with saved_state.Store = database.open() {
    database.change(rules.no_caller(), (state, _) => {
      state.serve_burgers()
      happened(edit state)
    })
  }
}

// Starts the server on the burgers, after whatever `happened` to them under the older release.
fn with_old_rows(happened: pure fn(edit OldState), settings: [Str] = [], scene: fn()) {
  scenarios.run(() => upgraded_main(happened), settings: settings, scene)
}

fn upgraded_main(happened: pure fn(edit OldState)) -> u8 {
  save_old_rows(happened) catch _ { return 1 }
  main.main()
}

test "a false label that an older release saved is pulled before a diner sees it" with scenarios {
  with_old_rows(
    _ => {},
    () => {
      without_milk = anonymous().get("/branches/soho/menu?free_of=milk")
      expect without_milk.int_at("only_with_swap.size") == 1
      expect without_milk.text_at("only_with_swap.0.id") == "single"
      expect anonymous().get("/branches/soho/menu").int_at("dishes.size") == 2
    },
  )
}

test "a saved dish isn't shown, whatever makes its label false" with scenarios {
  fault = each(Fault.all)
  with_old_rows(
    state => state.falsify_single(fault),
    () => {
      menu = anonymous().get("/branches/soho/menu")
      expect menu.status() == 200 and not menu.contains("single")
    },
  )
}

test "an older release's pull, and one made at the start, have no cause and can be undone"
    with scenarios {
  with_old_rows(OldState.pull_single, admin_settings(), () => {
    manager = hire(log_in("admin"), "manager", `{"manages":["soho"]}`)
    list = manager.get("/pulls")
    expect listed_pulls(list) == ["soho/double", "soho/single"] and not list.contains("cause")

    proposals = [0, 1].map(i => list.json_at("pulls.{i}.proposal")).join(",")
    expect manager.post("/branches/soho/amendments", `{"publish":[` + proposals + "]}").status()
      == 204
    expect anonymous().get("/branches/soho/menu").int_at("dishes.size") == 2
    expect listed_pulls(manager.get("/pulls")).is_empty()
  })
}

test "an older release's substitution has no end, and can be given one" with scenarios {
  with_old_rows(OldState.substitute_nuts, admin_settings(), () => {
    buyer = hire(log_in("admin"), "buyer", `{"is_buyer":true}`)
    expect buyer.get("/branches/soho/substitutions").json_at("ingredients")
      == `[{"ingredient":"bun","product":"nut-bun"}]`
    expect summary(buyer.get("/branches/soho/recipes/single/label").body) == "milk peanuts"

    body = `{"product":"nut-bun","until":"2027-03-02T06:00:00Z"}`
    expect buyer.put("/branches/soho/substitutions/bun", body).status() == 204
    wait(24h)
    expect summary(buyer.get("/branches/soho/recipes/single/label").body) == "milk"
  })
}

test "an older release's pull drops what it recorded, and what it had at the first start"
    with scenarios {
  with_old_rows(OldState.pull_then_substitute, admin_settings(), () => {
    buyer = hire(log_in("admin"), "buyer", `{"is_buyer":true}`)
    expect names_at(buyer.get("/pulls"), "pulls.0.drops") == "soya"
    expect buyer.delete("/branches/soho/substitutions/bun").status() == 204
    expect names_at(buyer.get("/pulls"), "pulls.0.drops") == "peanuts soya"
  })
}

// Older releases added an admin, and left the earlier ones.
fn add_two_admins() {
  with saved_state.Store = current.database.open() {
    members.add_admin_from_env("OLD_NAME", "OLD_PASSWORD", current.database, role: admin_role)
    members.add_admin_from_env("ADMIN_NAME", "ADMIN_PASSWORD", current.database, role: admin_role)
  }
}

fn main_after_two_admins() -> u8 {
  if Env.get("ADMIN_NAME") == "second" {
    add_two_admins() catch _ { return 1 }
  }

  main.main()
}

test "admins that an older release made last until a start creates another" with scenarios {
  settings = admin_settings("second") + ["OLD_NAME=admin", "OLD_PASSWORD=admin password"]
  scenarios.run(main_after_two_admins, settings: settings, () => {
    expect can_log_in("admin") and can_log_in("second")
    start_as("third")
    expect not can_log_in("admin") and not can_log_in("second") and can_log_in("third")
  })
}
