import json
import server/scenarios { kill, start }
import ./names { Name }
import ./recipes { Swap }
import ./scenes { Group, menu_at, must_put, open_group, recipe_of, summary, swap_of, with_server }

with scenarios

// Both branches serve the burger, its aioli as a dip, and chips from a fryer of their own.
fn open_with_menus() -> Group {
  group = open_group()
  group.add_burger()
  group.add_fried_food()
  group.record("sesame", `{"contains":["sesame"]}`)
  for branch in ["soho", "leeds"] {
    group.fry(branch, "main", ["chips"])
    group.publish(branch, ["burger", "aioli", "chips"])
  }

  group
}

// Lists what's been pulled, as "burger" for a dish or "burger/no-sauce" for a swap.
fn pulled(group: Group, branch: Str) -> List<Text> {
  menu = json.parse(group.manager.get("/branches/{branch}/publication").body)
  var found = List<Text>()
  for dish in menu.at("dishes").items() {
    id = dish.at("id").text()
    if dish.at("pulled").at("at").opt_text() is not none { found.push(id) }
    for swap in dish.at("swaps").items() {
      if swap.at("pulled").at("at").opt_text() is not none {
        found.push("{id}/{swap.at("id").text()}")
      }
    }
  }

  found
}

test "a substitution that adds an allergen pulls that branch's dishes until it republishes" {
  with_server(() => {
    group = open_with_menus()
    group.substitute("soho", "garlic", "sesame")
    expect pulled(group, "soho") == ["burger", "burger/rice-bun", "aioli"]
    expect pulled(group, "leeds").is_empty()
    why = group.manager.get("/branches/soho/publication").json_at("dishes.1.pulled.actual")
    expect summary(why) == "eggs sesame"

    // Neither going back to the usual product nor another branch's publishing restores them.
    expect group.buyer.delete("/branches/soho/substitutions/garlic").status() == 204
    group.publish("leeds", ["burger"])
    expect pulled(group, "soho") == ["burger", "burger/rice-bun", "aioli"]

    group.substitute("soho", "garlic", "sesame")
    group.publish("soho", ["aioli"])
    expect pulled(group, "soho").is_empty()
    expect summary(group.manager.get("/branches/soho/publication").json_at("dishes.0.label"))
      == "eggs sesame"
  })
}

test "a supplier's new list pulls dishes at each branch that buys the product" {
  with_server(() => {
    group = open_with_menus()
    group.substitute("leeds", "potato", "garlic")
    group.record(
      "potato",
      each(`{"contains":["sulphites"]}`, `{"contains":[],"may_contain":["celery"]}`, `null`),
    )
    expect pulled(group, "soho") == ["chips"] and pulled(group, "leeds").is_empty()
  })
}

test "any other change that makes a label false pulls the dish too" {
  with_server(() => {
    group = open_with_menus()
    match each(0..7) {
      0 => must_put(group.buyer, "/ingredients/potato", `{"product":"sesame"}`)
      1 => expect group.buyer.delete("/ingredients/potato").status() == 204
      2 => group.draft("chips", recipe_of("potato flour", is_fried: true))
      3 => group.fry("soho", "main", ["chips", "fish"])
      4 => group.fry("soho", "main", ["chips"], oil: "egg")
      5 => expect group.manager.delete("/branches/soho/fryers/main").status() == 204
      else => {
        group.substitute("soho", "potato", "garlic")
        group.record("potato", `{"contains":["soya"]}`)
        expect pulled(group, "soho").is_empty()
        expect group.buyer.delete("/branches/soho/substitutions/potato").status() == 204
      }
    }

    expect pulled(group, "soho") == ["chips"]
  })
}

// As "product egg".
fn cause_at(group: Group, offer: Str) -> Text {
  menu = group.manager.get("/branches/soho/publication")
  ["kind", "id"].map(field => menu.text_at("{offer}.pulled.cause.{field}")).join(" ")
}

test "a pull names what was saved or deleted, and later changes don't replace that" {
  with_server(() => {
    group = open_with_menus()
    cause =
      each("product potato", "ingredient oil", "substitution oil", "recipe chips", "fryer main")
    is_deleted = each(false, true)
    match (cause.cut(' ').0, is_deleted) {
      ("product", _) => group.record("potato", `null`)
      ("ingredient", false) => must_put(group.buyer, "/ingredients/oil", `{"product":"sesame"}`)
      ("ingredient", true) => expect group.buyer.delete("/ingredients/oil").status() == 204
      ("substitution", false) => group.substitute("soho", "oil", "sesame")
      ("substitution", true) => {
        for branch in ["soho", "leeds"] { group.substitute(branch, "oil", "garlic") }
        group.record("oil", `null`)
        expect group.buyer.delete("/branches/soho/substitutions/oil").status() == 204
      }
      ("recipe", _) => group.draft("chips", recipe_of("potato flour", is_fried: true))
      (_, false) => group.fry("soho", "main", ["chips", "fish"])
      (_, true) => expect group.manager.delete("/branches/soho/fryers/main").status() == 204
    }

    expect cause_at(group, "dishes.2") == cause
    group.substitute("soho", "potato", "cod")
    kill()
    start([])
    expect cause_at(group, "dishes.2") == cause
  })
}

test "a dish stays if it loses an allergen, or gains one that it's already labelled with" {
  with_server(() => {
    group = open_with_menus()
    group.substitute("soho", "egg", "garlic")
    group.substitute("soho", "beef", "cheese")
    expect pulled(group, "soho").is_empty()
  })
}

test "a dish is pulled when a doubt or a trace becomes a fact" {
  with_server(() => {
    group = open_with_menus()
    group.record("potato", each(`null`, `{"contains":[],"may_contain":["soya"]}`))
    group.publish("soho", ["chips"])
    group.record("potato", `{"contains":["soya"]}`)
    expect pulled(group, "soho") == ["chips"]
  })
}

test "a swap is pulled alone when only its label is false, or the chef drops it" {
  with_server(() => {
    group = open_with_menus()
    group.substitute("soho", "rice-bun", "bun")
    expect pulled(group, "soho") == ["burger/rice-bun"]

    group.draft("burger", recipe_of("bun beef cheese @aioli", swaps: [
      swap_of("rice-bun", "bun", "rice-bun"),
    ]))
    expect pulled(group, "leeds") == ["burger/no-sauce"]
  })
}

test "a change that's refused pulls nothing" {
  with_server(() => {
    group = open_with_menus()
    expect group.try_draft("mayo", recipe_of("cod @burger")) == 409
    expect group.chef.delete("/recipes/{each("mayo", "chips")}").status() == 409
    expect group.buyer.delete("/products/egg").status() == 409
    expect pulled(group, "soho").is_empty()
  })
}

test "a dish that loses its fryer is pulled, even if its label was unknown already" {
  with_server(() => {
    group = open_with_menus()
    group.record("potato", `null`)
    group.publish("soho", ["chips"])
    group.fry("soho", "main", [])
    expect pulled(group, "soho") == ["chips"]
  })
}

// A burger with the swaps "no-bun" and "no-cheese". The other arguments describe the second.
fn draft_burger(group: Group, parts: Str, name: Str, remove: Str, add: Str = "") {
  (id, swap) = swap_of("no-cheese", remove, add)
  swaps = [(id, Swap { ..swap, name: Name(name) }), swap_of("no-bun", "bun", "")]
  group.draft("burger", recipe_of(parts, swaps: swaps))
}

const plain = "bun patty cheese"
const buttered = "bun patty cheese butter"

fn open_with_burgers() -> Group {
  group = open_group()
  group.stock("bun", `{"contains":["gluten"]}`)
  group.stock("patty", `{"contains":[]}`)
  for dairy in ["cheese", "butter"] { group.stock(dairy, `{"contains":["milk"]}`) }
  draft_burger(group, plain, "No cheese", "cheese")
  for branch in ["soho", "leeds"] { group.publish(branch, ["burger"]) }
  group
}

fn expect_no_cheese_pulled(group: Group, branch: Str) {
  expect pulled(group, branch) == ["burger/no-cheese"]
  expect menu_at(branch).dishes.map(dish => dish.swaps.map(swap => swap.id)) == [["no-bun"]]
  without_milk = menu_at(branch, "free_of=milk")
  expect without_milk.dishes.is_empty() and without_milk.only_with_swap.is_empty()
}

fn expect_soho_removes_milk_as(name: Str) {
  dishes = menu_at("soho", "free_of=milk").only_with_swap
  expect dishes.flat_map(dish => dish.swaps.map(swap => (swap.name, swap.removes)))
    == [(Text(name), [Allergen.milk])]
}

test "a rewritten swap is pulled at each branch until it republishes, though its label is true" {
  with_server(() => {
    group = open_with_burgers()
    draft_burger(group, buttered, "No dairy", "cheese butter")
    for branch in ["soho", "leeds"] {
      expect_no_cheese_pulled(group, branch)
      publication = group.manager.get("/branches/{branch}/publication")
      expect summary(publication.json_at("dishes.0.swaps.0.pulled.actual")) == "gluten"
    }

    draft_burger(group, plain, "No cheese", "cheese")
    for branch in ["soho", "leeds"] { expect_no_cheese_pulled(group, branch) }
    kill()
    start([])
    for branch in ["soho", "leeds"] { expect_no_cheese_pulled(group, branch) }

    draft_burger(group, buttered, "No dairy", "cheese butter")
    group.publish("soho", ["burger"])
    expect_soho_removes_milk_as("No dairy")
    expect_no_cheese_pulled(group, "leeds")
  })
}

test "a swap outlasts a new name or order, but not another helping" {
  with_server(() => {
    group = open_with_burgers()
    draft_burger(group, buttered, "No dairy", "cheese butter")
    group.publish("soho", ["burger"])
    draft_burger(group, buttered, "Dairy-free", "butter cheese")
    expect_soho_removes_milk_as("No dairy")

    draft_burger(group, buttered, "Dairy-free", "butter cheese", add: "patty")
    expect_no_cheese_pulled(group, "soho")

    group.publish("soho", ["burger"])
    expect_soho_removes_milk_as("Dairy-free")
    draft_burger(group, buttered, "Dairy-free", "butter cheese", add: "patty patty")
    expect_no_cheese_pulled(group, "soho")
  })
}

test "an edit inside a recipe that a swap adds is judged by the swap's label" {
  with_server(() => {
    group = open_with_burgers()
    group.draft("extra", recipe_of("patty"))
    draft_burger(group, plain, "No cheese", "cheese", add: "@extra")
    group.publish("soho", ["burger"])
    group.draft("extra", recipe_of("patty patty"))
    expect_soho_removes_milk_as("No cheese")

    group.draft("extra", recipe_of("patty butter"))
    expect_no_cheese_pulled(group, "soho")
  })
}
