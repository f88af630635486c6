import json
import server/scenarios
import ./scenes { Group, must_put, open_group, recipe_of, summary, swap_of, with_server }

with scenarios

// Both branches serve the burger, its aioli as a dip, and chips from a fryer of their own.
fn open_with_menus() -> Group {
  group = open_group()
  group.add_burger()
  group.add_fried_food()
  group.record("sesame", `{"contains":["sesame"]}`)
  for branch in ["soho", "leeds"] {
    group.fry(branch, "main", ["chips"])
    group.publish(branch, ["burger", "aioli", "chips"])
  }

  group
}

// Lists what's been pulled, as "burger" for a dish or "burger/no-sauce" for a swap.
fn pulled(group: Group, branch: Str) -> List<Text> {
  menu = json.parse(group.manager.get("/branches/{branch}/publication").body)
  var found = List<Text>()
  for dish in menu.at("dishes").items() {
    id = dish.at("id").text()
    if dish.at("pulled").at("at").opt_text() is not none { found.push(id) }
    for swap in dish.at("swaps").items() {
      if swap.at("pulled").at("at").opt_text() is not none {
        found.push("{id}/{swap.at("id").text()}")
      }
    }
  }

  found
}

test "a substitution that adds an allergen pulls that branch's dishes until it republishes" {
  with_server(() => {
    group = open_with_menus()
    group.substitute("soho", "garlic", "sesame")
    expect pulled(group, "soho") == ["burger", "burger/rice-bun", "aioli"]
    expect pulled(group, "leeds").is_empty()
    why = group.manager.get("/branches/soho/publication").json_at("dishes.1.pulled.actual")
    expect summary(why) == "eggs sesame"

    // Neither going back to the usual product nor another branch's publishing restores them.
    expect group.buyer.delete("/branches/soho/substitutions/garlic").status() == 204
    group.publish("leeds", ["burger"])
    expect pulled(group, "soho") == ["burger", "burger/rice-bun", "aioli"]

    group.substitute("soho", "garlic", "sesame")
    group.publish("soho", ["aioli"])
    expect pulled(group, "soho").is_empty()
    expect summary(group.manager.get("/branches/soho/publication").json_at("dishes.0.label"))
      == "eggs sesame"
  })
}

test "a supplier's new list pulls dishes at each branch that buys the product" {
  with_server(() => {
    group = open_with_menus()
    group.substitute("leeds", "potato", "garlic")
    group.record(
      "potato",
      each(`{"contains":["sulphites"]}`, `{"contains":[],"may_contain":["celery"]}`, `null`),
    )
    expect pulled(group, "soho") == ["chips"] and pulled(group, "leeds").is_empty()
  })
}

test "any other change that makes a label false pulls the dish too" {
  with_server(() => {
    group = open_with_menus()
    match each(0..7) {
      0 => must_put(group.buyer, "/ingredients/potato", `{"product":"sesame"}`)
      1 => expect group.buyer.delete("/ingredients/potato").status() == 204
      2 => group.draft("chips", recipe_of("potato flour", is_fried: true))
      3 => group.fry("soho", "main", ["chips", "fish"])
      4 => group.fry("soho", "main", ["chips"], oil: "egg")
      5 => expect group.manager.delete("/branches/soho/fryers/main").status() == 204
      else => {
        group.substitute("soho", "potato", "garlic")
        group.record("potato", `{"contains":["soya"]}`)
        expect pulled(group, "soho").is_empty()
        expect group.buyer.delete("/branches/soho/substitutions/potato").status() == 204
      }
    }

    expect pulled(group, "soho") == ["chips"]
  })
}

test "a dish stays if it loses an allergen, or gains one that it's already labelled with" {
  with_server(() => {
    group = open_with_menus()
    group.substitute("soho", "egg", "garlic")
    group.substitute("soho", "beef", "cheese")
    expect pulled(group, "soho").is_empty()
  })
}

test "a dish is pulled when a doubt or a trace becomes a fact" {
  with_server(() => {
    group = open_with_menus()
    group.record("potato", each(`null`, `{"contains":[],"may_contain":["soya"]}`))
    group.publish("soho", ["chips"])
    group.record("potato", `{"contains":["soya"]}`)
    expect pulled(group, "soho") == ["chips"]
  })
}

test "a swap is pulled alone when only its label is false, or the chef drops it" {
  with_server(() => {
    group = open_with_menus()
    group.substitute("soho", "rice-bun", "bun")
    expect pulled(group, "soho") == ["burger/rice-bun"]

    group.draft("burger", recipe_of("bun beef cheese @aioli", swaps: [
      swap_of("rice-bun", "bun", "rice-bun"),
    ]))
    expect pulled(group, "leeds") == ["burger/no-sauce"]
  })
}

test "a change that's refused pulls nothing" {
  with_server(() => {
    group = open_with_menus()
    expect group.try_draft("mayo", recipe_of("cod @burger")) == 409
    expect group.chef.delete("/recipes/{each("mayo", "chips")}").status() == 409
    expect group.buyer.delete("/products/egg").status() == 409
    expect pulled(group, "soho").is_empty()
  })
}

test "a dish that loses its fryer is pulled, even if its label was unknown already" {
  with_server(() => {
    group = open_with_menus()
    group.record("potato", `null`)
    group.publish("soho", ["chips"])
    group.fry("soho", "main", [])
    expect pulled(group, "soho") == ["chips"]
  })
}
