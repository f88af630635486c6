import ./branches { Fryer }
import ./menus { Dish }
import ./products { Product }
import ./saved_menus { put_edition }
import ./scenes { recipe_of, swap_of }
import ./substitutions { Substitution }

// A supplier's list, or none if it's unknown.
type Listed = (List<Allergen>, List<Allergen>)?

fn product_of(listed: Listed, name: Str = "A product") -> Product {
  label = listed.map(((contains, traces)) => Label.declared(contains, traces)) else Label.unknown()
  Product { name, supplier: "Acme", label }
}

// Both branches serve a burger, with mayo in it and cheese as a swap, and fry chips in lard. Each
// ingredient, and the unused kale, has a product of the same name.
fn serving(product: Product) -> State {
  var state = State {}
  for id in ["egg", "cheese", "lard", "kale"] {
    state.products.put(id, product)
    state.usual_products.put(id, id)
  }

  state.recipes.put("mayo", recipe_of("egg"))
  state.recipes.put("burger", recipe_of("@mayo", swaps: [swap_of("cheesy", "", "cheese")]))
  state.recipes.put("chips", recipe_of("potato"))
  state.recipes.put("draft", recipe_of("egg @mayo"))
  usual = Offer { id: "burger", name: "Burger", label: product.label }
  menu = Menu { edition: 1, published_at: Moment.epoch(), dishes: [Dish { usual, swaps: [] }] }
  for branch in ["leeds", "soho"] {
    state.fryers.put((branch, "main"), Fryer { oil: "lard", recipes: ["chips"] })
    put_edition(edit state, branch, menu)
  }

  state
}

// Other changes wait for a recheck, so a needless one delays those that would pull a dish.
test "buying only rechecks a branch where an ingredient in use gains a warning" (
  was: Listed,
  now: Listed,
) {
  (usual, other) = (product_of(was), product_of(each(was, now), name: "Another"))
  id = each("egg", "cheese", "lard", "kale")
  way = each("new list", "new usual product", "substitution", "substitute's new list", "unbought")
  var before = serving(usual)
  before.products.put("other", if way == "substitute's new list" { usual } else { other })
  if way == "substitute's new list" {
    before.substitutions.put(("soho", id), Substitution { product: "other" })
  }

  var after = copy before, reached: List<Text> = ["leeds", "soho"]
  match way {
    "new list" => after.products.put(id, other)
    "new usual product" => after.usual_products.put(id, "other")
    "substitution" | "substitute's new list" => {
      after.products.put("other", other)
      after.substitutions.put(("soho", id), Substitution { product: "other" })
      reached = ["soho"]
    }
    else => {
      after.products.put("unbought", other)
      reached = []
    }
  }

  if id == "kale" or usual.label.covers(other.label) { reached = [] }
  expect affected_branches(before, after) == reached
}

test "a recipe only causes a recheck if a menu, a fryer or another recipe has it" {
  id = each("burger", "chips", "mayo", "draft", "new")
  before = serving(product_of(none))
  var after = copy before
  if each(true, false) {
    after.recipes.put(id, recipe_of("kale"))
  } else {
    after.recipes.remove(id)
  }

  expect affected_branches(before, after).is_empty() == (id is "draft" | "new")
}
