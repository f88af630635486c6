// What must never happen to a diner, said without the nodes and links of truth.stet. These would
// fail if its definitions left out a way for an allergen to reach a plate.
part proofs/harms

import ./cookbooks { Node }
import ./diners
import ./labels { Allergen, Label }
import ./menus { Menu }
import ./affected { label_stays_true }
import ./recipes { Part }
import ./saved_menus { menu_of }
import ./state { State }
import ./truth
import ./usage

// The part is known to be free of the allergen, and so is all that's in it or shares its oil, as
// far as `depth` recipes away.
spec fn is_safe(part: Part, state: State, branch: Str, allergen: Allergen, depth: Int) -> Bool {
  decreases (depth, 0)

  match part {
    :ingredient(id) => is_known_free(id, state, branch, allergen)
    :recipe(id) => state.recipes.row(id) is some(recipe)
      and (depth <= 0
        or (is_safely_fried(id, state, branch, allergen, depth - 1)
          and every inner in recipe.parts { is_safe(inner, state, branch, allergen, depth - 1) }))
  }
}

// The branch buys a product for it, and that supplier's list rules the allergen out.
spec fn is_known_free(ingredient: Str, state: State, branch: Str, allergen: Allergen) -> Bool {
  bought =
    state.substitutions.row((branch, ingredient))?.product else state.usual_products.row(ingredient)
  bought is some(id)
    and state.products.row(id) is some(product)
    and product.label.risk(allergen) is :free
}

// Any fryer that the recipe goes in has safe oil, and only fries safe food, with or without a swap.
spec fn is_safely_fried(
  id: Str,
  state: State,
  branch: Str,
  allergen: Allergen,
  depth: Int,
) -> Bool {
  decreases (depth, 1)

  every fryer_id: Text {
    if state.fryers.row((branch, fryer_id)) is some(fryer)
        and any listed in fryer.recipes { listed == id } {
      is_known_free(fryer.oil, state, branch, allergen) and every other in fryer.recipes {
        is_safe(:recipe(other), state, branch, allergen, depth)
          and state.recipes.row(other) is some(recipe)
          and every _, swap in recipe.swaps {
            every part in swap.add { is_safe(part, state, branch, allergen, depth) }
          }
      }
    }
  }
}

spec fn helpings(parts: [Part], part: Part) -> Int { parts.count(listed => listed == part) }

// The same for a whole plate, which is the recipe `id` as it's written or with one swap. A part
// only stops counting if the swap takes every helping of it off the plate.
spec fn is_safe_to_eat(
  id: Str,
  swap_id: Str?,
  state: State,
  branch: Str,
  allergen: Allergen,
  depth: Int,
) -> Bool {
  recipe = state.recipes.row(id) else return false
  if not is_safely_fried(id, state, branch, allergen, depth) { return false }
  chosen = swap_id
    else return every part in recipe.parts { is_safe(part, state, branch, allergen, depth) }
  swap = recipe.swaps.get(chosen) else return false
  (every part in recipe.parts {
    helpings(swap.remove, part) >= helpings(recipe.parts, part)
      or is_safe(part, state, branch, allergen, depth)
  }) and every part in swap.add { is_safe(part, state, branch, allergen, depth) }
}

// A diner is never told that a dish or a swap is free of something that's in it or in its oil, or
// that might be, however deep the recipes go. `State.rules` proves the first `require`.
pub proof fn free_means_free(
  state: State,
  branch: Str,
  menu: Menu,
  avoided: [Allergen],
  allergen: Allergen,
  depth: Int,
) {
  require truth.menus_are_sound(state), menu_of(state, branch) == menu
  claim every dish in diners.show_menu(menu, avoided).dishes
      + diners.show_menu(menu, avoided).only_with_swap {
    (if dish.label.free_of.has(allergen) {
      is_safe_to_eat(dish.id, none, state, branch, allergen, depth)
    })
      and every swap in dish.swaps {
        if swap.label.free_of.has(allergen) {
          is_safe_to_eat(dish.id, swap.id, state, branch, allergen, depth)
        }
      }
  }

  // A dish is safe for the same reason as a swap: its live label is true.
  prove every dish in menu.dishes {
    if dish.usual.pull is none and dish.usual.label.risk(allergen) is :free {
      is_safe_to_eat(dish.usual.id, none, state, branch, allergen, depth)
    }
  } by {
    true_label_is_safe(dish.usual.label, dish.usual.id, none, state, branch, allergen, depth)
  }

  prove every dish in menu.dishes {
    every swap in dish.swaps {
      if swap.pull is none and swap.label.risk(allergen) is :free {
        is_safe_to_eat(dish.usual.id, swap.id, state, branch, allergen, depth)
      }
    }
  } by {
    true_label_is_safe(swap.label, dish.usual.id, swap.id, state, branch, allergen, depth)
  }
}

// Refusing a substitution for an unknown ingredient never holds up a recall. Had it been saved,
// just the same labels would be true, of any dish or swap, at any branch.
pub proof fn unknown_ingredient_changes_no_label(
  state: State,
  saved: State,
  ingredient: Text,
  label: Label,
  branch: Str,
  id: Str,
  swap_id: Str?,
) {
  require not usage.knows(state, ingredient)
  require identical(saved, State { ..state, substitutions: saved.substitutions })
  require every at: Text, other: Text {
    other == ingredient
      or saved.substitutions.row((at, other)) == state.substitutions.row((at, other))
  }

  claim truth.is_true(label, saved, branch, id, swap_id)
    == truth.is_true(label, state, branch, id, swap_id)

  if truth.is_true(label, state, branch, id, swap_id) {
    label_stays_true(label, state, saved, branch, id, swap_id)
  }

  if truth.is_true(label, saved, branch, id, swap_id) {
    label_stays_true(label, saved, state, branch, id, swap_id)
  }
}
