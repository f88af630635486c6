// What a dish's label should be, said in terms of the stored rows. None of this runs, and it calls
// none of the code that derives labels. The claims in kitchens.stet and rechecks.stet are about it.
part proofs/truth

import ./branches { Fryer }
import ./cookbooks { Node }
import ./labels { Allergen, Label, LabelView, Risk }
import ./menus { Dish, Menu, Offer }
import ./recipes { Part, Recipe, Recipes, Swap }
import ./saved_menus { menu_of }
import ./state { State }

// An ingredient that nothing is bought for is unknown.
pub spec fn product_risk(state: State, product: Text?, allergen: Allergen) -> Risk {
  id = product else return :unknown
  found = state.products.row(id) else return :unknown
  found.label.risk(allergen)
}

pub spec fn is_part(node: Node, part: Part) -> Bool {
  match part {
    :ingredient(id) => node is :ingredient(named) and named == id
    :recipe(id) => node is :recipe(named) and named == id
  }
}

pub spec fn is_among(node: Node, parts: [Part]) -> Bool {
  any part in parts { is_part(node, part) }
}

// The node goes straight into the recipe with this id, as it's written.
pub spec fn is_in_usual(node: Node, id: Str, recipe: Recipe) -> Bool {
  is_among(node, recipe.parts) or (node is :frying(fried) and fried == id)
}

// The swap removes the node at least as many times as the recipe lists it.
pub spec fn is_taken_out(node: Node, recipe: Recipe, swap: Swap) -> Bool {
  any part in swap.remove {
    is_part(node, part)
      and swap.remove.count(other => other == part) >= recipe.parts.count(other => other == part)
  }
}

// The node goes straight into the recipe once a swap is made.
pub spec fn is_in_swapped(node: Node, id: Str, recipe: Recipe, swap: Swap) -> Bool {
  (is_in_usual(node, id, recipe) and not is_taken_out(node, recipe, swap))
    or is_among(node, swap.add)
}

pub spec fn lists(fryer: Fryer, id: Str) -> Bool {
  any listed in fryer.recipes { listed == id }
}

pub spec fn fries(state: State, branch: Str, fryer_id: Str, recipe: Str) -> Bool {
  state.fryers.row((branch, fryer_id)) is some(fryer)
    and lists(fryer, recipe)
    and state.recipes.row(recipe) is not none
}

pub spec fn has_fryer(state: State, branch: Str, recipe: Str) -> Bool {
  any fryer_id: Text { fries(state, branch, fryer_id, recipe) }
}

pub spec fn needs_fryer(state: State, branch: Str, id: Str) -> Bool {
  state.recipes.row(id) is some(recipe) and recipe.is_fried and not has_fryer(state, branch, id)
}

// What a node has of its own at a branch, before anything goes into it.
pub spec fn own_risk(state: State, branch: Str, node: Node, allergen: Allergen) -> Risk {
  match node {
    :ingredient(id) => {
      bought = state.substitutions.row((branch, id))?.product else state.usual_products.row(id)
      product_risk(state, bought, allergen)
    }
    :recipe(id) => unknown_if(state.recipes.row(id) is none)
    :frying(id) => unknown_if(needs_fryer(state, branch, id))
    :swap(_, _) => :free
    :fryer(id) => unknown_if(
      state.fryers.row((branch, id)) is some(fryer)
        and any listed in fryer.recipes { state.recipes.row(listed) is none }
    )
  }
}

pub spec fn unknown_if(is_in_doubt: Bool) -> Risk {
  if is_in_doubt { :unknown } else { :free }
}

// Whether `from` goes straight into `into` at a branch.
pub spec fn goes_into(state: State, branch: Str, from: Node, into: Node) -> Bool {
  match into {
    :ingredient(_) => false
    :recipe(id) => state.recipes.row(id) is some(recipe) and is_in_usual(from, id, recipe)

    // What's fried takes up the oil, and what else has been in the fryer.
    :frying(id) => match from {
      :fryer(fryer_id) => fries(state, branch, fryer_id, id)
      :ingredient(oil) => any fryer_id: Text {
        fries(state, branch, fryer_id, id)
          and state.fryers.row((branch, fryer_id)) is some(fryer)
          and fryer.oil == oil
      }
      else => false
    }

    // A fryer gets each recipe that it lists, and whatever their swaps add.
    :fryer(fryer_id) => match from {
      :recipe(id) => fries(state, branch, fryer_id, id)
      :swap(id, swap_id) =>
        fries(state, branch, fryer_id, id) and stored_swap(state, id, swap_id) is not none
      else => false
    }

    :swap(id, swap_id) => has_fryer(state, branch, id)
      and stored_swap(state, id, swap_id) is some(swap)
      and is_among(from, swap.add)
  }
}

pub spec fn stored_swap(state: State, id: Str, swap_id: Str) -> Swap? {
  recipe = state.recipes.row(id) else return none
  recipe.swaps.get(swap_id)
}

// The node has this risk or a stronger one, of its own or from something up to `steps` away. Only
// traces come out of a fryer.
pub spec fn gets_within(
  state: State,
  branch: Str,
  node: Node,
  allergen: Allergen,
  risk: Risk,
  steps: Int,
) -> Bool {
  decreases steps

  own_risk(state, branch, node, allergen).level >= risk.level
    or (steps > 0 and any from: Node {
      goes_into(state, branch, from, node)
        and not (from is :fryer(_) and risk is :contains)
        and gets_within(state, branch, from, allergen, risk, steps - 1)
    })
}

// A spec's Int has no upper limit.
pub spec data Depth { steps: Int }

pub spec fn gets(state: State, branch: Str, node: Node, allergen: Allergen, risk: Risk) -> Bool {
  any depth: Depth {
    gets_within(state, branch, node, allergen, risk, depth.steps)
  }
}

// From here on, an offer is the recipe `id` as it's written, or with the swap `swap_id`.
pub spec fn is_written(state: State, id: Str, swap_id: Str?) -> Bool {
  if swap_id is some(chosen) {
    stored_swap(state, id, chosen) is not none
  } else {
    state.recipes.row(id) is not none
  }
}

pub spec fn is_served_in(state: State, node: Node, id: Str, swap_id: Str?) -> Bool {
  recipe = state.recipes.row(id) else return false
  chosen = swap_id else return is_in_usual(node, id, recipe)
  recipe.swaps.get(chosen) is some(swap) and is_in_swapped(node, id, recipe, swap)
}

// Something in the offer, or in oil that it shares, has this risk or a stronger one.
pub spec fn carries(
  state: State,
  branch: Str,
  id: Str,
  swap_id: Str?,
  allergen: Allergen,
  risk: Risk,
) -> Bool {
  any node: Node {
    is_served_in(state, node, id, swap_id) and gets(state, branch, node, allergen, risk)
  }
}

// The label gives each warning that the offer calls for, and no other.
pub spec fn is_exact(label: Label, state: State, branch: Str, id: Str, swap_id: Str?) -> Bool {
  every allergen: Allergen, risk: Risk {
    risk is :free
      or (label.risk(allergen).level >= risk.level)
        == carries(state, branch, id, swap_id, allergen, risk)
  }
}

// The offer can be made, and these four lists are its exact label.
pub spec fn is_todays(view: LabelView, state: State, branch: Str, id: Str, swap_id: Str?) -> Bool {
  can_be_made(state, branch, id, swap_id) and any label: Label {
    view.shows(label) and is_exact(label, state, branch, id, swap_id)
  }
}

// The node is a frying that no fryer lists, or a recipe that has one up to `steps` down.
pub spec fn lacks_fryer_within(state: State, branch: Str, node: Node, steps: Int) -> Bool {
  decreases steps

  match node {
    :frying(id) => needs_fryer(state, branch, id)
    :recipe(_) => steps > 0 and any from: Node {
      goes_into(state, branch, from, node) and lacks_fryer_within(state, branch, from, steps - 1)
    }
    else => false
  }
}

pub spec fn lacks_fryer(state: State, branch: Str, node: Node) -> Bool {
  any depth: Depth { lacks_fryer_within(state, branch, node, depth.steps) }
}

pub spec fn can_be_made(state: State, branch: Str, id: Str, swap_id: Str?) -> Bool {
  is_written(state, id, swap_id) and every node: Node {
    if is_served_in(state, node, id, swap_id) { not lacks_fryer(state, branch, node) }
  }
}

// The offer can be made, and the label gives each warning that it calls for, or a stronger one.
pub spec fn is_true(label: Label, state: State, branch: Str, id: Str, swap_id: Str?) -> Bool {
  can_be_made(state, branch, id, swap_id) and every allergen: Allergen, risk: Risk {
    if carries(state, branch, id, swap_id, allergen, risk) {
      label.risk(allergen).level >= risk.level
    }
  }
}

// An offer is sound if it's live and has a true label, or if it's pulled and has noted each warning
// that it calls for.
pub spec fn is_offer_sound(
  offer: Offer,
  state: State,
  branch: Str,
  id: Str,
  swap_id: Str?,
) -> Bool {
  pull = offer.pull else return is_true(offer.label, state, branch, id, swap_id)
  if can_be_made(state, branch, id, swap_id) {
    is_true(pull.strongest, state, branch, id, swap_id)
  } else {
    true
  }
}

pub spec fn is_dish_sound(dish: Dish, state: State, branch: Str) -> Bool {
  is_offer_sound(dish.usual, state, branch, dish.usual.id, none)
    and every swap in dish.swaps { is_offer_sound(swap, state, branch, dish.usual.id, swap.id) }
}

pub spec fn is_menu_sound(menu: Menu, state: State, branch: Str) -> Bool {
  every dish in menu.dishes { is_dish_sound(dish, state, branch) }
}

// At every branch, each live dish and swap has a true label, and no pull has missed a warning.
pub spec fn menus_are_sound(state: State) -> Bool {
  every branch: Text {
    if menu_of(state, branch) is some(menu) { is_menu_sound(menu, state, branch) }
  }
}

pub spec fn are_same_helpings(a: [Part], b: [Part]) -> Bool {
  every part: Part {
    a.count(other => other == part) == b.count(other => other == part)
  }
}

// The swap is in both, but removes or adds more or fewer helpings of some part.
pub spec fn is_rewritten(before: Recipes, after: Recipes, id: Str, swap_id: Str) -> Bool {
  before.row(id) is some(earlier)
    and earlier.swaps.get(swap_id) is some(was)
    and after.row(id) is some(recipe)
    and recipe.swaps.get(swap_id) is some(now)
    and not (are_same_helpings(was.remove, now.remove) and are_same_helpings(was.add, now.add))
}

pub spec fn offers_no_rewrite(menu: Menu, before: Recipes, after: Recipes) -> Bool {
  every dish in menu.dishes {
    every swap in dish.swaps {
      swap.pull is not none or not is_rewritten(before, after, dish.usual.id, swap.id)
    }
  }
}

// No swap that's still live anywhere has been rewritten by this change. One that's dropped has no
// true label, and a pull lasts, so a live swap does just what it did when it was published.
pub spec fn live_swaps_are_unchanged(before: State, after: State) -> Bool {
  every branch: Text {
    if menu_of(after, branch) is some(menu) {
      offers_no_rewrite(menu, before.recipes, after.recipes)
    }
  }
}
