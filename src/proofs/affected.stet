// Why a branch needs no recheck if nothing that's in use has changed for the worse.
part of affected

spec fn is_bought_no_worse(a: State, b: State, branch: Str, ingredient: Str) -> Bool {
  every allergen: Allergen {
    bought_risk(b, branch, ingredient, allergen).level
      <= bought_risk(a, branch, ingredient, allergen).level
  }
}

pub spec fn cooks_no_worse(a: State, b: State, branch: Str) -> Bool {
  every id: Text {
    (is_bought_no_worse(a, b, branch, id) or not usage.is_used(b, id))
      and (a.recipes.row(id) == b.recipes.row(id) or not usage.is_cooked(b, id))
      and a.fryers.row((branch, id)) == b.fryers.row((branch, id))
  }
}

// The node's own row is as it was, or is an ingredient that has gained no warning.
spec fn is_kept(a: State, b: State, branch: Str, node: Node) -> Bool {
  match node {
    :ingredient(id) => is_bought_no_worse(a, b, branch, id)
    :recipe(id) | :frying(id) | :swap(id, _) => a.recipes.row(id) == b.recipes.row(id)
    :fryer(_) => true
  }
}

pub proof fn menu_stays_sound(menu: Menu, a: State, b: State, branch: Str) {
  require cooks_no_worse(a, b, branch), truth.is_menu_sound(menu, a, branch)
  require menu_of(b, branch) == menu
  claim truth.is_menu_sound(menu, b, branch)

  prove every dish in menu.dishes { truth.is_dish_sound(dish, b, branch) } by {
    offer_stays_sound(dish.usual, a, b, branch, dish.usual.id, none)
    prove every swap in dish.swaps {
      truth.is_offer_sound(swap, b, branch, dish.usual.id, swap.id)
    } by {
      offer_stays_sound(swap, a, b, branch, dish.usual.id, swap.id)
    }
  }
}

proof fn offer_stays_sound(offer: Offer, a: State, b: State, branch: Str, id: Str, swap: Str?) {
  require cooks_no_worse(a, b, branch), truth.is_offer_sound(offer, a, branch, id, swap)
  require a.recipes.row(id) == b.recipes.row(id)
  claim truth.is_offer_sound(offer, b, branch, id, swap)

  pull = offer.pull else return label_stays_true(offer.label, a, b, branch, id, swap)
  if truth.can_be_made(b, branch, id, swap) {
    could_be_made(a, b, branch, id, swap)
    label_stays_true(pull.strongest, a, b, branch, id, swap)
  }
}

proof fn could_be_made(a: State, b: State, branch: Str, id: Str, swap: Str?) {
  require cooks_no_worse(a, b, branch), truth.can_be_made(b, branch, id, swap)
  require a.recipes.row(id) == b.recipes.row(id)
  claim truth.can_be_made(a, branch, id, swap)

  prove every node: Node {
    if truth.is_served_in(a, node, id, swap) {
      truth.is_served_in(b, node, id, swap) and is_kept(a, b, branch, node)
    }
  }

  prove every node: Node, depth: truth.Depth {
    if is_kept(a, b, branch, node) and truth.lacks_fryer_within(a, branch, node, depth.steps) {
      truth.lacks_fryer_within(b, branch, node, depth.steps)
    }
  } by {
    lack_stays(a, b, branch, node, depth.steps)
  }
}

pub proof fn label_stays_true(label: Label, a: State, b: State, branch: Str, id: Str, swap: Str?) {
  require cooks_no_worse(a, b, branch), truth.is_true(label, a, branch, id, swap)
  require a.recipes.row(id) == b.recipes.row(id)
  claim truth.is_true(label, b, branch, id, swap)

  prove truth.is_written(b, id, swap)
  prove every node: Node {
    if truth.is_served_in(b, node, id, swap) {
      truth.is_served_in(a, node, id, swap) and is_kept(a, b, branch, node)
    }
  }

  prove every node: Node, depth: truth.Depth {
    if is_kept(a, b, branch, node) and truth.lacks_fryer_within(b, branch, node, depth.steps) {
      truth.lacks_fryer_within(a, branch, node, depth.steps)
    }
  } by {
    same_lack(a, b, branch, node, depth.steps)
  }

  prove every node: Node, allergen: Allergen, risk: Risk, depth: truth.Depth {
    if is_kept(a, b, branch, node)
        and truth.gets_within(b, branch, node, allergen, risk, depth.steps) {
      truth.gets_within(a, branch, node, allergen, risk, depth.steps)
    }
  } by {
    no_new_risk(a, b, branch, node, allergen, risk, depth.steps)
  }

  prove truth.can_be_made(b, branch, id, swap)
  prove every allergen: Allergen, risk: Risk {
    if truth.carries(b, branch, id, swap, allergen, risk) {
      truth.carries(a, branch, id, swap, allergen, risk)
    }
  }
}

proof fn no_new_own_risk(a: State, b: State, branch: Str, node: Node, allergen: Allergen) {
  require cooks_no_worse(a, b, branch), is_kept(a, b, branch, node)
  claim truth.own_risk(a, branch, node, allergen).level
    >= truth.own_risk(b, branch, node, allergen).level
}

proof fn same_input(a: State, b: State, branch: Str, from: Node, into: Node) {
  require cooks_no_worse(a, b, branch), is_kept(a, b, branch, into)
  require truth.goes_into(b, branch, from, into)
  claim truth.goes_into(a, branch, from, into) and is_kept(a, b, branch, from)
}

proof fn no_new_risk(
  a: State,
  b: State,
  branch: Str,
  node: Node,
  allergen: Allergen,
  risk: Risk,
  steps: Int,
) {
  require cooks_no_worse(a, b, branch), is_kept(a, b, branch, node)
  require truth.gets_within(b, branch, node, allergen, risk, steps)
  claim truth.gets_within(a, branch, node, allergen, risk, steps)
  decreases steps

  no_new_own_risk(a, b, branch, node, allergen)
  if steps > 0 {
    prove every from: Node {
      if truth.goes_into(b, branch, from, node)
          and truth.gets_within(b, branch, from, allergen, risk, steps - 1) {
        truth.goes_into(a, branch, from, node)
          and truth.gets_within(a, branch, from, allergen, risk, steps - 1)
      }
    } by {
      same_input(a, b, branch, from, node)
      no_new_risk(a, b, branch, from, allergen, risk, steps - 1)
    }
  }
}

proof fn same_lack(a: State, b: State, branch: Str, node: Node, steps: Int) {
  require cooks_no_worse(a, b, branch), is_kept(a, b, branch, node)
  require truth.lacks_fryer_within(b, branch, node, steps)
  claim truth.lacks_fryer_within(a, branch, node, steps)
  decreases steps

  if steps > 0 {
    prove every from: Node {
      if truth.goes_into(b, branch, from, node)
          and truth.lacks_fryer_within(b, branch, from, steps - 1) {
        truth.goes_into(a, branch, from, node)
          and truth.lacks_fryer_within(a, branch, from, steps - 1)
      }
    } by {
      same_lack(a, b, branch, from, steps - 1)
    }
  }
}

proof fn lack_stays(a: State, b: State, branch: Str, node: Node, steps: Int) {
  require cooks_no_worse(a, b, branch), is_kept(a, b, branch, node)
  require truth.lacks_fryer_within(a, branch, node, steps)
  claim truth.lacks_fryer_within(b, branch, node, steps)
  decreases steps

  if steps > 0 and node is :recipe(_) {
    prove every from: Node {
      if truth.goes_into(a, branch, from, node)
          and truth.lacks_fryer_within(a, branch, from, steps - 1) {
        truth.goes_into(b, branch, from, node)
          and truth.lacks_fryer_within(b, branch, from, steps - 1)
      }
    } by {
      lack_stays(a, b, branch, from, steps - 1)
    }
  }
}
