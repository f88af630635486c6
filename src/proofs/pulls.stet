// Why a branch needs no recheck if a change leaves its rows and the group's alone.
part of pulls

spec fn cooks_alike(a: State, b: State, branch: Str) -> Bool {
  every id: Text {
    a.products.row(id) == b.products.row(id)
      and a.usual_products.row(id) == b.usual_products.row(id)
      and a.recipes.row(id) == b.recipes.row(id)
      and a.substitutions.row((branch, id)) == b.substitutions.row((branch, id))
      and a.fryers.row((branch, id)) == b.fryers.row((branch, id))
  }
}

proof fn menu_stays_true(menu: Menu, a: State, b: State, branch: Str) {
  require cooks_alike(a, b, branch), truth.is_menu_true(menu, a, branch)
  claim truth.is_menu_true(menu, b, branch)

  prove every dish in menu.dishes { truth.is_dish_true(dish, b, branch) } by {
    if dish.usual.pull is none {
      label_stays_true(dish.usual.label, a, b, branch, dish.usual.id, none)
    }

    prove every swap in dish.swaps {
      if swap.pull is none { truth.is_true(swap.label, b, branch, dish.usual.id, swap.id) }
    } by {
      label_stays_true(swap.label, a, b, branch, dish.usual.id, swap.id)
    }
  }
}

proof fn label_stays_true(label: Label, a: State, b: State, branch: Str, id: Str, swap: Str?) {
  require cooks_alike(a, b, branch), truth.is_true(label, a, branch, id, swap)
  claim truth.is_true(label, b, branch, id, swap)

  prove truth.is_written(b, id, swap)
  prove every node: Node {
    if truth.is_served_in(b, node, id, swap) { truth.is_served_in(a, node, id, swap) }
  }

  prove every node: Node, depth: truth.Depth {
    if truth.lacks_fryer_within(b, branch, node, depth.steps) {
      truth.lacks_fryer_within(a, branch, node, depth.steps)
    }
  } by {
    same_lack(a, b, branch, node, depth.steps)
  }

  prove every node: Node, allergen: Allergen, risk: Risk, depth: truth.Depth {
    if truth.gets_within(b, branch, node, allergen, risk, depth.steps) {
      truth.gets_within(a, branch, node, allergen, risk, depth.steps)
    }
  } by {
    same_risk(a, b, branch, node, allergen, risk, depth.steps)
  }

  prove truth.can_be_made(b, branch, id, swap)
  prove every allergen: Allergen, risk: Risk {
    if truth.carries(b, branch, id, swap, allergen, risk) {
      truth.carries(a, branch, id, swap, allergen, risk)
    }
  }
}

proof fn same_own_risk(a: State, b: State, branch: Str, node: Node, allergen: Allergen) {
  require cooks_alike(a, b, branch)
  claim truth.own_risk(a, branch, node, allergen) == truth.own_risk(b, branch, node, allergen)
}

proof fn same_risk(
  a: State,
  b: State,
  branch: Str,
  node: Node,
  allergen: Allergen,
  risk: Risk,
  steps: Int,
) {
  require cooks_alike(a, b, branch), truth.gets_within(b, branch, node, allergen, risk, steps)
  claim truth.gets_within(a, branch, node, allergen, risk, steps)
  decreases steps

  same_own_risk(a, b, branch, node, allergen)
  if steps > 0 {
    prove every from: Node {
      if truth.goes_into(b, branch, from, node)
          and truth.gets_within(b, branch, from, allergen, risk, steps - 1) {
        truth.goes_into(a, branch, from, node)
          and truth.gets_within(a, branch, from, allergen, risk, steps - 1)
      }
    } by {
      same_risk(a, b, branch, from, allergen, risk, steps - 1)
    }
  }
}

proof fn same_lack(a: State, b: State, branch: Str, node: Node, steps: Int) {
  require cooks_alike(a, b, branch), truth.lacks_fryer_within(b, branch, node, steps)
  claim truth.lacks_fryer_within(a, branch, node, steps)
  decreases steps

  if steps > 0 {
    prove every from: Node {
      if truth.goes_into(b, branch, from, node)
          and truth.lacks_fryer_within(b, branch, from, steps - 1) {
        truth.goes_into(a, branch, from, node)
          and truth.lacks_fryer_within(a, branch, from, steps - 1)
      }
    } by {
      same_lack(a, b, branch, from, steps - 1)
    }
  }
}
