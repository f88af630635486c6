// Why an offer that no risk reaches is safe to eat.
part of harms

spec fn is_clear(node: Node, state: State, branch: Str, allergen: Allergen) -> Bool {
  not truth.gets(state, branch, node, allergen, :unknown)
}

spec fn node_of(part: Part) -> Node {
  match part {
    :ingredient(id) => :ingredient(id)
    :recipe(id) => :recipe(id)
  }
}

proof fn true_label_is_safe(
  label: Label,
  id: Text,
  swap_id: Str?,
  state: State,
  branch: Str,
  allergen: Allergen,
  depth: Int,
) {
  require truth.is_true(label, state, branch, id, swap_id), label.risk(allergen) is :free
  claim is_safe_to_eat(id, swap_id, state, branch, allergen, depth)

  prove not truth.carries(state, branch, id, swap_id, allergen, :unknown)
  prove truth.is_served_in(state, :frying(id), id, swap_id)

  frying_is_safe(id, state, branch, allergen, depth)
  prove every part: Part {
    if truth.is_served_in(state, node_of(part), id, swap_id) {
      is_safe(part, state, branch, allergen, depth)
    }
  } by {
    part_is_safe(part, state, branch, allergen, depth)
  }

  if state.recipes.row(id) is some(recipe) {
    if swap_id is some(chosen) and recipe.swaps.get(chosen) is some(swap) {
      prove every part in recipe.parts {
        swap.remove.has(part) or truth.is_served_in(state, node_of(part), id, swap_id)
      }

      prove every part in swap.add { truth.is_served_in(state, node_of(part), id, swap_id) }
    } else {
      prove every part in recipe.parts { truth.is_served_in(state, node_of(part), id, swap_id) }
    }
  }
}

proof fn has_nothing_of_its_own(node: Node, state: State, branch: Str, allergen: Allergen) {
  require is_clear(node, state, branch, allergen)
  claim truth.own_risk(state, branch, node, allergen) is :free

  if truth.own_risk(state, branch, node, allergen) is not :free {
    truth.gets_at(state, branch, node, allergen, :unknown, truth.Depth { steps: 0 })
  }
}

proof fn source_is_clear(from: Node, into: Node, state: State, branch: Str, allergen: Allergen) {
  require is_clear(into, state, branch, allergen), truth.goes_into(state, branch, from, into)
  claim is_clear(from, state, branch, allergen)

  if not is_clear(from, state, branch, allergen) {
    truth.passes_on(state, branch, from, into, allergen, :unknown)
  }
}

proof fn part_is_safe(part: Part, state: State, branch: Str, allergen: Allergen, depth: Int) {
  require is_clear(node_of(part), state, branch, allergen)
  claim is_safe(part, state, branch, allergen, depth)
  decreases (depth, 0)

  has_nothing_of_its_own(node_of(part), state, branch, allergen)
  if depth > 0 and part is :recipe(id) and state.recipes.row(id) is some(recipe) {
    source_is_clear(:frying(id), :recipe(id), state, branch, allergen)
    frying_is_safe(id, state, branch, allergen, depth - 1)
    prove every inner in recipe.parts { is_safe(inner, state, branch, allergen, depth - 1) } by {
      source_is_clear(node_of(inner), :recipe(id), state, branch, allergen)
      part_is_safe(inner, state, branch, allergen, depth - 1)
    }
  }
}

proof fn frying_is_safe(id: Text, state: State, branch: Str, allergen: Allergen, depth: Int) {
  require is_clear(:frying(id), state, branch, allergen), state.recipes.row(id) is not none
  claim is_safely_fried(id, state, branch, allergen, depth)
  decreases (depth, 1)

  prove every fryer_id: Text {
    if state.fryers.row((branch, fryer_id)) is some(fryer) and truth.lists(fryer, id) {
      is_known_free(fryer.oil, state, branch, allergen) and every other in fryer.recipes {
        is_safe(:recipe(other), state, branch, allergen, depth)
          and state.recipes.row(other) is some(recipe)
          and every _, swap in recipe.swaps {
            every part in swap.add { is_safe(part, state, branch, allergen, depth) }
          }
      }
    }
  } by {
    if state.fryers.row((branch, fryer_id)) is some(used) and truth.lists(used, id) {
      prove truth.fries(state, branch, fryer_id, id)
      source_is_clear(:ingredient(used.oil), :frying(id), state, branch, allergen)
      has_nothing_of_its_own(:ingredient(used.oil), state, branch, allergen)
      source_is_clear(:fryer(fryer_id), :frying(id), state, branch, allergen)
      has_nothing_of_its_own(:fryer(fryer_id), state, branch, allergen)
      prove every food in used.recipes {
        is_safe(:recipe(food), state, branch, allergen, depth)
          and state.recipes.row(food) is some(recipe)
          and every _, swap in recipe.swaps {
            every part in swap.add { is_safe(part, state, branch, allergen, depth) }
          }
      } by {
        prove truth.fries(state, branch, fryer_id, food)
        source_is_clear(:recipe(food), :fryer(fryer_id), state, branch, allergen)
        part_is_safe(:recipe(food), state, branch, allergen, depth)
        if state.recipes.row(food) is some(fried) {
          prove every swap_id, swap in fried.swaps {
            every part in swap.add { is_safe(part, state, branch, allergen, depth) }
          } by {
            source_is_clear(:swap(food, swap_id), :fryer(fryer_id), state, branch, allergen)
            source_is_clear(node_of(part), :swap(food, swap_id), state, branch, allergen)
            part_is_safe(part, state, branch, allergen, depth)
          }
        }
      }
    }
  }
}
