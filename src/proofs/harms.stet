// Why an offer that no risk reaches is safe to eat.
part of harms

spec fn is_clear(node: Node, state: State, branch: Str, allergen: Allergen) -> Bool {
  not truth.gets(state, branch, node, allergen, :unknown)
}

spec fn node_of(part: Part) -> Node {
  match part {
    :ingredient(id) => :ingredient(id)
    :recipe(id) => :recipe(id)
  }
}

proof fn true_label_is_safe(
  label: Label,
  id: Text,
  swap_id: Str?,
  state: State,
  branch: Str,
  allergen: Allergen,
  depth: Int,
) {
  require truth.is_true(label, state, branch, id, swap_id), label.risk(allergen) is :free
  claim is_safe_to_eat(id, swap_id, state, branch, allergen, depth)

  prove truth.is_served_in(state, :frying(id), id, swap_id)

  frying_is_safe(id, state, branch, allergen, depth)
  prove every part: Part {
    if truth.is_served_in(state, node_of(part), id, swap_id) {
      is_safe(part, state, branch, allergen, depth)
    }
  } by {
    part_is_safe(part, state, branch, allergen, depth)
  }
}

proof fn source_is_clear(from: Node, into: Node, state: State, branch: Str, allergen: Allergen) {
  require is_clear(into, state, branch, allergen), truth.goes_into(state, branch, from, into)
  claim is_clear(from, state, branch, allergen)

  if not is_clear(from, state, branch, allergen) {
    truth.passes_on(state, branch, from, into, allergen, :unknown)
  }
}

proof fn part_is_safe(part: Part, state: State, branch: Str, allergen: Allergen, depth: Int) {
  require is_clear(node_of(part), state, branch, allergen)
  claim is_safe(part, state, branch, allergen, depth)
  decreases (depth, 0)

  if depth > 0 and part is :recipe(id) and state.recipes.row(id) is some(recipe) {
    source_is_clear(:frying(id), :recipe(id), state, branch, allergen)
    frying_is_safe(id, state, branch, allergen, depth - 1)
    prove every inner in recipe.parts { is_safe(inner, state, branch, allergen, depth - 1) } by {
      part_is_safe(inner, state, branch, allergen, depth - 1)
    }
  }
}

proof fn frying_is_safe(id: Text, state: State, branch: Str, allergen: Allergen, depth: Int) {
  require is_clear(:frying(id), state, branch, allergen), state.recipes.row(id) is not none
  claim is_safely_fried(id, state, branch, allergen, depth)
  decreases (depth, 1)

  prove every fryer_id: Text {
    if state.fryers.row((branch, fryer_id)) is some(fryer) and truth.lists(fryer, id) {
      is_known_free(fryer.oil, state, branch, allergen) and every other in fryer.recipes {
        is_safe(:recipe(other), state, branch, allergen, depth)
          and state.recipes.row(other) is some(recipe)
          and every _, swap in recipe.swaps {
            every part in swap.add { is_safe(part, state, branch, allergen, depth) }
          }
      }
    }
  } by {
    if state.fryers.row((branch, fryer_id)) is some(used) and truth.lists(used, id) {
      source_is_clear(:ingredient(used.oil), :frying(id), state, branch, allergen)
      source_is_clear(:fryer(fryer_id), :frying(id), state, branch, allergen)
      prove every food in used.recipes {
        is_safe(:recipe(food), state, branch, allergen, depth)
          and state.recipes.row(food) is some(recipe)
          and every _, swap in recipe.swaps {
            every part in swap.add { is_safe(part, state, branch, allergen, depth) }
          }
      } by {
        prove truth.fries(state, branch, fryer_id, food)
        part_is_safe(:recipe(food), state, branch, allergen, depth)
        if state.recipes.row(food) is some(fried) {
          prove every swap_id, swap in fried.swaps {
            every part in swap.add { is_safe(part, state, branch, allergen, depth) }
          } by {
            source_is_clear(node_of(part), :swap(food, swap_id), state, branch, allergen)
          }
        }
      }
    }
  }
}
