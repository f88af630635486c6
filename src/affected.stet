// Finds the branches where a change may have added a warning, or rewritten a swap. Other changes
// wait while a menu is rechecked, so most rows of an import mustn't cause that.
part proofs/affected

import ./changes { changed_keys }
import ./cookbooks { Node, product_label }
import ./labels { Allergen, Label, Risk }
import ./menus { Menu, Offer }
import ./saved_menus { menu_of }
import ./state { State }
import ./truth
import ./usage

// The store only knows what differs between two states of the same change.
pub spec fn is_one_change(before: State, after: State) -> Bool {
  after.products.has_same_origin(before.products)
    and after.usual_products.has_same_origin(before.usual_products)
    and after.recipes.has_same_origin(before.recipes)
    and after.substitutions.has_same_origin(before.substitutions)
    and after.fryers.has_same_origin(before.fryers)
    and after.editions.has_same_origin(before.editions)
    and after.latest_pulls.has_same_origin(before.latest_pulls)
}

pub fn affected_branches(before: State, after: State) -> List<Text> {
  claim if is_one_change(before, after) and truth.menus_are_sound(before) {
    every branch: Text {
      if menu_of(after, branch) is some(menu) {
        result.has(branch) or truth.is_menu_sound(menu, after, branch)
      }
    }
  }

  claim if is_one_change(before, after) {
    every branch: Text {
      if menu_of(after, branch) is some(menu) {
        result.has(branch) or truth.offers_no_rewrite(menu, before.recipes, after.recipes)
      }
    }
  }

  // A new table won't compile until it's listed here.
  State {
    recipes,
    fryers,
    editions,
    latest_pulls,
    products: _,
    usual_products: _,
    substitutions: _,
    staff: _,
    branches: _,
  } = after

  published = editions.all().keys()
  if published.is_empty() { return published }
  if changed_keys(before.recipes, recipes).any(id => usage.cooks(after, id)) { return published }

  rebought = rebought_ingredients(before, after)
  are_used = usage.uses_any(after, rebought)
  affected = published.filter(branch => {
    (are_used and gains_warning(before, after, branch, rebought))
      or not fryers.all_changes(before.fryers, ((changed, _), _, _) => changed != branch)
      or not editions.all_changes(before.editions, (changed, _, _) => changed != branch)
      or not latest_pulls.all_changes(before.latest_pulls, (changed, _, _) => changed != branch)
  })

  prove every branch: Text {
    if is_one_change(before, after) and published.has(branch) and not affected.has(branch) {
      cooks_no_worse(before, after, branch) and menu_of(after, branch) == menu_of(before, branch)
    }
  }

  prove every branch: Text {
    if is_one_change(before, after)
        and truth.menus_are_sound(before)
        and menu_of(after, branch) is some(menu)
        and not affected.has(branch) {
      truth.is_menu_sound(menu, after, branch)
    }
  } by {
    if truth.menus_are_sound(before)
        and menu_of(before, branch) is some(saved)
        and menu_of(after, branch) == saved
        and cooks_no_worse(before, after, branch) {
      menu_stays_sound(saved, before, after, branch)
    }
  }

  affected
}

spec fn bought_risk(state: State, branch: Str, ingredient: Str, allergen: Allergen) -> Risk {
  truth.own_risk(state, branch, :ingredient(ingredient), allergen)
}

// The ingredients whose product, or that product's row, may have changed at some branch.
fn rebought_ingredients(before: State, after: State) -> Set<Text> {
  claim if is_one_change(before, after) {
    every branch: Text, id: Text, allergen: Allergen {
      result.has(id)
        or bought_risk(after, branch, id, allergen) == bought_risk(before, branch, id, allergen)
    }
  }

  var found = bought_as(after, changed_keys(before.products, after.products))
  found.add_all(changed_keys(before.usual_products, after.usual_products))
  for (_, id) in changed_keys(before.substitutions, after.substitutions) { found.add(id) }
  found
}

// The ingredients that any of these products is bought for.
fn bought_as(state: State, products: Set<Text>) -> Set<Text> {
  claim every id: Text {
    if state.usual_products.row(id) is some(product) and products.has(product) { result.has(id) }
  }

  claim every branch: Text, id: Text {
    if state.substitutions.row((branch, id)) is some(saved) and products.has(saved.product) {
      result.has(id)
    }
  }

  var found = Set<Text>()
  if products.is_empty() { return found }
  for row in state.usual_products.all() {
    if products.has(row.value()) { found.add(row.key()) }
  }

  for row in state.substitutions.all() {
    invariant every branch: Text, id: Text {
      if state.substitutions.row((branch, id)) is some(saved) and products.has(saved.product) {
        found.has(id) or _rest.rows_left().has((branch, id))
      }
    }

    if products.has(row.value().product) { found.add(row.key().1) }
  }

  found
}

// Whether any of these ingredients warns more strongly of something than it did at this branch.
fn gains_warning(before: State, after: State, branch: Str, ingredients: Set<Text>) -> Bool {
  claim result or every id in ingredients { is_bought_no_worse(before, after, branch, id) }

  ingredients.any(
    id => not bought_label(before, branch, id).covers(bought_label(after, branch, id))
  )
}

fn bought_label(state: State, branch: Str, ingredient: Str) -> Label {
  claim every allergen: Allergen {
    result.risk(allergen) == bought_risk(state, branch, ingredient, allergen)
  }

  product_label(state, usage.product_for(state, branch, ingredient))
}
