// Says what the stored rows use: the product that a branch buys for an ingredient, and whether
// anything still names a product, an ingredient or a recipe.
import ./state { State }
import ./truth

// The branch's substitute, or else the group's usual product.
pub fn product_for(state: State, branch: Str, ingredient: Str) -> Text? {
  state.substitutions.get((branch, ingredient))?.product else state.usual_products.get(ingredient)
}

pub fn buys(state: State, product: Str) -> Bool {
  state.usual_products.all().any(row => row.value() == product)
    or state.substitutions.all().any(row => row.value().product == product)
}

// The ingredient is in a recipe or a swap, or is a fryer's oil.
pub spec fn is_used(state: State, ingredient: Str) -> Bool {
  (any id: Text {
    state.recipes.row(id) is some(recipe) and recipe.has_ingredient(ingredient)
  })
    or any branch: Text, id: Text {
      state.fryers.row((branch, id)) is some(fryer) and fryer.oil == ingredient
    }
}

pub fn uses_any(state: State, ingredients: Set<Text>) -> Bool {
  claim result == any id in ingredients { is_used(state, id) }

  if ingredients.is_empty() { return false }
  for row in state.recipes.all() {
    if row.value().has_any(ingredients) { return true }
  }

  for row in state.fryers.all() {
    prove state.fryers.row((row.key().0, row.key().1)) == row.value()
    if ingredients.has(row.value().oil) { return true }
  }

  false
}

// Any other id may be a misspelling of one of these.
pub fn knows(state: State, ingredient: Str) -> Bool {
  claim result == (state.usual_products.row(ingredient) is not none or is_used(state, ingredient))

  state.usual_products.has(ingredient) or uses_any(state, Set.of([Text(ingredient)]))
}

// Another recipe, a fryer or a menu has this recipe.
pub spec fn is_cooked(state: State, recipe: Str) -> Bool {
  (any id: Text {
    state.recipes.row(id) is some(outer) and outer.calls_for(recipe)
  })
    or (any branch: Text, id: Text {
      state.fryers.row((branch, id)) is some(fryer) and truth.lists(fryer, recipe)
    })
    or any branch: Text {
      state.editions.row(branch) is some(menu)
        and any dish in menu.dishes { dish.usual.id == recipe }
    }
}

pub fn cooks(state: State, recipe: Str) -> Bool {
  claim result or not is_cooked(state, recipe)

  for row in state.recipes.all() {
    invariant every id: Text {
      if state.recipes.row(id) is some(outer) and outer.calls_for(recipe) {
        _rest.rows_left().has(id)
      }
    }

    if row.value().inner_recipes().has(recipe) { return true }
  }

  for row in state.fryers.all() {
    invariant every branch: Text, id: Text {
      if state.fryers.row((branch, id)) is some(fryer) and truth.lists(fryer, recipe) {
        _rest.rows_left().has((branch, id))
      }
    }

    if row.value().recipes.any(id => id == recipe) { return true }
  }

  for row in state.editions.all() {
    invariant every branch: Text {
      if state.editions.row(branch) is some(menu)
          and any dish in menu.dishes { dish.usual.id == recipe } {
        _rest.rows_left().has(branch)
      }
    }

    if row.value().dishes.any(dish => dish.usual.id == recipe) { return true }
  }

  false
}
