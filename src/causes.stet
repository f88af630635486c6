// Says which change pulled a dish or a swap.
import json { Json }
import ./changes { changed_keys }
import ./state { State }

pub type Kind = product | ingredient | substitution | recipe | fryer

// A row that was saved or deleted. A substitution's `id` is its ingredient.
pub data Cause is Json { kind: Kind, id: Text }

// Each route edits one row at most in these tables, so there's never a choice to make.
// Substitutions that ended as the change began don't count, since they've had a recheck of their
// own.
pub fn cause_of(before: State, after: State, now: Moment) -> Cause? {
  // A new table won't compile until it's listed here.
  State {
    products,
    usual_products,
    substitutions,
    recipes,
    fryers,
    editions: _,
    latest_pulls: _,
    staff: _,
    branches: _,
  } = after

  for id in changed_keys(before.products, products) { return Cause { kind: :product, id } }
  for id in changed_keys(before.usual_products, usual_products) {
    return Cause { kind: :ingredient, id }
  }

  for key in changed_keys(before.substitutions, substitutions) {
    has_ended = not substitutions.has(key) and before.substitutions.get(key)?.is_over(now) == true
    if not has_ended { return Cause { kind: :substitution, id: key.1 } }
  }

  for id in changed_keys(before.recipes, recipes) { return Cause { kind: :recipe, id } }
  for (_, id) in changed_keys(before.fryers, fryers) { return Cause { kind: :fryer, id } }
  none
}
