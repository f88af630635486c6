// Takes dishes and swaps off a menu when their labels have become false.
import ./cookbooks { Cookbook }
import ./kitchens { Kitchen }
import ./labels { Allergen, Label }
import ./menus { Dish, Menu, Offer, Pull }
import ./state { State }

// This is part of every change, whichever route made it, so no diner can look in between.
pub fn pull_false_labels(before: State, edit after: State, now: Moment) {
  branches = after.menus.all().keys().filter(branch => may_affect(before, after, branch))
  if branches.is_empty() { return }

  for (branch, menu) in take rechecked_menus(after, branches, now) { after.menus.put(branch, menu) }
}

// Returns the menus of these branches that have something to pull, once it's pulled.
fn rechecked_menus(state: State, branches: [Text], now: Moment) -> List<(Text, Menu)> {
  book = Cookbook(state)
  var changed = List<(Text, Menu)>()
  for branch in branches {
    menu = state.menus.get(branch) else panic("the branch was listed for its menu")
    checked = recheck_menu(menu, Kitchen(book, branch), now)
    if checked != menu { changed.push((branch, checked)) }
  }

  changed
}

fn may_affect(before: State, after: State, branch: Str) -> Bool {
  // A new table won't compile until it's listed here.
  State { products, usual_products, recipes, substitutions, fryers, menus, staff: _, branches: _ } =
    after

  is_untouched = products.all_changes(before.products, (_, _, _) => false)
    and usual_products.all_changes(before.usual_products, (_, _, _) => false)
    and recipes.all_changes(before.recipes, (_, _, _) => false)
    and substitutions.all_changes(before.substitutions, ((changed, _), _, _) => changed != branch)
    and fryers.all_changes(before.fryers, ((changed, _), _, _) => changed != branch)
    and menus.all_changes(before.menus, (changed, _, _) => changed != branch)
  not is_untouched
}

// The food can be served, and the label's warning about each allergen is as strong as it should be.
spec fn is_true(label: Label, actual: Label?) -> Bool {
  actual is some(real)
    and every allergen: Allergen { label.risk(allergen).level >= real.risk(allergen).level }
}

// The offer is live exactly if it was before and its label is still true. Nothing else has changed.
spec fn is_rechecked(checked: Offer, offer: Offer, actual: Label?) -> Bool {
  (checked.pull is none) == (offer.pull is none and is_true(offer.label, actual))
    and checked.is_same_but_for_pull(offer)
}

spec fn is_dish_rechecked(checked: Dish, dish: Dish, kitchen: Kitchen) -> Bool {
  is_rechecked(checked.usual, dish.usual, kitchen.label_to_serve(dish.usual.id))
    and checked.swaps.size == dish.swaps.size
    and every i, swap in dish.swaps {
      is_rechecked(checked.swaps[i], swap, kitchen.label_to_serve(dish.usual.id, swap.id))
    }
}

fn recheck_menu(menu: Menu, kitchen: Kitchen, now: Moment) -> Menu {
  claim result.dishes.size == menu.dishes.size
  claim every i, dish in menu.dishes { is_dish_rechecked(result.dishes[i], dish, kitchen) }

  Menu { ..menu, dishes: menu.dishes.map(dish => recheck_dish(dish, kitchen, now)) }
}

fn recheck_dish(dish: Dish, kitchen: Kitchen, now: Moment) -> Dish {
  claim is_dish_rechecked(result, dish, kitchen)

  recipe = dish.usual.id
  Dish {
    usual: recheck(dish.usual, kitchen.label_to_serve(recipe), now),
    swaps: dish.swaps.map(swap => recheck(swap, kitchen.label_to_serve(recipe, swap.id), now)),
  }
}

fn recheck(offer: Offer, actual: Label?, now: Moment) -> Offer {
  claim is_rechecked(result, offer, actual)

  // The harm: a diner is told that it's free of something that it has, or might have.
  claim every allergen: Allergen {
    if result.pull is none and result.label.risk(allergen) is :free {
      actual is some(real) and real.risk(allergen) is :free
    }
  }

  is_false = not (actual is some(real) and offer.label.covers(real))
  if offer.is_live() and is_false {
    Offer { ..offer, pull: Pull { at: now, actual } }
  } else {
    offer
  }
}
