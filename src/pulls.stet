// Takes dishes and swaps off a menu when their labels have become false.
import server/store
import ./cookbooks { Cookbook, Node }
import ./kitchens { Kitchen }
import ./labels { Allergen, Label, Risk }
import ./menus { Dish, Menu, Offer, Pull }
import ./rechecks { affected_branches, is_one_change, menu_stays_true }
import ./state { State }
import ./truth

// This is part of every change, whichever route made it, so no diner can look in between. Returns
// whether it pulled anything.
pub fn pull_false_labels(before: State, edit after: State, now: Moment) -> Bool {
  claim identical(after, State { ..old after, menus: after.menus })
  claim after.menus.has_same_origin((old after).menus)
  claim only_loses_offers(old after, after)
  claim if is_one_change(before, old after) and truth.menus_are_true(before) {
    truth.menus_are_true(after)
  }

  // Nothing else happens to any menu, so no true label is pulled, at this branch or another.
  claim every branch: Text {
    is_kept_or_rechecked(after.menus.row(branch), old after, branch)
  }

  branches = affected_branches(before, after)
  pull_at(branches, edit after, now)
}

// The same for rows that are found at the start, whose labels another release may have derived.
pub fn pull_every_false_label(edit state: State, now: Moment) -> Bool {
  claim identical(state, State { ..old state, menus: state.menus })
  claim state.menus.has_same_origin((old state).menus)
  claim only_loses_offers(old state, state)
  claim truth.menus_are_true(state)
  claim every branch: Text {
    is_kept_or_rechecked(state.menus.row(branch), old state, branch)
  }

  branches = state.menus.all().keys()
  pull_at(branches, edit state, now)
}

// This is what `State.rules` asks of a menu that isn't a new edition.
spec fn only_loses_offers(before: State, after: State) -> Bool {
  every branch: Text {
    if after.menus.row(branch) is some(menu) {
      before.menus.row(branch) is some(earlier) and menu.is_same_but_for_pulls(earlier)
    }
  }
}

spec fn is_true_elsewhere(state: State, branches: [Text]) -> Bool {
  every branch: Text {
    if state.menus.row(branch) is some(menu) {
      branches.has(branch) or truth.is_menu_true(menu, state, branch)
    }
  }
}

fn pull_at(branches: [Text], edit state: State, now: Moment) -> Bool {
  claim identical(state, State { ..old state, menus: state.menus })
  claim state.menus.has_same_origin((old state).menus)
  claim if is_true_elsewhere(old state, branches) { truth.menus_are_true(state) }
  claim every branch: Text {
    is_kept_or_rechecked(state.menus.row(branch), old state, branch)
  }

  spec unchecked = state
  pulled = rechecked_menus(state, branches, now)
  has_pulled = not pulled.is_empty()
  replace_menus(edit state.menus, pulled)
  prove every branch: Text {
    if state.menus.row(branch) is some(menu) and truth.is_menu_true(menu, unchecked, branch) {
      truth.is_menu_true(menu, state, branch)
    }
  } by {
    if state.menus.row(branch) is some(saved) and truth.is_menu_true(saved, unchecked, branch) {
      menu_stays_true(saved, unchecked, state, branch)
    }
  }

  has_pulled
}

fn replace_menus(edit menus: store.Table<Text, Menu>, take new: Map<Text, Menu>) {
  claim menus.has_same_origin(old menus)
  claim every branch: Text {
    identical(menus.row(branch), (old new).get(branch) else (old menus).row(branch))
  }

  spec all = new
  spec was = menus
  while new.size > 0 {
    invariant every branch: Text {
      if new.has(branch) {
        identical(new.get(branch), all.get(branch))
      } else {
        identical(menus.row(branch), all.get(branch) else was.row(branch))
      }
    }

    branch: Text = new.key_at(0)
    menus.put(branch, new.swap_remove(branch) else panic("it's the map's first key"))
  }
}

spec fn is_kept_or_rechecked(saved: Menu?, state: State, branch: Str) -> Bool {
  saved == state.menus.row(branch)
    or (saved is some(checked)
      and state.menus.row(branch) is some(menu)
      and is_menu_rechecked(checked, menu, state, branch))
}

// Returns each menu that has something to pull, once that's pulled.
fn rechecked_menus(state: State, branches: [Text], now: Moment) -> Map<Text, Menu> {
  claim every branch, checked in result {
    state.menus.row(branch) is some(menu)
      and is_menu_rechecked(checked, menu, state, branch)
      and truth.is_menu_true(checked, state, branch)
  }

  claim if is_true_elsewhere(state, branches) {
    every branch: Text {
      if state.menus.row(branch) is some(menu) {
        result.has(branch) or truth.is_menu_true(menu, state, branch)
      }
    }
  }

  var pulled = Map<Text, Menu>()
  if branches.is_empty() { return pulled }

  book = Cookbook(state)
  for done, branch in branches {
    invariant every other in branches[..done] {
      if state.menus.row(other) is some(menu) {
        pulled.has(other) or truth.is_menu_true(menu, state, other)
      }
    }

    menu = state.menus.get(branch) else panic("the branch was listed for its menu")
    checked = recheck_menu(menu, Kitchen(book, branch), now)
    if checked != menu { pulled[branch] = checked }
  }

  pulled
}

// The offer is live exactly if it was before and its label is still true. Nothing else has changed.
spec fn is_rechecked(checked: Offer, offer: Offer, is_true: Bool) -> Bool {
  (checked.pull is none) == (offer.pull is none and is_true)
    and (offer.pull is none or checked.pull == offer.pull)
    and checked == Offer { ..offer, pull: checked.pull }
}

spec fn is_dish_rechecked(checked: Dish, dish: Dish, state: State, branch: Str) -> Bool {
  is_rechecked(
    checked.usual,
    dish.usual,
    truth.is_true(dish.usual.label, state, branch, dish.usual.id, none),
  )
    and checked.swaps.size == dish.swaps.size
    and every i, swap in dish.swaps {
      is_rechecked(
        checked.swaps[i],
        swap,
        truth.is_true(swap.label, state, branch, dish.usual.id, swap.id),
      )
    }
}

spec fn is_menu_rechecked(checked: Menu, menu: Menu, state: State, branch: Str) -> Bool {
  checked.edition == menu.edition
    and checked.published_at == menu.published_at
    and checked.dishes.size == menu.dishes.size
    and every i, dish in menu.dishes { is_dish_rechecked(checked.dishes[i], dish, state, branch) }
}

fn recheck_menu(menu: Menu, kitchen: Kitchen, now: Moment) -> Menu {
  claim is_menu_rechecked(result, menu, kitchen.book.state, kitchen.branch)
  claim truth.is_menu_true(result, kitchen.book.state, kitchen.branch)

  Menu { ..menu, dishes: menu.dishes.map(dish => recheck_dish(dish, kitchen, now)) }
}

fn recheck_dish(dish: Dish, kitchen: Kitchen, now: Moment) -> Dish {
  claim is_dish_rechecked(result, dish, kitchen.book.state, kitchen.branch)
  claim truth.is_dish_true(result, kitchen.book.state, kitchen.branch)

  recipe = dish.usual.id
  Dish {
    usual: recheck(dish.usual, kitchen, recipe, none, now),
    swaps: dish.swaps.map(swap => recheck(swap, kitchen, recipe, swap.id, now)),
  }
}

fn recheck(offer: Offer, kitchen: Kitchen, recipe: Str, swap: Str?, now: Moment) -> Offer {
  spec state = kitchen.book.state
  claim is_rechecked(result, offer, truth.is_true(offer.label, state, kitchen.branch, recipe, swap))

  // The harm: a diner is told that it's free of something that it has, or might have.
  claim every allergen: Allergen {
    if result.pull is none and result.label.risk(allergen) is :free {
      not truth.carries(state, kitchen.branch, recipe, swap, allergen, :unknown)
    }
  }

  actual = kitchen.label_to_serve(recipe, swap)
  is_false = not (actual is some(real) and offer.label.covers(real))
  if offer.is_live() and is_false {
    Offer { ..offer, pull: Pull { at: now, actual } }
  } else {
    offer
  }
}
