// Takes dishes and swaps off a menu when their labels have become false, and swaps that have been
// rewritten. It also notes each warning that they gain while they're off it.
import server/store
import ./blame { Blame, Occasion }
import ./causes { Cause, cause_of }
import ./cookbooks { Cookbook, Node }
import ./endings { Ending }
import ./kitchens { Kitchen }
import ./labels { Allergen, Label, Risk }
import ./menus { Dish, Menu, MenuPulls, Offer, Pull, pulls_add_up }
import ./affected { affected_branches, is_one_change, menu_stays_sound }
import ./rewrites { Rewritten, rewritten_swaps }
import ./state { State }
import ./truth

// This is part of every change, whichever route made it, so no diner can look in between. Returns
// whether it pulled or noted anything.
pub fn recheck_after_change(before: State, edit after: State, now: Moment) -> Bool {
  claim identical(after, State { ..old after, pulls: after.pulls })
  claim after.pulls.has_same_origin((old after).pulls)
  claim only_adds_pulls(old after, after)
  claim if only_adds_pulls(before, old after) { only_adds_pulls(before, after) }

  // That's so branch by branch, since a change may publish at one after an ending at another.
  claim every branch: Text {
    if before.menu_of(branch) is some(earlier)
        and (old after).menu_of(branch) is some(edited)
        and edited.is_same_but_for_pulls(earlier)
        and after.menu_of(branch) is some(menu) {
      menu.is_same_but_for_pulls(earlier)
    }
  }

  claim if is_one_change(before, old after) and truth.menus_are_sound(before) {
    truth.menus_are_sound(after)
  }

  claim if is_one_change(before, old after) { truth.live_swaps_are_unchanged(before, after) }

  // Nothing else happens to any menu, so the only true labels that are pulled are rewritten swaps'.
  claim every branch: Text {
    is_kept_or_rechecked(
      after.menu_of(branch),
      old after,
      branch,
      rewritten_swaps(before.recipes, after.recipes),
    )
  }

  branches = affected_branches(before, after)
  rewritten = rewritten_swaps(before.recipes, after.recipes)
  occasion = Occasion { at: now, cause: cause_of(before, after, now) }
  spec unchecked = after
  has_changed = recheck_branches(branches, edit after, rewritten, occasion)
  prove only_adds_pulls(unchecked, after)
  prove every branch: Text {
    if before.menu_of(branch) is some(earlier)
        and unchecked.menu_of(branch) is some(edited)
        and edited.is_same_but_for_pulls(earlier)
        and after.menu_of(branch) is some(menu) {
      menu.is_same_but_for_pulls(earlier)
    }
  } by {
    if before.menu_of(branch) is some(first)
        and unchecked.menu_of(branch) is some(second)
        and second.is_same_but_for_pulls(first)
        and after.menu_of(branch) is some(third) {
      pulls_add_up(first, second, third)
    }
  }

  has_changed
}

// Rechecks the rows that are found at the start, whose labels another release may have derived.
pub fn recheck_at_start(edit state: State, now: Moment) -> Bool {
  claim identical(state, State { ..old state, pulls: state.pulls })
  claim state.pulls.has_same_origin((old state).pulls)
  claim only_adds_pulls(old state, state)
  claim truth.menus_are_sound(state)
  claim every branch: Text {
    is_kept_or_rechecked(state.menu_of(branch), old state, branch, Rewritten())
  }

  branches = state.editions.all().keys()
  recheck_branches(branches, edit state, Rewritten(), Occasion { at: now, cause: none })
}

// `after` is `before` without those substitutions. Each pull is put down to one of them.
pub fn recheck_after_endings(before: State, edit after: State, endings: [Ending], now: Moment) {
  claim identical(after, State { ..old after, pulls: after.pulls })
  claim after.pulls.has_same_origin((old after).pulls)
  claim only_adds_pulls(old after, after) and keeps_every_menu(old after, after)
  claim if is_one_change(before, old after) and truth.menus_are_sound(before) {
    truth.menus_are_sound(after)
  }

  claim every branch: Text {
    is_kept_or_rechecked(after.menu_of(branch), old after, branch, Rewritten())
  }

  branches = affected_branches(before, after)
  _ = recheck_branches(
    branches,
    edit after,
    Rewritten(),
    Occasion { at: now, cause: none },
    endings,
  )
}

// This is what `State.rules` asks of a menu that isn't a new edition.
pub spec fn only_adds_pulls(before: State, after: State) -> Bool {
  every branch: Text {
    if after.menu_of(branch) is some(menu) {
      before.menu_of(branch) is some(earlier) and menu.is_same_but_for_pulls(earlier)
    }
  }
}

pub spec fn keeps_every_menu(before: State, after: State) -> Bool {
  every branch: Text {
    if before.menu_of(branch) is not none { after.menu_of(branch) is not none }
  }
}

spec fn is_sound_elsewhere(state: State, branches: [Text]) -> Bool {
  every branch: Text {
    if state.menu_of(branch) is some(menu) {
      branches.has(branch) or truth.is_menu_sound(menu, state, branch)
    }
  }
}

spec fn offers_none_of(menu: Menu, rewritten: Rewritten) -> Bool {
  every dish in menu.dishes {
    every swap in dish.swaps {
      swap.pull is not none or not rewritten.has((dish.usual.id, swap.id))
    }
  }
}

fn recheck_branches(
  branches: [Text],
  edit state: State,
  rewritten: Rewritten,
  occasion: Occasion,
  endings: [Ending] = [],
) -> Bool {
  claim identical(state, State { ..old state, pulls: state.pulls })
  claim state.pulls.has_same_origin((old state).pulls)
  claim if is_sound_elsewhere(old state, branches) { truth.menus_are_sound(state) }
  claim every branch: Text {
    is_kept_or_rechecked(state.menu_of(branch), old state, branch, rewritten)
  }

  claim every branch in branches {
    if state.menu_of(branch) is some(menu) { offers_none_of(menu, rewritten) }
  }

  spec unchecked = state
  pulled = rechecked_menus(state, branches, rewritten, occasion, endings)
  has_changed = not pulled.is_empty()
  put_each(edit state.pulls, pulled)
  prove every branch: Text {
    if state.menu_of(branch) is some(menu) and truth.is_menu_sound(menu, unchecked, branch) {
      truth.is_menu_sound(menu, state, branch)
    }
  } by {
    if state.menu_of(branch) is some(saved) and truth.is_menu_sound(saved, unchecked, branch) {
      menu_stays_sound(saved, unchecked, state, branch)
    }
  }

  has_changed
}

fn put_each(edit rows: store.Table<Text, MenuPulls>, take new: Map<Text, MenuPulls>) {
  claim rows.has_same_origin(old rows)
  claim every branch: Text {
    identical(rows.row(branch), (old new).get(branch) else (old rows).row(branch))
  }

  spec all = new
  spec was = rows
  while new.size > 0 {
    invariant every branch: Text {
      if new.has(branch) {
        identical(new.get(branch), all.get(branch))
      } else {
        identical(rows.row(branch), all.get(branch) else was.row(branch))
      }
    }

    branch: Text = new.key_at(0)
    rows.put(branch, new.swap_remove(branch) else panic("it's the map's first key"))
  }
}

spec fn is_kept_or_rechecked(
  saved: Menu?,
  state: State,
  branch: Str,
  rewritten: Rewritten,
) -> Bool {
  saved == state.menu_of(branch)
    or (saved is some(checked)
      and state.menu_of(branch) is some(menu)
      and is_menu_rechecked(checked, menu, state, branch, rewritten))
}

// Saving them would leave the branch's menu rechecked.
spec fn are_rechecked_pulls(
  pulls: MenuPulls,
  state: State,
  branch: Str,
  rewritten: Rewritten,
) -> Bool {
  state.menu_of(branch) is some(menu)
    and state.editions.row(branch)?.with_pulls(pulls) is some(checked)
    and is_menu_rechecked(checked, menu, state, branch, rewritten)
    and truth.is_menu_sound(checked, state, branch)
    and offers_none_of(checked, rewritten)
}

// Returns the new pulls of each menu that has something to pull or to note.
fn rechecked_menus(
  state: State,
  branches: [Text],
  rewritten: Rewritten,
  occasion: Occasion,
  endings: [Ending],
) -> Map<Text, MenuPulls> {
  claim every branch, pulls in result { are_rechecked_pulls(pulls, state, branch, rewritten) }

  claim every branch in branches {
    if state.menu_of(branch) is some(menu) { result.has(branch) or offers_none_of(menu, rewritten) }
  }

  claim if is_sound_elsewhere(state, branches) {
    every branch: Text {
      if state.menu_of(branch) is some(menu) {
        result.has(branch) or truth.is_menu_sound(menu, state, branch)
      }
    }
  }

  var pulled = Map<Text, MenuPulls>()
  if branches.is_empty() { return pulled }

  book = Cookbook(state)
  for done, branch in branches {
    invariant every other, pulls in pulled { are_rechecked_pulls(pulls, state, other, rewritten) }
    invariant every other in branches[..done] {
      if state.menu_of(other) is some(menu) {
        pulled.has(other)
          or (truth.is_menu_sound(menu, state, other) and offers_none_of(menu, rewritten))
      }
    }

    menu = state.get_menu(branch) else panic("the branch was listed for its menu")
    kitchen = Kitchen(book, branch)
    checked = recheck_menu(menu, kitchen, rewritten, Blame(kitchen, endings, occasion))
    prove state.editions.row(branch) is some(edition) and checked.is_alike(edition)
    if checked != menu {
      pulls = checked.pulls()
      prove state.editions.row(branch)?.with_pulls(pulls) == checked
      pulled[branch] = pulls
    }
  }

  pulled
}

// The offer is live exactly if it was before and it may stay. Nothing else has changed, except that
// a pull may have noted more warnings.
spec fn is_rechecked(checked: Offer, offer: Offer, may_stay: Bool) -> Bool {
  (checked.pull is none) == (offer.pull is none and may_stay)
    and (if offer.pull is some(was) { checked.pull is some(now) and now.continues(was) })
    and checked == Offer { ..offer, pull: checked.pull }
}

spec fn is_dish_rechecked(
  checked: Dish,
  dish: Dish,
  state: State,
  branch: Str,
  rewritten: Rewritten,
) -> Bool {
  is_rechecked(
    checked.usual,
    dish.usual,
    truth.is_true(dish.usual.label, state, branch, dish.usual.id, none),
  )
    and checked.causes.first_items(dish.causes.size) == dish.causes
    and checked.swaps.size == dish.swaps.size
    and every i, swap in dish.swaps {
      is_rechecked(
        checked.swaps[i],
        swap,
        truth.is_true(swap.label, state, branch, dish.usual.id, swap.id)
          and not rewritten.has((dish.usual.id, swap.id)),
      )
    }
}

spec fn is_menu_rechecked(
  checked: Menu,
  menu: Menu,
  state: State,
  branch: Str,
  rewritten: Rewritten,
) -> Bool {
  checked.edition == menu.edition
    and checked.published_at == menu.published_at
    and checked.places == menu.places
    and checked.dishes.size == menu.dishes.size
    and every i, dish in menu.dishes {
      is_dish_rechecked(checked.dishes[i], dish, state, branch, rewritten)
    }
}

fn recheck_menu(menu: Menu, kitchen: Kitchen, rewritten: Rewritten, blame: Blame) -> Menu {
  claim is_menu_rechecked(result, menu, kitchen.book.state, kitchen.branch, rewritten)
  claim truth.is_menu_sound(result, kitchen.book.state, kitchen.branch)
  claim offers_none_of(result, rewritten)

  Menu { ..menu, dishes: menu.dishes.map(dish => recheck_dish(dish, kitchen, rewritten, blame)) }
}

fn recheck_dish(dish: Dish, kitchen: Kitchen, rewritten: Rewritten, blame: Blame) -> Dish {
  claim is_dish_rechecked(result, dish, kitchen.book.state, kitchen.branch, rewritten)
  claim truth.is_dish_sound(result, kitchen.book.state, kitchen.branch)

  recipe = dish.usual.id
  var causes = dish.causes
  usual = recheck(dish.usual, kitchen, recipe, none, is_rewritten: false, blame, edit causes)
  swaps = dish.swaps.map(swap => {
    invariant causes.first_items(dish.causes.size) == dish.causes

    recheck(swap, kitchen, recipe, swap.id, rewritten.has((recipe, swap.id)), blame, edit causes)
  })

  Dish { usual, swaps, causes }
}

fn recheck(
  offer: Offer,
  kitchen: Kitchen,
  recipe: Str,
  swap: Str?,
  is_rewritten: Bool,
  blame: Blame,
  edit causes: List<Cause>,
) -> Offer {
  spec state = kitchen.book.state
  claim is_rechecked(
    result,
    offer,
    truth.is_true(offer.label, state, kitchen.branch, recipe, swap) and not is_rewritten,
  )

  claim truth.is_offer_sound(result, state, kitchen.branch, recipe, swap)
  claim causes.first_items((old causes).size) == old causes

  // The harm: a diner is told that it's free of something that it has, or might have.
  claim every allergen: Allergen {
    if result.pull is none and result.label.risk(allergen) is :free {
      not truth.carries(state, kitchen.branch, recipe, swap, allergen, :unknown)
    }
  }

  // A pull gains just the warnings that the offer calls for today, and none if it can't be made.
  claim if result.pull is some(pull) {
    every allergen: Allergen, risk: Risk {
      risk is :free
        or (pull.strongest.risk(allergen).level >= risk.level)
          == ((offer.pull is some(was) and was.strongest.risk(allergen).level >= risk.level)
            or (truth.can_be_made(state, kitchen.branch, recipe, swap)
              and truth.carries(state, kitchen.branch, recipe, swap, allergen, risk)))
    }
  }

  actual = kitchen.label_to_serve(recipe, swap)
  if offer.pull is some(pull) {
    strongest = pull.strongest.mixed_with(actual else return offer)
    return Offer { ..offer, pull: Pull { ..pull, strongest } }
  }

  is_false = not (actual is some(real) and offer.label.covers(real))
  if not (is_false or is_rewritten) { return offer }

  occasion = blame.occasion_for(offer.label, kitchen.inputs_of(recipe, swap) else [])
  cause = occasion.cause.map(found => position_in(edit causes, found))
  Offer {
    ..offer,
    pull: Pull { at: occasion.at, actual, cause, strongest: actual else Label.empty() },
  }
}

// Adds the cause if it's new.
fn position_in(edit causes: List<Cause>, cause: Cause) -> u8 {
  if causes.find(cause) is some(at) { return u8(at) }
  causes.push(cause)
  u8(causes.size - 1)
}
