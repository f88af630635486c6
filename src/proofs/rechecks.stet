// The terms of the claims about what a recheck does to the saved menus.
part of rechecks

// What every recheck does. It saves nothing but pulls, and each menu is either left alone or
// rechecked, so the only true labels that are pulled are those of the `rewritten` swaps.
pub spec fn is_rechecked(checked: State, state: State, rewritten: Rewritten) -> Bool {
  identical(checked, State { ..state, latest_pulls: checked.latest_pulls })
    and checked.latest_pulls.has_same_origin(state.latest_pulls)
    and only_adds_pulls(state, checked)
    and keeps_every_menu(state, checked)
    and every branch: Text {
      is_kept_or_rechecked(menu_of(checked, branch), state, branch, rewritten)
    }
}

// This is what `State.rules` asks of a menu that isn't a new edition.
pub spec fn only_adds_pulls(before: State, after: State) -> Bool {
  every branch: Text {
    if menu_of(after, branch) is some(menu) {
      menu_of(before, branch) is some(earlier) and menu.only_adds_pulls_to(earlier)
    }
  }
}

// The same branch by branch, since a change may publish at one after an ending at another.
pub spec fn still_only_adds_pulls(before: State, edited: State, checked: State) -> Bool {
  every branch: Text {
    if menu_of(before, branch) is some(earlier)
        and menu_of(edited, branch) is some(unchecked)
        and unchecked.only_adds_pulls_to(earlier)
        and menu_of(checked, branch) is some(menu) {
      menu.only_adds_pulls_to(earlier)
    }
  }
}

proof fn rechecks_add_up(before: State, edited: State, checked: State) {
  require only_adds_pulls(edited, checked)
  claim still_only_adds_pulls(before, edited, checked)

  prove every branch: Text {
    if menu_of(before, branch) is some(earlier)
        and menu_of(edited, branch) is some(unchecked)
        and unchecked.only_adds_pulls_to(earlier)
        and menu_of(checked, branch) is some(menu) {
      menu.only_adds_pulls_to(earlier)
    }
  } by {
    if menu_of(before, branch) is some(first)
        and menu_of(edited, branch) is some(second)
        and second.only_adds_pulls_to(first)
        and menu_of(checked, branch) is some(third) {
      menus.pulls_add_up(first, second, third)
    }
  }
}

pub spec fn keeps_every_menu(before: State, after: State) -> Bool {
  every branch: Text {
    if menu_of(before, branch) is not none { menu_of(after, branch) is not none }
  }
}

spec fn is_sound_elsewhere(state: State, branches: [Text]) -> Bool {
  every branch: Text {
    if menu_of(state, branch) is some(menu) {
      branches.has(branch) or truth.is_menu_sound(menu, state, branch)
    }
  }
}

spec fn is_kept_or_rechecked(
  saved: Menu?,
  state: State,
  branch: Str,
  rewritten: Rewritten,
) -> Bool {
  saved == menu_of(state, branch)
    or (saved is some(checked)
      and menu_of(state, branch) is some(menu)
      and is_menu_rechecked(checked, menu, state, branch, rewritten))
}

// Saving them would leave the branch's menu rechecked.
spec fn are_rechecked_pulls(
  pulls: MenuPulls,
  state: State,
  branch: Str,
  rewritten: Rewritten,
) -> Bool {
  menu_of(state, branch) is some(menu)
    and state.editions.row(branch).map(edition => with_pulls(edition, pulls)) is some(checked)
    and is_menu_rechecked(checked, menu, state, branch, rewritten)
    and truth.is_menu_sound(checked, state, branch)
    and offers_none_of(checked, rewritten)
}

// A menu that offered no rewritten swap still offers none after a recheck.
proof fn rewrites_stay_pulled(before: State, edited: State, checked: State) {
  require only_adds_pulls(edited, checked)
  claim every branch: Text {
    if menu_of(checked, branch) is some(menu) {
      menu_of(edited, branch) is some(unchecked)
        and if truth.offers_no_rewrite(unchecked, before.recipes, edited.recipes) {
          truth.offers_no_rewrite(menu, before.recipes, edited.recipes)
        }
    }
  }
}
