// The terms of the claims about what a recheck does to the saved menus.
part of rechecks

// What every recheck does. It saves nothing but pulls, and each menu is either left alone or
// rechecked, so the only true labels that are pulled are those of the `rewritten` swaps.
pub spec fn is_rechecked(checked: State, state: State, rewritten: Rewritten) -> Bool {
  identical(checked, State { ..state, pulls: checked.pulls })
    and checked.pulls.has_same_origin(state.pulls)
    and only_adds_pulls(state, checked)
    and keeps_every_menu(state, checked)
    and every branch: Text {
      is_kept_or_rechecked(checked.menu_of(branch), state, branch, rewritten)
    }
}

// This is what `State.rules` asks of a menu that isn't a new edition.
pub spec fn only_adds_pulls(before: State, after: State) -> Bool {
  every branch: Text {
    if after.menu_of(branch) is some(menu) {
      before.menu_of(branch) is some(earlier) and menu.is_same_but_for_pulls(earlier)
    }
  }
}

// The same branch by branch, since a change may publish at one after an ending at another.
pub spec fn still_only_adds_pulls(before: State, edited: State, checked: State) -> Bool {
  every branch: Text {
    if before.menu_of(branch) is some(earlier)
        and edited.menu_of(branch) is some(unchecked)
        and unchecked.is_same_but_for_pulls(earlier)
        and checked.menu_of(branch) is some(menu) {
      menu.is_same_but_for_pulls(earlier)
    }
  }
}

proof fn rechecks_add_up(before: State, edited: State, checked: State) {
  require only_adds_pulls(edited, checked)
  claim still_only_adds_pulls(before, edited, checked)

  prove every branch: Text {
    if before.menu_of(branch) is some(earlier)
        and edited.menu_of(branch) is some(unchecked)
        and unchecked.is_same_but_for_pulls(earlier)
        and checked.menu_of(branch) is some(menu) {
      menu.is_same_but_for_pulls(earlier)
    }
  } by {
    if before.menu_of(branch) is some(first)
        and edited.menu_of(branch) is some(second)
        and second.is_same_but_for_pulls(first)
        and checked.menu_of(branch) is some(third) {
      menus.pulls_add_up(first, second, third)
    }
  }
}

pub spec fn keeps_every_menu(before: State, after: State) -> Bool {
  every branch: Text {
    if before.menu_of(branch) is not none { after.menu_of(branch) is not none }
  }
}

spec fn is_sound_elsewhere(state: State, branches: [Text]) -> Bool {
  every branch: Text {
    if state.menu_of(branch) is some(menu) {
      branches.has(branch) or truth.is_menu_sound(menu, state, branch)
    }
  }
}

spec fn is_kept_or_rechecked(
  saved: Menu?,
  state: State,
  branch: Str,
  rewritten: Rewritten,
) -> Bool {
  saved == state.menu_of(branch)
    or (saved is some(checked)
      and state.menu_of(branch) is some(menu)
      and is_menu_rechecked(checked, menu, state, branch, rewritten))
}

// Saving them would leave the branch's menu rechecked.
spec fn are_rechecked_pulls(
  pulls: MenuPulls,
  state: State,
  branch: Str,
  rewritten: Rewritten,
) -> Bool {
  state.menu_of(branch) is some(menu)
    and state.editions.row(branch)?.with_pulls(pulls) is some(checked)
    and is_menu_rechecked(checked, menu, state, branch, rewritten)
    and truth.is_menu_sound(checked, state, branch)
    and offers_none_of(checked, rewritten)
}
