// The terms of the claims about what a recheck does to the saved menus.
part of rechecks

// This is what `State.rules` asks of a menu that isn't a new edition.
pub spec fn only_adds_pulls(before: State, after: State) -> Bool {
  every branch: Text {
    if after.menu_of(branch) is some(menu) {
      before.menu_of(branch) is some(earlier) and menu.is_same_but_for_pulls(earlier)
    }
  }
}

pub spec fn keeps_every_menu(before: State, after: State) -> Bool {
  every branch: Text {
    if before.menu_of(branch) is not none { after.menu_of(branch) is not none }
  }
}

spec fn is_sound_elsewhere(state: State, branches: [Text]) -> Bool {
  every branch: Text {
    if state.menu_of(branch) is some(menu) {
      branches.has(branch) or truth.is_menu_sound(menu, state, branch)
    }
  }
}

spec fn is_kept_or_rechecked(
  saved: Menu?,
  state: State,
  branch: Str,
  rewritten: Rewritten,
) -> Bool {
  saved == state.menu_of(branch)
    or (saved is some(checked)
      and state.menu_of(branch) is some(menu)
      and is_menu_rechecked(checked, menu, state, branch, rewritten))
}

// Saving them would leave the branch's menu rechecked.
spec fn are_rechecked_pulls(
  pulls: MenuPulls,
  state: State,
  branch: Str,
  rewritten: Rewritten,
) -> Bool {
  state.menu_of(branch) is some(menu)
    and state.editions.row(branch)?.with_pulls(pulls) is some(checked)
    and is_menu_rechecked(checked, menu, state, branch, rewritten)
    and truth.is_menu_sound(checked, state, branch)
    and offers_none_of(checked, rewritten)
}
