// Rechecks the menus in every change and at every start, and saves what that pulls or notes.
// affected.stet says which branches need it, and pulls.stet what happens to each one's menu.
part proofs/rechecks

import ./affected { affected_branches, is_one_change, menu_stays_sound }
import ./blame { Blame, Trigger }
import ./causes { cause_of }
import ./cookbooks { Cookbook }
import ./endings { Ending }
import ./kitchens { Kitchen }
import ./menus { Menu }
import ./pulls { is_menu_rechecked, offers_none_of, recheck_menu }
import ./rewrites { Rewritten, rewritten_swaps }
import ./saved_menus {
  MenuPulls, are_equal_without_pulls, get_menu, menu_of, pulls_of, put_pulls, with_pulls,
}
import ./state { State }
import ./truth

// This is part of every change, whichever route made it, so no diner can look in between. Returns
// whether it pulled or noted anything.
pub fn after_change(before: State, edit after: State, now: Moment) -> Bool {
  claim is_rechecked(after, old after, rewritten_swaps(before.recipes, after.recipes))
  claim if only_adds_pulls(before, old after) { only_adds_pulls(before, after) }
  claim still_only_adds_pulls(before, old after, after)
  claim if is_one_change(before, old after) and truth.menus_are_sound(before) {
    truth.menus_are_sound(after)
  }

  claim if is_one_change(before, old after) { truth.live_swaps_are_unchanged(before, after) }

  branches = affected_branches(before, after)
  rewritten = rewritten_swaps(before.recipes, after.recipes)
  trigger = Trigger.change(cause_of(before, after, now))
  spec unchecked = after
  has_changed = recheck_branches(edit after, branches, trigger, now, rewritten)
  proof rechecks_add_up(before, unchecked, after)
  proof rewrites_stay_pulled(before, unchecked, after)
  has_changed
}

// Another release may have derived the saved labels. Returns whether it pulled or noted anything.
pub fn at_start(edit state: State, now: Moment) -> Bool {
  claim is_rechecked(state, old state, Rewritten())
  claim truth.menus_are_sound(state)

  branches = state.editions.all().keys()
  recheck_branches(edit state, branches, :start, now)
}

// `after` is `before` without those substitutions. Each pull is put down to one of them.
pub fn after_endings(before: State, edit after: State, endings: [Ending], now: Moment) {
  claim is_rechecked(after, old after, Rewritten())
  claim if is_one_change(before, old after) and truth.menus_are_sound(before) {
    truth.menus_are_sound(after)
  }

  branches = affected_branches(before, after)
  _ = recheck_branches(edit after, branches, :endings(endings), now)
}

fn recheck_branches(
  edit state: State,
  branches: [Text],
  trigger: Trigger,
  now: Moment,
  rewritten: Rewritten = Rewritten(),
) -> Bool {
  claim is_rechecked(state, old state, rewritten)
  claim if is_sound_elsewhere(old state, branches) { truth.menus_are_sound(state) }
  claim every branch in branches {
    if menu_of(state, branch) is some(menu) { offers_none_of(menu, rewritten) }
  }

  spec unchecked = state
  changed = new_pulls(state, branches, trigger, now, rewritten)
  has_changed = not changed.is_empty()
  put_pulls(edit state.latest_pulls, changed)
  prove every branch: Text {
    if menu_of(state, branch) is some(menu) and truth.is_menu_sound(menu, unchecked, branch) {
      truth.is_menu_sound(menu, state, branch)
    }
  } by {
    if menu_of(state, branch) is some(saved) and truth.is_menu_sound(saved, unchecked, branch) {
      menu_stays_sound(saved, unchecked, state, branch)
    }
  }

  has_changed
}

// Returns the new pulls of each menu that has something to pull or to note.
fn new_pulls(
  state: State,
  branches: [Text],
  trigger: Trigger,
  now: Moment,
  rewritten: Rewritten,
) -> Map<Text, MenuPulls> {
  claim every branch, pulls in result { are_rechecked_pulls(pulls, state, branch, rewritten) }

  claim every branch in branches {
    if menu_of(state, branch) is some(menu) {
      result.has(branch) or offers_none_of(menu, rewritten)
    }
  }

  claim if is_sound_elsewhere(state, branches) {
    every branch: Text {
      if menu_of(state, branch) is some(menu) {
        result.has(branch) or truth.is_menu_sound(menu, state, branch)
      }
    }
  }

  var changed = Map<Text, MenuPulls>()
  if branches.is_empty() { return changed }

  book = Cookbook(state)
  for done, branch in branches {
    invariant every other, pulls in changed { are_rechecked_pulls(pulls, state, other, rewritten) }
    invariant every other in branches[..done] {
      if menu_of(state, other) is some(menu) {
        changed.has(other)
          or (truth.is_menu_sound(menu, state, other) and offers_none_of(menu, rewritten))
      }
    }

    menu = get_menu(state, branch) else panic("the branch was listed for its menu")
    kitchen = Kitchen(book, branch)
    checked = recheck_menu(menu, kitchen, rewritten, Blame(kitchen, trigger, now))
    prove state.editions.row(branch) is some(edition) and are_equal_without_pulls(checked, edition)
    if checked != menu {
      pulls = pulls_of(checked)
      prove state.editions.row(branch) is some(edition) and with_pulls(edition, pulls) == checked
      changed[branch] = pulls
    }
  }

  changed
}
