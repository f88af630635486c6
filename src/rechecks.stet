// Rechecks the menus in every change and at every start, and saves what that pulls or notes.
// affected.stet says which branches need it, and pulls.stet what happens to each one's menu.
part proofs/rechecks

import server/store
import ./affected { affected_branches, is_one_change, menu_stays_sound }
import ./blame { Blame, Occasion }
import ./causes { cause_of }
import ./cookbooks { Cookbook }
import ./endings { Ending }
import ./kitchens { Kitchen }
import ./menus { Menu, MenuPulls, pulls_add_up }
import ./pulls { is_menu_rechecked, offers_none_of, recheck_menu }
import ./rewrites { Rewritten, rewritten_swaps }
import ./state { State }
import ./truth

// This is part of every change, whichever route made it, so no diner can look in between. Returns
// whether it pulled or noted anything.
pub fn after_change(before: State, edit after: State, now: Moment) -> Bool {
  claim identical(after, State { ..old after, pulls: after.pulls })
  claim after.pulls.has_same_origin((old after).pulls)
  claim only_adds_pulls(old after, after)
  claim if only_adds_pulls(before, old after) { only_adds_pulls(before, after) }

  // That's so branch by branch, since a change may publish at one after an ending at another.
  claim every branch: Text {
    if before.menu_of(branch) is some(earlier)
        and (old after).menu_of(branch) is some(edited)
        and edited.is_same_but_for_pulls(earlier)
        and after.menu_of(branch) is some(menu) {
      menu.is_same_but_for_pulls(earlier)
    }
  }

  claim if is_one_change(before, old after) and truth.menus_are_sound(before) {
    truth.menus_are_sound(after)
  }

  claim if is_one_change(before, old after) { truth.live_swaps_are_unchanged(before, after) }

  // Nothing else happens to any menu, so the only true labels that are pulled are rewritten swaps'.
  claim every branch: Text {
    is_kept_or_rechecked(
      after.menu_of(branch),
      old after,
      branch,
      rewritten_swaps(before.recipes, after.recipes),
    )
  }

  branches = affected_branches(before, after)
  rewritten = rewritten_swaps(before.recipes, after.recipes)
  occasion = Occasion { at: now, cause: cause_of(before, after, now) }
  spec unchecked = after
  has_changed = recheck_branches(branches, edit after, rewritten, occasion)
  prove only_adds_pulls(unchecked, after)
  prove every branch: Text {
    if before.menu_of(branch) is some(earlier)
        and unchecked.menu_of(branch) is some(edited)
        and edited.is_same_but_for_pulls(earlier)
        and after.menu_of(branch) is some(menu) {
      menu.is_same_but_for_pulls(earlier)
    }
  } by {
    if before.menu_of(branch) is some(first)
        and unchecked.menu_of(branch) is some(second)
        and second.is_same_but_for_pulls(first)
        and after.menu_of(branch) is some(third) {
      pulls_add_up(first, second, third)
    }
  }

  has_changed
}

// Rechecks the rows that are found at the start, whose labels another release may have derived.
pub fn at_start(edit state: State, now: Moment) -> Bool {
  claim identical(state, State { ..old state, pulls: state.pulls })
  claim state.pulls.has_same_origin((old state).pulls)
  claim only_adds_pulls(old state, state)
  claim truth.menus_are_sound(state)
  claim every branch: Text {
    is_kept_or_rechecked(state.menu_of(branch), old state, branch, Rewritten())
  }

  branches = state.editions.all().keys()
  recheck_branches(branches, edit state, Rewritten(), Occasion { at: now, cause: none })
}

// `after` is `before` without those substitutions. Each pull is put down to one of them.
pub fn after_endings(before: State, edit after: State, endings: [Ending], now: Moment) {
  claim identical(after, State { ..old after, pulls: after.pulls })
  claim after.pulls.has_same_origin((old after).pulls)
  claim only_adds_pulls(old after, after) and keeps_every_menu(old after, after)
  claim if is_one_change(before, old after) and truth.menus_are_sound(before) {
    truth.menus_are_sound(after)
  }

  claim every branch: Text {
    is_kept_or_rechecked(after.menu_of(branch), old after, branch, Rewritten())
  }

  branches = affected_branches(before, after)
  _ = recheck_branches(
    branches,
    edit after,
    Rewritten(),
    Occasion { at: now, cause: none },
    endings,
  )
}

fn recheck_branches(
  branches: [Text],
  edit state: State,
  rewritten: Rewritten,
  occasion: Occasion,
  endings: [Ending] = [],
) -> Bool {
  claim identical(state, State { ..old state, pulls: state.pulls })
  claim state.pulls.has_same_origin((old state).pulls)
  claim if is_sound_elsewhere(old state, branches) { truth.menus_are_sound(state) }
  claim every branch: Text {
    is_kept_or_rechecked(state.menu_of(branch), old state, branch, rewritten)
  }

  claim every branch in branches {
    if state.menu_of(branch) is some(menu) { offers_none_of(menu, rewritten) }
  }

  spec unchecked = state
  pulled = rechecked_menus(state, branches, rewritten, occasion, endings)
  has_changed = not pulled.is_empty()
  put_each(edit state.pulls, pulled)
  prove every branch: Text {
    if state.menu_of(branch) is some(menu) and truth.is_menu_sound(menu, unchecked, branch) {
      truth.is_menu_sound(menu, state, branch)
    }
  } by {
    if state.menu_of(branch) is some(saved) and truth.is_menu_sound(saved, unchecked, branch) {
      menu_stays_sound(saved, unchecked, state, branch)
    }
  }

  has_changed
}

fn put_each(edit rows: store.Table<Text, MenuPulls>, take new: Map<Text, MenuPulls>) {
  claim rows.has_same_origin(old rows)
  claim every branch: Text {
    identical(rows.row(branch), (old new).get(branch) else (old rows).row(branch))
  }

  spec all = new
  spec was = rows
  while new.size > 0 {
    invariant every branch: Text {
      if new.has(branch) {
        identical(new.get(branch), all.get(branch))
      } else {
        identical(rows.row(branch), all.get(branch) else was.row(branch))
      }
    }

    branch: Text = new.key_at(0)
    rows.put(branch, new.swap_remove(branch) else panic("it's the map's first key"))
  }
}

// Returns the new pulls of each menu that has something to pull or to note.
fn rechecked_menus(
  state: State,
  branches: [Text],
  rewritten: Rewritten,
  occasion: Occasion,
  endings: [Ending],
) -> Map<Text, MenuPulls> {
  claim every branch, pulls in result { are_rechecked_pulls(pulls, state, branch, rewritten) }

  claim every branch in branches {
    if state.menu_of(branch) is some(menu) { result.has(branch) or offers_none_of(menu, rewritten) }
  }

  claim if is_sound_elsewhere(state, branches) {
    every branch: Text {
      if state.menu_of(branch) is some(menu) {
        result.has(branch) or truth.is_menu_sound(menu, state, branch)
      }
    }
  }

  var pulled = Map<Text, MenuPulls>()
  if branches.is_empty() { return pulled }

  book = Cookbook(state)
  for done, branch in branches {
    invariant every other, pulls in pulled { are_rechecked_pulls(pulls, state, other, rewritten) }
    invariant every other in branches[..done] {
      if state.menu_of(other) is some(menu) {
        pulled.has(other)
          or (truth.is_menu_sound(menu, state, other) and offers_none_of(menu, rewritten))
      }
    }

    menu = state.get_menu(branch) else panic("the branch was listed for its menu")
    kitchen = Kitchen(book, branch)
    checked = recheck_menu(menu, kitchen, rewritten, Blame(kitchen, endings, occasion))
    prove state.editions.row(branch) is some(edition) and checked.is_alike(edition)
    if checked != menu {
      pulls = checked.pulls()
      prove state.editions.row(branch)?.with_pulls(pulls) == checked
      pulled[branch] = pulls
    }
  }

  pulled
}
