// Ends each substitution whose `until` has come.
import ./rechecks
import ./state { State }
import ./substitutions { Substitutions }
import ./truth

// A substitution that's over, though its row is still there.
pub data Ending { at: Moment, branch: Text, ingredient: Text }

// The row with this key has an `until` that has come. Here and below, a `branch` of none means all.
spec fn is_overdue(rows: Substitutions, key: (Text, Text), branch: Str?, now: Moment) -> Bool {
  (if branch is some(only) { key.0 == only })
    and rows.row(key) is some(saved)
    and saved.until is some(end)
    and end <= now
}

pub spec fn has_none_overdue(state: State, branch: Str?, now: Moment) -> Bool {
  every key: (Text, Text) { not is_overdue(state.substitutions, key, branch, now) }
}

// Each substitution that's overdue is gone, and every other is just as it was.
spec fn has_ended(after: Substitutions, before: Substitutions, branch: Str?, now: Moment) -> Bool {
  every key: (Text, Text) {
    after.row(key) == if is_overdue(before, key, branch, now) { none } else { before.row(key) }
  }
}

// The earliest comes first.
fn overdue(state: State, branch: Str?, now: Moment) -> List<Ending> {
  claim every key: (Text, Text) {
    is_overdue(state.substitutions, key, branch, now)
      == any ending in result { ending.branch == key.0 and ending.ingredient == key.1 }
  }

  due = state.substitutions.all_by(it => it.ends).through(now).to_list()
  prove every key: (Text, Text) {
    if is_overdue(state.substitutions, key, branch, now) {
      any row in due { row.0 == key }
    }
  }

  due.filter(((key, _)) => branch is none or branch == key.0).map(((key, saved)) => Ending {
    at: saved.until else panic("only one with an end is in that index"),
    branch: key.0,
    ingredient: key.1,
  })
}

pub fn next_end(state: State) -> Moment? {
  state.substitutions.all_by(it => it.ends).limit(1).values().first()?.until
}

// When the first that's overdue ended. Each diner's request asks this, so it looks at few rows.
pub fn overdue_since(state: State, branch: Str?, now: Moment) -> Moment? {
  claim (result is none) == has_none_overdue(state, branch, now)

  first = try next_end(state)
  if first > now { return none }
  only = branch else return first
  own = state.substitutions.all().under(only).values()
  own.filter_map(it => if it.is_over(now) { it.until } else { none }).min()
}

// The usual product may have a warning that the substitute didn't, so this can pull dishes.
pub fn end_overdue(edit state: State, branch: Str?, now: Moment) {
  claim identical(state, State {
    ..old state,
    substitutions: state.substitutions,
    latest_pulls: state.latest_pulls,
  })

  claim state.substitutions.has_same_origin((old state).substitutions)
  claim state.latest_pulls.has_same_origin((old state).latest_pulls)
  claim has_ended(state.substitutions, (old state).substitutions, branch, now)
  claim rechecks.only_adds_pulls(old state, state) and rechecks.keeps_every_menu(old state, state)
  claim if truth.menus_are_sound(old state) { truth.menus_are_sound(state) }

  endings = overdue(state, branch, now)
  if endings.is_empty() { return }

  before = copy state
  remove_each(edit state.substitutions, endings)
  rechecks.after_endings(before, edit state, endings, now)
}

fn remove_each(edit rows: Substitutions, endings: [Ending]) {
  claim rows.has_same_origin(old rows)
  claim every key: (Text, Text) {
    rows.row(key)
      == if any ending in endings { ending.branch == key.0 and ending.ingredient == key.1 } {
        none
      } else {
        (old rows).row(key)
      }
  }

  for ending in endings { rows.remove((ending.branch, ending.ingredient)) }
}

// What `end_overdue` would leave, for a read that can't wait for it to be saved.
pub fn as_of(saved: State, branch: Str?, now: Moment) -> State {
  claim has_ended(result.substitutions, saved.substitutions, branch, now)
  claim if truth.menus_are_sound(saved) { truth.menus_are_sound(result) }

  var state = copy saved
  end_overdue(edit state, branch, now)
  state
}
