// Ends each substitution whose `until` has come.
import ./pulls
import ./state { State }

// A substitution that's over, though its row is still there.
pub data Ending { at: Moment, branch: Text, ingredient: Text }

// The earliest comes first. Here and below, a `branch` of none means all of them.
fn overdue(state: State, branch: Str?, now: Moment) -> List<Ending> {
  var found = List<Ending>()
  for row in state.substitutions.all_by(it => it.ends).through(now) {
    if branch is some(only) and row.key().0 != only { continue }
    at = row.value().until else panic("only one with an end is in that index")
    found.push(Ending { at, branch: row.key().0, ingredient: row.key().1 })
  }

  found
}

pub fn next_end(state: State) -> Moment? {
  state.substitutions.all_by(it => it.ends).limit(1).values().first()?.until
}

// When the first that's overdue ended. Each diner's request asks this, so it looks at few rows.
pub fn overdue_since(state: State, branch: Str?, now: Moment) -> Moment? {
  first = try next_end(state)
  if first > now { return none }
  only = branch else return first
  own = state.substitutions.all().under(only).values()
  own.filter_map(it => if it.is_over(now) { it.until } else { none }).min()
}

// The usual product may have a warning that the substitute didn't, so this can pull dishes.
pub fn end_overdue(edit state: State, branch: Str?, now: Moment) {
  endings = overdue(state, branch, now)
  if endings.is_empty() { return }

  before = copy state
  for ending in endings {
    state.substitutions.remove((ending.branch, ending.ingredient))
  }

  pulls.pull_after_endings(before, edit state, endings, now)
}

// What `end_overdue` would leave, for a read that can't wait for it to be saved.
pub fn as_of(saved: State, branch: Str?, now: Moment) -> State {
  var state = copy saved
  end_overdue(edit state, branch, now)
  state
}
