// Ends each substitution whose `until` has come.
import ./pulls
import ./state { State }

// A substitution that's over, though its row is still there.
pub data Ending { at: Moment, branch: Text, ingredient: Text }

// The earliest comes first.
fn overdue(state: State, now: Moment) -> List<Ending> {
  var found = List<Ending>()
  for row in state.substitutions.all_by(it => it.ends.index).through(now) {
    (branch, ingredient) = row.key()
    at = row.value().until else panic("only one with an end is in that index")
    found.push(Ending { at, branch, ingredient })
  }

  found
}

// The usual product may have a warning that the substitute didn't, so this can pull dishes.
pub fn end_overdue(edit state: State, now: Moment) {
  endings = overdue(state, now)
  if endings.is_empty() { return }

  before = copy state
  for ending in endings {
    state.substitutions.remove((ending.branch, ending.ingredient))
  }

  pulls.pull_after_endings(before, edit state, endings, now)
}
