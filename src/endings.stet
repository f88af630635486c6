// Ends each substitution whose `until` has come.
import ./state { State }

// A substitution that's over, though its row is still there.
pub data Ending { at: Moment, branch: Text, ingredient: Text }

// The earliest comes first.
fn overdue(state: State, now: Moment) -> List<Ending> {
  var found = List<Ending>()
  for row in state.substitutions.all_by(it => it.ends.index).through(now) {
    (branch, ingredient) = row.key()
    at = row.value().until else panic("only one with an end is in that index")
    found.push(Ending { at, branch, ingredient })
  }

  found
}

pub fn end_overdue(edit state: State, now: Moment) {
  for ending in overdue(state, now) {
    state.substitutions.remove((ending.branch, ending.ingredient))
  }
}
