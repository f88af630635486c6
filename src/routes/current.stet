// Saves each ending of a substitution as it comes.
import server/http
import server/jobs
import server/saved_state { Tx }
import /src/endings
import /src/state { database, State }

pub fn add_job(edit router: http.Router<Text>) {
  router.background(
    () => jobs.when_due(
      database,
      state => state.substitutions.times(it => it.ends),
      (state, tx, _) => save_endings(edit state, edit tx),
    )
  )
}

// All that are due go in one change, since a recheck for each could take minutes in all.
fn save_endings(edit state: State, edit tx: Tx) {
  endings.end_overdue(edit state, tx.now)
  tx.allow_when_full()
}
