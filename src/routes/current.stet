// Keeps routes from seeing a substitution that's over. A job saves each ending as it comes, but
// that can be late, or fail.
import server/http { Request, Response, SignedIn }
import server/jobs
import server/saved_state { Tx }
import /src/access
import /src/endings
import /src/state { database, State }

pub fn add_job(edit router: http.Router<Text>) {
  router.background(
    () => jobs.when_due(
      database,
      state => state.substitutions.times(it => it.ends),
      (state, tx, _) => save_endings(edit state, edit tx),
    )
  )
}

// All that are due go in one change, since a recheck for each could take minutes in all.
fn save_endings(edit state: State, edit tx: Tx) {
  endings.end_overdue(edit state, tx.now)
  tx.allow_when_full()
}

// A change by staff, which begins with any endings that are due. Its own edits then can't undo
// their pulls, or get the blame for them.
pub fn write(
  request: Request,
  caller: SignedIn<Text>,
  change: saved_state.Edit<State, Response>,
) -> Response {
  database.write(request, caller, (state, tx) => {
    access.permit(state, tx.user_id, :look)  // so that a stranger can't set off a recheck
    endings.end_overdue(edit state, tx.now)
    change(edit state, edit tx)
  })
}
