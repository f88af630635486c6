// Keeps routes from seeing a substitution that's over. A job saves each ending as it comes, but
// that can be late, or fail.
import error
import tasks
import server/http { Request, Response, SignedIn }
import server/rules
import server/saved_state
import /src/access
import /src/endings
import /src/state { database, State }
import ./turns

// How soon the job notices that the clock has been set forward.
const clock_check = 1s

// This isn't `jobs.when_due`, which would try the same large change again for each row that's due,
// if it failed. Here a failure restarts the job, after a wait that grows to a minute.
pub fn run_job() {
  while tasks.may_wait() {
    next = endings.next_end(database.state())
    time_left = next.map(end => min(end - Clock.now(), clock_check)) else forever
    if time_left <= 0s {
      save_endings()
    } else {
      watch = database.watch(state => endings.next_end(state) != next)
      _ = watch.key.wait_until(time_left, () => watch.is_due())
    }
  }
}

// Menus can be read even if this fails, so that's no reason not to start.
pub fn catch_up() {
  save_endings() catch e {
    Log.line("couldn't save the substitutions that have ended: {e}")
  }
}

// All that are due go in one change, since a recheck for each could take minutes in all.
fn save_endings() {
  database.change(rules.no_caller(), (state, tx) => {
    endings.end_overdue(edit state, none, tx.now)
    tx.allow_when_full()
  })
}

// A change by staff, which begins with any endings that are due. Its own edits then can't undo
// their pulls, or get the blame for them. Someone with no duty gets 403 before `change` is called.
pub fn write(
  request: Request,
  caller: SignedIn<Text>,
  change: saved_state.Edit<State, Response>,
) -> Response {
  database.write(request, caller, (state, tx) => {
    access.permit(state, tx.user_id, :look)  // so that a stranger can't set off a recheck
    endings.end_overdue(edit state, none, tx.now)
    change(edit state, edit tx)
  })
}

// The same, for a change that may recheck many dishes, unless it's a buyer's. A body takes many
// times its size once it's parsed, so take it as an `http.Later`, and read it in `change`. A route
// that raises `max_body` has to pass `body_size`.
pub fn write_in_turn(
  request: Request,
  caller: SignedIn<Text>,
  body_size: Size = 0,
  change: saved_state.Edit<State, Response>,
) -> Response {
  turns.to_change(caller, body_size, () => write(request, caller, change))
}

// With the quotas full, saving an ending takes a few seconds, and may wait for another change.
const time_to_save = 10s

// Reads one branch's substitutions, labels or menu, or every branch's if it's none.
pub fn read<T: Copy + Owned>(
  request: Request,
  branch: Str?,
  look: pure fn(State) -> T fails error.Error,
) -> T {
  now = Clock.now()
  if once_saved(branch, now) is some(saved) { return saved_state.read(request, saved, look) }

  turns.to_end(() => {
    later = max(now, Clock.now())
    database.read(request, state => look(endings.as_of(state, branch, later)))
  })
}

// The same, for a read that derives labels. Its route needs `turns.room_to_label`.
pub fn read_in_turn<T: Copy + Owned>(
  request: Request,
  branch: Str?,
  look: pure fn(State) -> T fails error.Error,
) -> T {
  turns.to_label(() => read(request, branch, look))
}

// The state with the endings up to `now` saved, or none if that takes too long.
//
// Waiting spares a crowd of diners a recheck each. It also lets a change that came just in time,
// such as a later `until`, be saved before anyone is told of an ending that it prevents.
fn once_saved(branch: Str?, now: Moment) -> Frozen<State>? {
  claim if succeeds and result is some(saved) { endings.has_none_overdue(saved, branch, now) }

  loop {
    saved = database.state()
    since = endings.overdue_since(saved, branch, now) else return saved
    time_left = since + time_to_save - max(now, Clock.now())
    if time_left <= 0s or not tasks.may_wait() { return none }

    watch = database.watch(state => endings.overdue_since(state, branch, now) is none)
    if not watch.key.wait_until(time_left, () => watch.is_due()) { return none }
  }
}
