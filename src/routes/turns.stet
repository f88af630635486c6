// Keeps costly requests from crowding out a buyer's recall, which would leave false labels up.
import error
import server/http { SignedIn }
import server/slots
import /src/access
import /src/state { database }

// This leaves time for the work itself, within a request's time limit.
const longest_wait = 25s

// This is room for a change from every branch. Many more would take the memory that a recall needs,
// or its place among the requests that the server runs at once.
const max_waiting = 128
const max_waiting_bytes = 32 << 20

// The store takes changes in the order that they came, and one to a recipe, a fryer or a menu may
// recheck every dish. So these join its queue one at a time. A body takes many times its size once
// it's parsed, so take it as an `http.Later`, and read it in `change`.
pub fn to_change<R, E>(caller: SignedIn<Text>, change: fn() -> R fails E) -> R {
  to_change_holding(caller, 0, change)
}

// The same, for a route that raises `max_body`.
pub fn to_change_holding<R, E>(
  caller: SignedIn<Text>,
  bytes: Size,
  change: fn() -> R fails E,
) -> R {
  access.permit(database.state(), caller.id, :look)  // so that strangers can't take up the room
  share = max(bytes, max_waiting_bytes / max_waiting)
  slots.run_when_free_by_size("bodies", share, max_waiting_bytes, 0s, () => {
    in_turn("changes", 1, change)
  }) else fail busy()
}

// Each label, trace or list of pulls has a whole cookbook in memory while it's worked out.
pub fn to_label<R, E>(read_label: fn() -> R fails E) -> R { in_turn("labels", 2, read_label) }

// So does a read that has to work out an ending that hasn't been saved.
pub fn to_end<R, E>(read_ended: fn() -> R fails E) -> R { in_turn("endings", 1, read_ended) }

fn in_turn<R, E>(queue: Str, at_once: Int, work: fn() -> R fails E) -> R {
  slots.run_when_free(queue, () => at_once, longest_wait, work) else fail busy()
}

fn busy() -> error.Error { error.unavailable("too many are waiting", code: "busy") }
