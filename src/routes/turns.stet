// Keeps costly requests from crowding out a buyer's recall, which would leave false labels up.
// A route takes its turn by `current.write_in_turn` or `current.read_in_turn`.
import error
import server/http { SignedIn }
import server/slots
import /src/access
import /src/state { database }

// This leaves time for the work itself, within a request's time limit.
const longest_wait = 25s

// With the quotas full, a read takes about 0.25 s once it has its turn. These limits have room for
// that and the wait, on a much slower machine (test/slower_machine.py).
pub const room_to_label = http.Options { cpu: 20s, time_limit: 60s }

// This is room for a change from every branch. Many more would take the memory that a recall needs,
// or its place among the requests that the server runs at once.
const max_waiting = 128
const max_waiting_bytes = 32 << 20

// The store takes changes in the order that they came, and one to a recipe, a fryer or a menu may
// recheck every dish. So these join its queue one at a time.
pub fn to_change<R, E>(caller: SignedIn<Text>, body_size: Size, change: fn() -> R fails E) -> R {
  access.permit(database.state(), caller.id, :look)  // so that strangers can't take up the room
  share = max(body_size, max_waiting_bytes / max_waiting)
  slots.run_when_free_by_size("bodies", share, max_waiting_bytes, 0s, () => {
    in_turn("changes", 1, change)
  }) else fail busy()
}

// Each label, trace or list of pulls has a whole cookbook in memory while it's worked out.
pub fn to_label<R, E>(read_label: fn() -> R fails E) -> R { in_turn("labels", 2, read_label) }

// So does a read that has to work out an ending that hasn't been saved.
pub fn to_end<R, E>(read_ended: fn() -> R fails E) -> R { in_turn("endings", 1, read_ended) }

fn in_turn<R, E>(queue: Str, at_once: Int, work: fn() -> R fails E) -> R {
  slots.run_when_free(queue, () => at_once, longest_wait, work) else fail busy()
}

fn busy() -> error.Error { error.unavailable("too many are waiting", code: "busy") }
