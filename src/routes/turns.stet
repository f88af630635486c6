// Keeps costly requests from crowding out a buyer's recall, which would leave false labels up.
import error
import server/slots

// This leaves time for the work itself, within a request's time limit.
const longest_wait = 25s

// The store takes changes in the order that they came, and one to a recipe, a fryer or a menu may
// recheck every dish. So these join its queue one at a time.
pub fn to_change<R, E>(change: fn() -> R fails E) -> R { in_turn("changes", 1, change) }

// Each label, trace or list of pulls has a whole cookbook in memory while it's worked out.
pub fn to_label<R, E>(read_label: fn() -> R fails E) -> R { in_turn("labels", 2, read_label) }

fn in_turn<R, E>(queue: Str, at_once: Int, work: fn() -> R fails E) -> R {
  slots.run_when_free(queue, () => at_once, longest_wait, work)
    else fail error.unavailable("too many are waiting", code: "busy")
}
