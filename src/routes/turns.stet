// Keeps costly requests from crowding out a buyer's recall, which would leave false labels up.
import error
import server/slots

// This leaves time for the work itself, within a request's time limit.
const longest_wait = 25s

// The store takes changes in the order that they came, and one to a recipe, a fryer or a menu may
// recheck every dish. So these join its queue one at a time.
pub fn to_change<R, E>(change: fn() -> R fails E) -> R { in_turn("changes", 1, change) }

// This is room for some 200 of the largest amendments, which is more than could get a turn in time
// with the quotas full. Any more would take the memory that a recall needs.
const max_waiting_bytes = 32 << 20

// The same, for a request that holds a large body while it waits.
pub fn to_change_holding<R, E>(bytes: Size, change: fn() -> R fails E) -> R {
  slots.run_when_free_by_size("bodies", bytes, max_waiting_bytes, 0s, () => to_change(change))
    else fail busy()
}

// Each label, trace or list of pulls has a whole cookbook in memory while it's worked out.
pub fn to_label<R, E>(read_label: fn() -> R fails E) -> R { in_turn("labels", 2, read_label) }

// So does a read that has to work out an ending that hasn't been saved.
pub fn to_end<R, E>(read_ended: fn() -> R fails E) -> R { in_turn("endings", 1, read_ended) }

fn in_turn<R, E>(queue: Str, at_once: Int, work: fn() -> R fails E) -> R {
  slots.run_when_free(queue, () => at_once, longest_wait, work) else fail busy()
}

fn busy() -> error.Error { error.unavailable("too many are waiting", code: "busy") }
