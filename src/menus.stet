// A branch's published menu. Its names and labels are as they were when it was published.
import ./labels { Label }
import ./names { Id, Name }

// A dish as it's written, or with one swap. `id` is the recipe's or the swap's.
pub data Offer { id: Id, name: Name, label: Label }

pub data Dish { usual: Offer, swaps: List<Offer> }

// `edition` counts the times that the branch's menu has been published.
pub data Menu { edition: Int, published_at: Moment, dishes: List<Dish> }
