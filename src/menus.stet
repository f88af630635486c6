// A branch's published menu. Its names and labels are as they were when it was published.
part proofs/menus

import ./causes { Cause }
import ./labels { Label }
import ./names { Id, Name }

// Why an offer left the menu. `actual` is the label that it had by then, or none if it couldn't be
// made, for want of a fryer or because the chef had dropped the swap. `cause` is a position in its
// dish's `causes`, or none if it was pulled at the start or by a release that didn't record one.
//
// `strongest` has each warning that the offer has called for since, whenever it could be made. It's
// the only part that changes. For an older release's pull, it begins at the first start after that.
pub data Pull { at: Moment, actual: Label?, cause: u8? = none, strongest: Label = Label.empty() }

// This is the same pull, and has forgotten no warning.
pub fn Pull.continues(self, earlier: Pull) -> Bool {
  @at == earlier.at
    and @actual == earlier.actual
    and @cause == earlier.cause
    and @strongest.covers(earlier.strongest)
}

// A dish as it's written, or with one swap. `id` is the recipe's or the swap's.
pub data Offer { id: Id, name: Name, label: Label, pull: Pull? = none }

pub fn Offer.is_live(self) -> Bool { @pull is none }

// A dish's swaps leave the menu with it. `causes` has each row that caused a pull of any of them.
// A copy in each pull would cost the largest recall some 70 MB, which it may not have to spare.
pub data Dish { usual: Offer, swaps: List<Offer>, causes: List<Cause> = [] }

pub fn Dish.has_pull(self) -> Bool {
  not @usual.is_live() or @swaps.any(swap => not swap.is_live())
}

pub spec fn Dish.has_each_swap_once(self) -> Bool {
  every i in 0..@swaps.size {
    every j in 0..i { @swaps[i].id != @swaps[j].id }
  }
}

pub const max_dishes = 300

// `edition` counts the times that the branch's menu has been published or amended.
pub data Menu { edition: Int, published_at: Moment, dishes: List<Dish>, places: List<Int> = [] }

// A number for the dish at this position, which rises down the menu. A dish keeps it when others
// are removed, so a list can resume from there. Dishes past the end of `places` count on from it.
pub fn Menu.place_of(self, at: Size) -> Int {
  @places.get(at) else ((@places.last() else -1) + 1 + at - @places.size)
}

pub fn Menu.has(self, recipe: Str) -> Bool { @dishes.any(dish => dish.usual.id == recipe) }

// The next edition. Each dish in `published` takes the place of its recipe's, or else goes last.
pub fn Menu.amended(self, published: [Dish], removed: [Id], now: Moment) -> Menu {
  claim result.edition == @edition + 1
  claim every dish in result.dishes {
    published.has(dish)
      or (@dishes.has(dish)
        and not removed.has(dish.usual.id)
        and not any new in published { new.usual.id == dish.usual.id })
  }

  claim every dish in @dishes {
    result.dishes.has(dish)
      or removed.has(dish.usual.id)
      or any new in published { new.usual.id == dish.usual.id }
  }

  claim every i, new in published {
    result.dishes.has(new)
      or removed.has(new.usual.id)
      or any j in 0..i { published[j].usual.id == new.usual.id }
  }

  kept = @dishes.filter(dish => not removed.has(dish.usual.id))
  renewed = kept.map(dish => published.first_where(new => new.usual.id == dish.usual.id) else dish)
  added = published.filter(dish => not @has(dish.usual.id))
  var places = List<Int>()
  for at, dish in @dishes {
    if not removed.has(dish.usual.id) { places.push(@place_of(at)) }
  }

  Menu { edition: @edition + 1, published_at: now, dishes: renewed + added, places }
}

// Whether this is `earlier`, with perhaps more pulls and more warnings noted. None has been undone.
pub fn Menu.only_adds_pulls_to(self, earlier: Menu) -> Bool {
  @edition == earlier.edition
    and @published_at == earlier.published_at
    and @places == earlier.places
    and @dishes.size == earlier.dishes.size
    and every i in 0..@dishes.size { @dishes[i].only_adds_pulls_to(earlier.dishes[i]) }
}

fn Dish.only_adds_pulls_to(self, earlier: Dish) -> Bool {
  @usual.only_adds_pull_to(earlier.usual)
    and @causes.first_items(earlier.causes.size) == earlier.causes
    and @swaps.size == earlier.swaps.size
    and every i in 0..@swaps.size { @swaps[i].only_adds_pull_to(earlier.swaps[i]) }
}

fn Offer.only_adds_pull_to(self, earlier: Offer) -> Bool {
  @id == earlier.id
    and @name == earlier.name
    and @label == earlier.label
    and if earlier.pull is some(was) { @pull is some(now) and now.continues(was) } else { true }
}
