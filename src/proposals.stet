// What a manager could publish in place of a pulled dish, and how its warnings would differ.
import json { Json }
import ./kitchens { Kitchen }
import ./labels { Allergen, Label, LabelView }
import ./menus { Dish, Offer }
import ./names { Id }
import ./state { State }
import ./truth

pub data ProposedSwap is Json { id: Id, label: LabelView }
pub data Proposal is Json { recipe: Id, label: LabelView, swaps: List<ProposedSwap> = [] }

// All of it can be made, and each label is well formed and exactly today's.
pub spec fn Proposal.is_right(self, state: State, branch: Str) -> Bool {
  @label.is_complete()
    and truth.is_todays(@label, state, branch, @recipe, none)
    and every swap in @swaps {
      swap.label.is_complete() and truth.is_todays(swap.label, state, branch, @recipe, swap.id)
    }
}

pub spec fn Proposal.names_swaps_once(self) -> Bool {
  every i in 0..@swaps.size {
    every j in 0..i { @swaps[i].id != @swaps[j].id }
  }
}

// `adds` and `drops` are the warnings that would rise and fall, on the dish or any proposed swap.
pub data Review { proposal: Proposal, adds: List<Allergen>, drops: List<Allergen> }

// An offer as it was published, and the label that it would have today.
data Relabelled { offer: Offer, today: Label }

fn Relabelled.adds(self, allergen: Allergen) -> Bool {
  @today.risk(allergen).level > @offer.label.risk(allergen).level
}

// Whatever the offer has had since it was published may still be in the kitchen. Until it was
// pulled, its published label warned of all that, and `strongest` has the rest. That begins as
// `actual`, except in a pull from a release that didn't note warnings, so both have to be read.
fn Relabelled.drops(self, allergen: Allergen) -> Bool {
  level = @today.risk(allergen).level
  level < @offer.label.risk(allergen).level
    or (@offer.pull?.actual is some(actual) and level < actual.risk(allergen).level)
    or (@offer.pull is some(pull) and level < pull.strongest.risk(allergen).level)
}

// Leaves out the swaps that are gone, or that can't be made.
fn relabelled_swaps(dish: Dish, kitchen: Kitchen) -> List<Relabelled> {
  spec state = kitchen.book.state
  claim every swap in result {
    truth.can_be_made(state, kitchen.branch, dish.usual.id, swap.offer.id)
      and truth.is_exact(swap.today, state, kitchen.branch, dish.usual.id, swap.offer.id)
  }

  claim if dish.has_each_swap_once() {
    every i in 0..result.size {
      every j in 0..i { result[i].offer.id != result[j].offer.id }
    }
  }

  var swaps = List<Relabelled>()
  for at, offer in dish.swaps {
    invariant every done in swaps { dish.swaps[..at].has(done.offer) }

    today = kitchen.label_to_serve(dish.usual.id, offer.id) else continue
    swaps.push(Relabelled { offer, today })
  }

  swaps
}

// Returns none if the dish can't be made.
pub fn review(dish: Dish, kitchen: Kitchen) -> Review? {
  spec state = kitchen.book.state
  claim (result is not none) == truth.can_be_made(state, kitchen.branch, dish.usual.id, none)
  claim if result is some(found) {
    found.proposal.recipe == dish.usual.id and found.proposal.is_right(state, kitchen.branch)
  }

  claim if result is some(found) and dish.has_each_swap_once() { found.proposal.names_swaps_once() }

  recipe = dish.usual.id
  usual = Relabelled { offer: dish.usual, today: try kitchen.label_to_serve(recipe) }
  swaps = relabelled_swaps(dish, kitchen)
  Review {
    proposal: Proposal {
      recipe,
      label: usual.today.view(),
      swaps: swaps.map(swap => ProposedSwap { id: swap.offer.id, label: swap.today.view() }),
    },
    adds: Allergen.all.filter(it => usual.adds(it) or swaps.any(swap => swap.adds(it))),
    drops: Allergen.all.filter(it => usual.drops(it) or swaps.any(swap => swap.drops(it))),
  }
}
