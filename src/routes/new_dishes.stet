// Makes the dishes of a new edition, whether it's a whole menu or an amendment.
import error
import json { Json }
import /src/kitchens { Kitchen }
import /src/menus { Dish, Offer }
import /src/names { Id }
import /src/state { State }
import /src/truth

// Without `swaps`, the dish is offered with all of its recipe's.
pub data Choice is Json { recipe: Id, swaps: List<Id>? }

spec fn Choice.offers(self, swap: Text, state: State) -> Bool {
  if @swaps is some(chosen) {
    any id in chosen { id == swap }
  } else {
    truth.is_written(state, @recipe, swap)
  }
}

// The offer is live, and its label neither hides a warning nor invents one.
pub spec fn is_fresh(offer: Offer, kitchen: Kitchen, recipe: Str, swap: Str?) -> Bool {
  offer.pull is none
    and truth.is_exact(offer.label, kitchen.book.state, kitchen.branch, recipe, swap)
}

pub fn labelled(choice: Choice, kitchen: Kitchen) -> Dish {
  spec stored = kitchen.book.state
  claim succeeds
    == (truth.can_be_made(stored, kitchen.branch, choice.recipe, none) and every swap: Text {
      if choice.offers(swap, stored) {
        truth.can_be_made(stored, kitchen.branch, choice.recipe, swap)
      }
    })

  claim if succeeds {
    result.usual.id == choice.recipe
      and is_fresh(result.usual, kitchen, choice.recipe, none)
      and (every swap in result.swaps { is_fresh(swap, kitchen, choice.recipe, swap.id) })
      and every id: Text {
        choice.offers(id, stored) == any swap in result.swaps { swap.id == id }
      }
  }

  state = kitchen.book.state
  id = choice.recipe
  recipe = error.check_field(id, state.recipes.get(id), "isn't a recipe")
  label = kitchen.label_to_serve(id) else fail no_fryer(id)

  var swaps = List<Offer>()
  offered = Set.of(choice.swaps else recipe.swaps.keys())
  prove every other: Text {
    choice.offers(other, stored) == any chosen in offered { chosen == other }
  }

  for swap_id in offered {
    invariant every done in swaps {
      offered.has(done.id)
        and is_fresh(done, kitchen, id, done.id)
        and truth.can_be_made(stored, kitchen.branch, id, done.id)
    }

    invariant every chosen in offered {
      _rest.has(chosen) or any done in swaps { done.id == chosen }
    }

    swap = error.check_field("{id}.{swap_id}", recipe.swaps.get(swap_id), "isn't a swap")
    swapped = kitchen.label_to_serve(id, swap_id) else fail no_fryer("{id}.{swap_id}")
    swaps.push(Offer { id: swap_id, name: swap.name, label: swapped })
  }

  Dish { usual: Offer { id, name: recipe.name, label }, swaps }
}

fn no_fryer(offer: Str) -> error.Error {
  error.with_field(error.conflict("needs a fryer at this branch", code: "no_fryer"), offer)
}
