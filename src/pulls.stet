// Takes dishes and swaps off a menu when their labels have become false, and swaps that have been
// rewritten. It also notes each warning that they gain while they're off it.
part proofs/pulls

import ./blame { Blame }
import ./causes { Cause }
import ./kitchens { Kitchen }
import ./labels { Allergen, Label, Risk }
import ./menus { Dish, Menu, Offer, Pull }
import ./rewrites { Rewritten }
import ./state { State }
import ./truth

pub fn recheck_menu(menu: Menu, kitchen: Kitchen, rewritten: Rewritten, blame: Blame) -> Menu {
  claim is_menu_rechecked(result, menu, kitchen.book.state, kitchen.branch, rewritten)
  claim truth.is_menu_sound(result, kitchen.book.state, kitchen.branch)
  claim offers_none_of(result, rewritten)

  Menu { ..menu, dishes: menu.dishes.map(dish => recheck_dish(dish, kitchen, rewritten, blame)) }
}

fn recheck_dish(dish: Dish, kitchen: Kitchen, rewritten: Rewritten, blame: Blame) -> Dish {
  claim is_dish_rechecked(result, dish, kitchen.book.state, kitchen.branch, rewritten)
  claim truth.is_dish_sound(result, kitchen.book.state, kitchen.branch)

  recipe = dish.usual.id
  var causes = dish.causes
  usual = recheck_offer(dish.usual, kitchen, recipe, none, is_rewritten: false, blame, edit causes)
  swaps = dish.swaps.map(swap => {
    invariant causes.first_items(dish.causes.size) == dish.causes

    recheck_offer(
      swap,
      kitchen,
      recipe,
      swap.id,
      rewritten.has((recipe, swap.id)),
      blame,
      edit causes,
    )
  })

  Dish { usual, swaps, causes }
}

fn recheck_offer(
  offer: Offer,
  kitchen: Kitchen,
  recipe: Str,
  swap: Str?,
  is_rewritten: Bool,
  blame: Blame,
  edit causes: List<Cause>,
) -> Offer {
  spec state = kitchen.book.state
  claim is_offer_rechecked(
    result,
    offer,
    truth.is_true(offer.label, state, kitchen.branch, recipe, swap) and not is_rewritten,
  )

  claim truth.is_offer_sound(result, state, kitchen.branch, recipe, swap)
  claim causes.first_items((old causes).size) == old causes

  // The harm: a diner is told that it's free of something that it has, or might have.
  claim every allergen: Allergen {
    if result.pull is none and result.label.risk(allergen) is :free {
      not truth.carries(state, kitchen.branch, recipe, swap, allergen, :unknown)
    }
  }

  // A pull gains just the warnings that the offer calls for today, and none if it can't be made.
  claim if result.pull is some(pull) {
    every allergen: Allergen, risk: Risk {
      risk is :free
        or (pull.strongest.risk(allergen).level >= risk.level)
          == ((offer.pull is some(was) and was.strongest.risk(allergen).level >= risk.level)
            or (truth.can_be_made(state, kitchen.branch, recipe, swap)
              and truth.carries(state, kitchen.branch, recipe, swap, allergen, risk)))
    }
  }

  actual = kitchen.label_to_serve(recipe, swap)
  if offer.pull is some(pull) {
    strongest = pull.strongest.mixed_with(actual else return offer)
    return Offer { ..offer, pull: Pull { ..pull, strongest } }
  }

  is_false = not (actual is some(real) and offer.label.covers(real))
  if not (is_false or is_rewritten) { return offer }

  occasion = blame.occasion_for(offer.label, kitchen.inputs_of(recipe, swap) else [])
  cause = occasion.cause.map(found => position_in(edit causes, found))
  Offer {
    ..offer,
    pull: Pull { at: occasion.at, actual, cause, strongest: actual else Label.empty() },
  }
}

// Adds the cause if it's new.
fn position_in(edit causes: List<Cause>, cause: Cause) -> u8 {
  if causes.find(cause) is some(at) { return u8(at) }
  causes.push(cause)
  u8(causes.size - 1)
}
