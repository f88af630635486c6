// The terms of the claims about what a recheck does to one menu.
part of pulls

// The offer is live exactly if it was before and it may stay. Nothing else has changed, except that
// a pull may have noted more warnings.
spec fn is_offer_rechecked(checked: Offer, offer: Offer, may_stay: Bool) -> Bool {
  (checked.pull is none) == (offer.pull is none and may_stay)
    and (if offer.pull is some(was) { checked.pull is some(now) and now.continues(was) })
    and checked == Offer { ..offer, pull: checked.pull }
}

spec fn is_dish_rechecked(
  checked: Dish,
  dish: Dish,
  state: State,
  branch: Str,
  rewritten: Rewritten,
) -> Bool {
  is_offer_rechecked(
    checked.usual,
    dish.usual,
    truth.is_true(dish.usual.label, state, branch, dish.usual.id, none),
  )
    and checked.causes.first_items(dish.causes.size) == dish.causes
    and checked.swaps.size == dish.swaps.size
    and every i, swap in dish.swaps {
      is_offer_rechecked(
        checked.swaps[i],
        swap,
        truth.is_true(swap.label, state, branch, dish.usual.id, swap.id)
          and not rewritten.has((dish.usual.id, swap.id)),
      )
    }
}

pub spec fn is_menu_rechecked(
  checked: Menu,
  menu: Menu,
  state: State,
  branch: Str,
  rewritten: Rewritten,
) -> Bool {
  checked.edition == menu.edition
    and checked.published_at == menu.published_at
    and checked.places == menu.places
    and checked.dishes.size == menu.dishes.size
    and every i, dish in menu.dishes {
      is_dish_rechecked(checked.dishes[i], dish, state, branch, rewritten)
    }
}

pub spec fn offers_none_of(menu: Menu, rewritten: Rewritten) -> Bool {
  every dish in menu.dishes {
    every swap in dish.swaps {
      swap.pull is not none or not rewritten.has((dish.usual.id, swap.id))
    }
  }
}
