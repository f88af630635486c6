// What a diner sees of a menu.
import json { Json }
import ./labels { Allergen, Label, LabelView }
import ./menus { Dish, Menu, Offer }

// `removes` is what the swap makes the dish free of, and `adds` is what it warns more strongly of.
pub data SwapView is Json {
  id: Text,
  name: Text,
  label: LabelView,
  removes: List<Allergen>,
  adds: List<Allergen>,
}

pub data DishView is Json { id: Text, name: Text, label: LabelView, swaps: List<SwapView> }

// Dishes that are only safe with a swap have their own list, so that a client which knows nothing
// of swaps can't offer one. `free_of` repeats the filter, so a client can see that it was applied.
pub data MenuView is Json {
  edition: Int,
  published_at: Moment,
  free_of: List<Allergen>,
  dishes: List<DishView>,
  only_with_swap: List<DishView>,
}

spec fn says_free(label: LabelView, avoided: [Allergen]) -> Bool {
  every allergen in avoided { label.free_of.has(allergen) }
}

// The offer is live, and what's shown is its own label.
spec fn is_shown_as(offer: Offer, id: Str, label: LabelView) -> Bool {
  offer.pull is none and id == offer.id and every allergen: Allergen {
    label.free_of.has(allergen) == (offer.label.risk(allergen) is :free)
  }
}

// The dish is live, and so is each swap that's shown, which is also free of what's avoided.
spec fn is_view_of(shown: DishView, dish: Dish, avoided: [Allergen]) -> Bool {
  is_shown_as(dish.usual, shown.id, shown.label) and every swap in shown.swaps {
    says_free(swap.label, avoided)
      and any offer in dish.swaps { is_shown_as(offer, swap.id, swap.label) }
  }
}

pub fn show_menu(menu: Menu, avoided: [Allergen]) -> MenuView {
  claim every shown in result.dishes {
    says_free(shown.label, avoided) and any dish in menu.dishes { is_view_of(shown, dish, avoided) }
  }

  claim every shown in result.only_with_swap {
    not shown.swaps.is_empty() and any dish in menu.dishes { is_view_of(shown, dish, avoided) }
  }

  // Nothing that the diner could eat as it's written is left out.
  claim every dish in menu.dishes {
    if suits(dish.usual, avoided) {
      any shown in result.dishes { shown.id == dish.usual.id }
    }
  }

  as_written = menu.dishes.filter(dish => suits(dish.usual, avoided))
  with_swap = menu.dishes.filter(dish => {
    dish.usual.is_live()
      and not suits(dish.usual, avoided)
      and dish.swaps.any(swap => suits(swap, avoided))
  })

  MenuView {
    edition: menu.edition,
    published_at: menu.published_at,
    free_of: avoided,
    dishes: as_written.map(dish => show_dish(dish, avoided)),
    only_with_swap: with_swap.map(dish => show_dish(dish, avoided)),
  }
}

fn suits(offer: Offer, avoided: [Allergen]) -> Bool {
  claim result
    == (offer.pull is none and every allergen in avoided { offer.label.risk(allergen) is :free })

  offer.is_live() and avoided.all(allergen => offer.label.risk(allergen) is :free)
}

fn show_dish(dish: Dish, avoided: [Allergen]) -> DishView {
  proved require dish.usual.is_live()
  claim is_view_of(result, dish, avoided)
  claim result.swaps.is_empty() == not dish.swaps.any(swap => suits(swap, avoided))

  Offer { id, name, label, .. } = dish.usual
  swaps = dish.swaps.filter(swap => suits(swap, avoided)).map(swap => show_swap(swap, label))
  DishView { id, name, label: label.view(), swaps }
}

fn show_swap(swap: Offer, usual: Label) -> SwapView {
  claim every allergen: Allergen {
    result.removes.has(allergen)
      == (result.label.free_of.has(allergen) and usual.risk(allergen) is not :free)
  }

  Offer { id, name, label, .. } = swap
  removes = Allergen.all.filter(
    allergen => label.risk(allergen) is :free and usual.risk(allergen) is not :free
  )
  adds = Allergen.all.filter(allergen => label.risk(allergen).level > usual.risk(allergen).level)
  SwapView { id, name, label: label.view(), removes, adds }
}
