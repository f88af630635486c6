// What a diner sees of a menu.
import json { Json }
import ./labels { Allergen, Label, LabelView }
import ./menus { Dish, Menu, Offer }

// `removes` is what the swap makes the dish free of, and `adds` is what it warns more strongly of.
pub data SwapView is Json {
  id: Text,
  name: Text,
  label: LabelView,
  removes: List<Allergen>,
  adds: List<Allergen>,
}

pub data DishView is Json { id: Text, name: Text, label: LabelView, swaps: List<SwapView> }

// Dishes that are only safe with a swap have their own list, so that a client which knows nothing
// of swaps can't offer one. `free_of` repeats the filter, so a client can see that it was applied.
pub data MenuView is Json {
  edition: Int,
  published_at: Moment,
  free_of: List<Allergen>,
  dishes: List<DishView>,
  only_with_swap: List<DishView>,
}

spec fn says_free(label: LabelView, avoided: [Allergen]) -> Bool {
  every allergen in avoided { label.free_of.has(allergen) }
}

spec fn is_suitable(offer: Offer, avoided: [Allergen]) -> Bool {
  offer.pull is none and every allergen in avoided { offer.label.risk(allergen) is :free }
}

// The offer is live, and what's shown is its own name and its whole label.
spec fn is_shown_as(offer: Offer, id: Str, name: Str, label: LabelView) -> Bool {
  offer.pull is none and id == offer.id and name == offer.name and label.shows(offer.label)
}

// `usual` is the label of the dish as it's written.
spec fn says_what_changes(shown: SwapView, swapped: Label, usual: Label) -> Bool {
  every allergen: Allergen {
    shown.removes.has(allergen)
        == (swapped.risk(allergen) is :free and usual.risk(allergen) is not :free)
      and shown.adds.has(allergen) == (swapped.risk(allergen).level > usual.risk(allergen).level)
  }
}

spec fn is_swap_view_of(shown: SwapView, swap: Offer, usual: Label) -> Bool {
  is_shown_as(swap, shown.id, shown.name, shown.label)
    and says_what_changes(shown, swap.label, usual)
}

// The dish is live, and is shown with just those of its swaps that suit the diner.
spec fn is_view_of(shown: DishView, dish: Dish, avoided: [Allergen]) -> Bool {
  is_shown_as(dish.usual, shown.id, shown.name, shown.label)
    and every swap in shown.swaps {
      says_free(swap.label, avoided)
        and any offer in dish.swaps { is_swap_view_of(swap, offer, dish.usual.label) }
    }
    and every offer in dish.swaps {
      if is_suitable(offer, avoided) {
        any swap in shown.swaps { is_swap_view_of(swap, offer, dish.usual.label) }
      }
    }
}

pub fn show_menu(menu: Menu, avoided: [Allergen]) -> MenuView {
  claim result.free_of == avoided
  claim every shown in result.dishes {
    says_free(shown.label, avoided) and any dish in menu.dishes { is_view_of(shown, dish, avoided) }
  }

  claim every shown in result.only_with_swap {
    not says_free(shown.label, avoided)
      and not shown.swaps.is_empty()
      and any dish in menu.dishes { is_view_of(shown, dish, avoided) }
  }

  // Nothing that the diner could eat is left out, either as it's written or with a swap.
  claim every dish in menu.dishes {
    if is_suitable(dish.usual, avoided) {
      any shown in result.dishes { is_view_of(shown, dish, avoided) }
    } else if dish.usual.pull is none and any swap in dish.swaps { is_suitable(swap, avoided) } {
      any shown in result.only_with_swap { is_view_of(shown, dish, avoided) }
    }
  }

  as_written = menu.dishes.filter(dish => suits(dish.usual, avoided))
  with_swap = menu.dishes.filter(dish => {
    dish.usual.is_live()
      and not suits(dish.usual, avoided)
      and dish.swaps.any(swap => suits(swap, avoided))
  })

  MenuView {
    edition: menu.edition,
    published_at: menu.published_at,
    free_of: avoided,
    dishes: as_written.map(dish => show_dish(dish, avoided)),
    only_with_swap: with_swap.map(dish => show_dish(dish, avoided)),
  }
}

fn suits(offer: Offer, avoided: [Allergen]) -> Bool {
  claim result == is_suitable(offer, avoided)

  offer.is_live() and avoided.all(allergen => offer.label.risk(allergen) is :free)
}

fn show_dish(dish: Dish, avoided: [Allergen]) -> DishView {
  proved require dish.usual.is_live()
  claim is_view_of(result, dish, avoided)
  claim result.swaps.is_empty() == not any swap in dish.swaps { is_suitable(swap, avoided) }

  Offer { id, name, label, .. } = dish.usual
  swaps = dish.swaps.filter(swap => suits(swap, avoided)).map(swap => show_swap(swap, label))
  DishView { id, name, label: label.view(), swaps }
}

fn show_swap(swap: Offer, usual: Label) -> SwapView {
  claim result.id == swap.id and result.name == swap.name and result.label.shows(swap.label)
  claim says_what_changes(result, swap.label, usual)

  Offer { id, name, label, .. } = swap
  removes = Allergen.all.filter(
    allergen => label.risk(allergen) is :free and usual.risk(allergen) is not :free
  )
  adds = Allergen.all.filter(allergen => label.risk(allergen).level > usual.risk(allergen).level)
  SwapView { id, name, label: label.view(), removes, adds }
}
