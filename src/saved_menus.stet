// How a branch's menu is saved, which is in two of `State`'s tables.
//
// - `editions` has the whole menu as it was last published or amended. An amendment leaves other
//   dishes pulled, so this row can have pulls too.
// - `latest_pulls` has a row once a recheck has changed any pull since then. That row has all of
//   the menu's pulls, and they replace the edition's. The next edition removes it.
//
// So an edition alone may show a pulled dish as live. A change saves all of each row that it
// touches, and with one table the largest recall would need 300 MB more.
import server/store
import ./causes { Cause }
import ./menus { Dish, Menu, Offer, Pull }
import ./state { State }

// All that a recheck can change in a dish.
pub data DishPulls { usual: Pull?, swaps: List<Pull?>, causes: List<Cause> }

// The same for each dish of a menu, in order.
pub type MenuPulls = List<DishPulls>

// The branch's menu, for claims.
pub spec fn menu_of(state: State, branch: Str) -> Menu? {
  edition = state.editions.row(branch) else return none
  if state.latest_pulls.row(branch) is some(pulls) { with_pulls(edition, pulls) } else { edition }
}

// Returns a copy of the branch's menu.
pub fn get_menu(state: State, branch: Str) -> Menu? {
  claim result == menu_of(state, branch)

  state.editions.read(branch, edition => {
    state.latest_pulls.read(branch, pulls => with_pulls(edition, pulls)) else edition
  })
}

// Use this in place of `get_menu` where a look is enough and speed matters, as for a diner. It
// makes no copy of a menu whose pulls haven't changed.
pub inline fn read_menu<R: Owned>(state: State, branch: Str, look: pure fn(Menu) -> R) -> R? {
  claim identical(result, menu_of(state, branch).map(menu => look(menu)))

  if state.latest_pulls.has(branch) { return get_menu(state, branch).map(menu => look(menu)) }
  state.editions.read(branch, edition => look(edition))
}

pub fn put_edition(edit state: State, branch: Str, take menu: Menu) {
  claim menu_of(state, branch) == old menu

  state.editions.put(branch, menu)
  state.latest_pulls.remove(branch)
}

// The rows are moved and not copied, since the largest recall has one for every branch.
pub fn put_pulls(edit rows: store.Table<Text, MenuPulls>, take new: Map<Text, MenuPulls>) {
  claim rows.has_same_origin(old rows)
  claim every branch: Text {
    identical(rows.row(branch), (old new).get(branch) else (old rows).row(branch))
  }

  for done, (branch, pulls) in take new.into_list() {
    invariant every key: Text {
      if (old new).position(key) is some(at) and at < done {
        identical(rows.row(key), (old new).get(key))
      } else {
        identical(rows.row(key), (old rows).row(key))
      }
    }

    rows.put(branch, pulls)
  }
}

pub fn pulls_of(menu: Menu) -> MenuPulls {
  claim every edition: Menu {
    if are_equal_without_pulls(menu, edition) { with_pulls(edition, result) == menu }
  }

  menu.dishes.map(dish => DishPulls {
    usual: dish.usual.pull,
    swaps: dish.swaps.map(swap => swap.pull),
    causes: dish.causes,
  })
}

// An offer that `pulls` doesn't reach stays as it is.
pub fn with_pulls(edition: Menu, pulls: [DishPulls]) -> Menu {
  claim are_equal_without_pulls(result, edition)

  dishes = List.filled_by(edition.dishes.size, at => {
    dish = edition.dishes[at]
    if pulls.get(at) is some(found) { dish_with_pulls(dish, found) } else { dish }
  })

  Menu { ..edition, dishes }
}

fn dish_with_pulls(dish: Dish, pulls: DishPulls) -> Dish {
  Dish {
    usual: Offer { ..dish.usual, pull: pulls.usual },
    swaps: List.filled_by(dish.swaps.size, at => Offer {
      ..dish.swaps[at],
      pull: if pulls.swaps.get(at) is some(found) { found } else { dish.swaps[at].pull },
    }),
    causes: pulls.causes,
  }
}

// Unlike `Menu.only_adds_pulls_to`, this doesn't look at pulls, so it allows one to be undone.
pub spec fn are_equal_without_pulls(a: Menu, b: Menu) -> Bool {
  a.edition == b.edition
    and a.published_at == b.published_at
    and a.places == b.places
    and a.dishes.size == b.dishes.size
    and every i, dish in a.dishes { is_same_dish(dish, b.dishes[i]) }
}

spec fn is_same_dish(a: Dish, b: Dish) -> Bool {
  is_same_offer(a.usual, b.usual)
    and a.swaps.size == b.swaps.size
    and every i, swap in a.swaps { is_same_offer(swap, b.swaps[i]) }
}

spec fn is_same_offer(a: Offer, b: Offer) -> Bool {
  a.id == b.id and a.name == b.name and a.label == b.label
}
