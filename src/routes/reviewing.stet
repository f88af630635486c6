// Staff see what has been pulled at every branch, why, and what could go back in its place.
import json { Json }
import server/http { Request, SignedIn }
import server/verbs { Verbs }
import /src/access
import /src/cookbooks { Cookbook }
import /src/kitchens { Kitchen }
import /src/labels { Allergen }
import /src/menus { Dish, Menu }
import /src/proposals { Proposal, review }
import /src/saved_menus { get_menu, menu_of, read_menu }
import /src/state { State }
import ./current
import ./pages { Paging }
import ./refusals { refuse_other_parameters }
import ./staff_views { PublishedDish, published_dish }
import ./turns { room_to_label }

pub fn add_routes(edit router: http.Router<Text>) {
  router.with(room_to_label, group => group.read("GET /pulls", list))
}

data Filter is http.Query { branch: Text? }

// The last three are left out if the dish can't be made.
data Entry is Json {
  branch: Text,
  dish: PublishedDish,
  proposal: Proposal?,
  adds: List<Allergen>?,
  drops: List<Allergen>?,
}

data Pulls is Json { pulls: List<Entry>, next: Text? }

fn list(caller: SignedIn<Text>, request: Request, filter: Filter, paging: Paging) -> Pulls {
  refuse_other_parameters(request, ["branch", "from", "limit"])
  current.read_in_turn(request, filter.branch, state => {
    access.permit(state, caller.id, :look)
    var branches = state.editions.all().keys()
    if filter.branch is some(branch) {
      access.check_branch(state, branch)
      branches.retain(id => id == branch)
    }

    spots = pulled_dishes(state, branches, read_cursor(paging.from, branches))
    Pulls {
      pulls: entries_for(spots.first_items(paging.limit), state),
      next: spots.get(paging.limit).map(spot => "{spot.branch}.{spot.place}"),
    }
  })
}

// A dish's position on a branch's menu, and its `Menu.place_of`.
data Spot { branch: Text, at: Size, place: Int }

// The branch and the place that a page begins at.
type Cursor = (Text, Int)

// As in the store's own lists, anything that isn't a cursor of this one gets the first page.
fn read_cursor(from: Str, branches: [Text]) -> Cursor? {
  (branch, place) = from.cut('.')
  if not branches.has(branch) { return none }
  (branch, try Size.of(try (try place).to_int()))
}

fn pulled_dishes(state: State, branches: [Text], from: Cursor?) -> List<Spot> {
  // No pull is left out.
  claim if from is none {
    every branch in branches {
      if menu_of(state, branch) is some(menu) {
        every at, dish in menu.dishes {
          if dish.usual.pull is not none or any swap in dish.swaps { swap.pull is not none } {
            any spot in result { spot.branch == branch and spot.at == at }
          }
        }
      }
    }
  }

  var spots = List<Spot>()
  for branch in branches {
    spots.append(read_menu(state, branch, menu => pulled_from(menu, branch, from)) else [])
  }

  spots
}

fn pulled_from(menu: Menu, branch: Text, from: Cursor?) -> List<Spot> {
  claim every at, dish in menu.dishes {
    if from is none and dish.has_pull() {
      any spot in result { spot.branch == branch and spot.at == at }
    }
  }

  var spots = List<Spot>()
  for at, dish in menu.dishes {
    place = menu.place_of(at)
    is_behind = from is some(start) and (branch, place) < start
    if dish.has_pull() and not is_behind { spots.push(Spot { branch, at, place }) }
  }

  spots
}

fn entries_for(spots: [Spot], state: State) -> List<Entry> {
  var entries = List<Entry>()
  if spots.is_empty() { return entries }

  book = Cookbook(state)
  for group in spots.chunks_by(spot => spot.branch) {
    kitchen = Kitchen(book, group[0].branch)
    menu = get_menu(state, kitchen.branch) else panic("its dishes were listed")
    for spot in group { entries.push(entry_for(menu.dishes[spot.at], kitchen)) }
  }

  entries
}

fn entry_for(dish: Dish, kitchen: Kitchen) -> Entry {
  found = review(dish, kitchen)
  Entry {
    branch: kitchen.branch,
    dish: published_dish(dish),
    proposal: found?.proposal,
    adds: found?.adds,
    drops: found?.drops,
  }
}
