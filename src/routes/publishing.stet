// Managers publish their branch's menu, and staff see what has been pulled from it since.
import error
import format
import json { Json }
import server/http { Later, Request, Response, SignedIn }
import server/verbs { Verbs }
import /src/access
import /src/causes { Cause }
import /src/cookbooks { Cookbook }
import /src/kitchens { Kitchen }
import /src/labels { LabelView }
import /src/menus { Dish, Menu, Offer, max_dishes }
import /src/names { Id }
import /src/saved_menus { get_menu, put_edition }
import /src/state { State }
import /src/truth
import ./current

pub fn add_routes(edit router: http.Router<Text>) {
  router.read("GET /branches/:branch/publication", show)
  router.with(http.Options { max_body: 512 << 10 }, group => {
    group.write("PUT /branches/:branch/publication", publish)
  })
}

// Without `swaps`, the dish is offered with all of its recipe's.
pub data Choice is Json { recipe: Id, swaps: List<Id>? }

type Choices = List<Choice> where it.size <= max_dishes, "can have 300 dishes"
data NewMenu is Json { dishes: Choices }

fn publish(
  caller: SignedIn<Text>,
  request: Request,
  branch: Id,
  raw: http.Body,
  body: Later<NewMenu>,
) -> Response {
  current.write_in_turn(request, caller, body_size: raw.bytes.size, (state, tx) => {
    access.permit_at(state, tx.user_id, :manage(branch), branch)
    choices = body.read().dishes
    recipes = Set.of(choices.map(choice => choice.recipe))
    error.check(recipes.size == choices.size, "A recipe is listed twice.")

    book = Cookbook(state)
    kitchen = Kitchen(book, branch)
    dishes = choices.map(choice => labelled(choice, kitchen))
    edition = (state.editions.read(branch, menu => menu.edition) else 0) + 1
    put_edition(edit state, branch, Menu { edition, published_at: tx.now, dishes })
    http.empty(204)
  })
}

spec fn Choice.offers(self, swap: Text, state: State) -> Bool {
  if @swaps is some(chosen) {
    any id in chosen { id == swap }
  } else {
    truth.is_written(state, @recipe, swap)
  }
}

// The offer is live, and its label neither hides a warning nor invents one.
pub spec fn is_fresh(offer: Offer, kitchen: Kitchen, recipe: Str, swap: Str?) -> Bool {
  offer.pull is none
    and truth.is_exact(offer.label, kitchen.book.state, kitchen.branch, recipe, swap)
}

pub fn labelled(choice: Choice, kitchen: Kitchen) -> Dish {
  spec stored = kitchen.book.state
  claim succeeds
    == (truth.can_be_made(stored, kitchen.branch, choice.recipe, none) and every swap: Text {
      if choice.offers(swap, stored) {
        truth.can_be_made(stored, kitchen.branch, choice.recipe, swap)
      }
    })

  claim if succeeds {
    result.usual.id == choice.recipe
      and is_fresh(result.usual, kitchen, choice.recipe, none)
      and (every swap in result.swaps { is_fresh(swap, kitchen, choice.recipe, swap.id) })
      and every id: Text {
        choice.offers(id, stored) == any swap in result.swaps { swap.id == id }
      }
  }

  state = kitchen.book.state
  id = choice.recipe
  recipe = error.check_field(id, state.recipes.get(id), "isn't a recipe")
  label = kitchen.label_to_serve(id) else fail no_fryer(id)

  var swaps = List<Offer>()
  offered = Set.of(choice.swaps else recipe.swaps.keys())
  prove every other: Text {
    choice.offers(other, stored) == any chosen in offered { chosen == other }
  }

  for swap_id in offered {
    invariant every done in swaps {
      offered.has(done.id)
        and is_fresh(done, kitchen, id, done.id)
        and truth.can_be_made(stored, kitchen.branch, id, done.id)
    }

    invariant every chosen in offered {
      _rest.has(chosen) or any done in swaps { done.id == chosen }
    }

    swap = error.check_field("{id}.{swap_id}", recipe.swaps.get(swap_id), "isn't a swap")
    swapped = kitchen.label_to_serve(id, swap_id) else fail no_fryer("{id}.{swap_id}")
    swaps.push(Offer { id: swap_id, name: swap.name, label: swapped })
  }

  Dish { usual: Offer { id, name: recipe.name, label }, swaps }
}

fn no_fryer(offer: Str) -> error.Error {
  error.with_field(error.conflict("needs a fryer at this branch", code: "no_fryer"), offer)
}

data PullView is Json { at: Moment, actual: LabelView?, cause: Cause? }
data OfferView is Json { id: Text, name: Text, label: LabelView, pulled: PullView? }
pub data DishView is Json { usual: format.Flat<OfferView>, swaps: List<OfferView> }
data Publication is Json { edition: Int, published_at: Moment, dishes: List<DishView> }

fn show(caller: SignedIn<Text>, request: Request, branch: Id) -> Publication {
  current.read(request, branch, state => {
    access.permit_at(state, caller.id, :look, branch)
    menu = error.found(get_menu(state, branch))
    dishes = menu.dishes.map(dish_view)
    Publication { edition: menu.edition, published_at: menu.published_at, dishes }
  })
}

pub fn dish_view(dish: Dish) -> DishView {
  DishView {
    usual: format.Flat(view(dish.usual, dish.causes)),
    swaps: dish.swaps.map(swap => view(swap, dish.causes)),
  }
}

fn view(offer: Offer, causes: [Cause]) -> OfferView {
  pulled = offer.pull.map(pull => PullView {
    at: pull.at,
    actual: pull.actual.map(label => label.view()),
    cause: pull.cause.map(at => causes[at]),
  })

  OfferView { id: offer.id, name: offer.name, label: offer.label.view(), pulled }
}
