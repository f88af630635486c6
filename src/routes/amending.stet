// Managers publish and remove a few dishes, and leave the rest of their menu as it is.
part proofs/amending

import error
import json { Json }
import server/http { Later, Request, Response, SignedIn }
import server/verbs { Verbs }
import /src/access
import /src/cookbooks { Cookbook }
import /src/kitchens { Kitchen }
import /src/labels { LabelView }
import /src/menus { Dish, Menu, max_dishes }
import /src/names { Id }
import /src/proposals { Proposal, review }
import /src/saved_menus { get_menu, put_edition }
import /src/state { State }
import /src/truth
import ./current
import ./new_dishes { Choice, is_fresh, labelled }
import ./refusals { bad_field }

pub fn add_routes(edit router: http.Router<Text>) {
  // The largest amendment has 550 labels, which take over 500 KB if the JSON is indented.
  router.with(http.Options { max_body: 1 << 20 }, group => {
    group.write("POST /branches/:branch/amendments", amend)
  })
}

data Amendment is Json { publish: List<Proposal> = [], remove: List<Id> = [] }

fn amend(
  caller: SignedIn<Text>,
  request: Request,
  branch: Id,
  raw: http.Body,
  body: Later<Amendment>,
) -> Response {
  current.write_in_turn(request, caller, body_size: raw.bytes.size, (state, tx) => {
    // Nobody manages a missing branch, so that has to be found first to get its 404.
    access.check_branch(state, branch)
    access.permit(state, tx.user_id, :manage(branch))
    menu = error.found(get_menu(state, branch))
    put_edition(edit state, branch, body.read().applied_to(menu, state, branch, tx.now))
    http.empty(204)
  })
}

fn Amendment.applied_to(self, menu: Menu, state: State, branch: Str, now: Moment) -> Menu {
  claim if succeeds { result.edition == menu.edition + 1 }

  // Whatever is on the new menu was either sent, or is just as it was and wasn't named.
  claim if succeeds {
    every dish in result.dishes {
      (menu.dishes.has(dish) and not @names(dish.usual.id))
        or any proposal in @publish { is_as_sent(dish, proposal, state, branch) }
    }
  }

  claim if succeeds {
    every dish in menu.dishes { @names(dish.usual.id) or result.dishes.has(dish) }
  }

  claim if succeeds {
    every proposal in @publish {
      any dish in result.dishes { is_as_sent(dish, proposal, state, branch) }
    }
  }

  claim if @is_sure_to_pass(menu, state, branch) { succeeds }

  @check_dishes(menu)
  for proposal in @publish { check_proposal(proposal, state) }

  book = Cookbook(state)
  kitchen = Kitchen(book, branch)
  dishes = dishes_for(@publish, kitchen)
  prove every i in 0..dishes.size { is_as_sent(dishes[i], @publish[i], state, branch) }
  menu.amended(dishes, @remove, now)
}

fn Amendment.check_dishes(self, menu: Menu) {
  claim if succeeds {
    every i, proposal in @publish {
      not @remove.has(proposal.recipe) and every j in 0..i { @publish[j].recipe != proposal.recipe }
    }
  }

  claim if @renews_one_dish(menu) { succeeds }

  named = @publish.map(proposal => proposal.recipe) + @remove
  error.check(1 <= named.size <= 50, "An amendment has to name 1 to 50 dishes.")
  error.check(has_no_repeats(named), "A dish is named twice.")
  for id in @remove {
    if not menu.has(id) { fail bad_field(id, "isn't in the publication") }
  }

  added = @publish.count(proposal => not menu.has(proposal.recipe))
  error.check(menu.dishes.size - @remove.size + added <= max_dishes, "A menu can have 300 dishes.")
}

fn check_proposal(proposal: Proposal, state: State) {
  claim every branch: Text {
    if proposal.is_right(state, branch) and proposal.names_swaps_once() { succeeds }
  }

  id = proposal.recipe
  recipe = error.check_field(id, state.recipes.get(id), "isn't a recipe")
  check_allergens(proposal.label, id)
  for swap in proposal.swaps {
    if not recipe.swaps.has(swap.id) { fail bad_field("{id}.{swap.id}", "isn't a swap") }
    check_allergens(swap.label, "{id}.{swap.id}")
  }

  if not has_no_repeats(proposal.swaps.map(swap => swap.id)) {
    fail bad_field(id, "names a swap twice")
  }
}

fn check_allergens(label: LabelView, offer: Str) {
  if not label.lists_each_once() {
    fail bad_field(offer, "needs a label that lists each allergen exactly once")
  }
}

fn has_no_repeats(ids: [Id]) -> Bool {
  claim result == every i in 0..ids.size {
    every j in 0..i { ids[i] != ids[j] }
  }

  Set.of(ids).size == ids.size
}

// Each dish is labelled before any label is compared, so `no_fryer` comes first.
fn dishes_for(proposals: [Proposal], kitchen: Kitchen) -> List<Dish> {
  claim if succeeds {
    result.size == proposals.size and every i, dish in result {
      is_made_for(dish, proposals[i], kitchen) and has_labels_of(dish, proposals[i])
    }
  }

  claim if every proposal in proposals { proposal.is_right(kitchen.book.state, kitchen.branch) } {
    succeeds
  }

  var dishes = List<Dish>()
  for at, proposal in proposals {
    invariant dishes.size == at and every i, dish in dishes {
      is_made_for(dish, proposals[i], kitchen)
        and if proposals[i].is_right(kitchen.book.state, kitchen.branch) {
          has_labels_of(dish, proposals[i])
        }
    }

    dishes.push(dish_for(proposal, kitchen))
  }

  for at, proposal in proposals {
    invariant every i in 0..at { has_labels_of(dishes[i], proposals[i]) }

    check_labels(proposal, dishes[at])
  }

  dishes
}

fn dish_for(proposal: Proposal, kitchen: Kitchen) -> Dish {
  claim if succeeds { is_made_for(result, proposal, kitchen) }
  claim if proposal.is_right(kitchen.book.state, kitchen.branch) {
    succeeds and has_labels_of(result, proposal)
  }

  spec state = kitchen.book.state
  id = proposal.recipe
  dish = labelled(Choice { recipe: id, swaps: proposal.swaps.map(swap => swap.id) }, kitchen)
  proof truth.todays_shows_exact(proposal.label, dish.usual.label, state, kitchen.branch, id, none)
  prove every swap in dish.swaps {
    every sent in proposal.swaps {
      if proposal.is_right(state, kitchen.branch) and sent.id == swap.id {
        sent.label.shows(swap.label)
      }
    }
  } by {
    truth.todays_shows_exact(sent.label, swap.label, state, kitchen.branch, id, swap.id)
  }

  dish
}

// `dish` has today's labels.
fn check_labels(proposal: Proposal, dish: Dish) {
  claim succeeds == has_labels_of(dish, proposal)

  id = proposal.recipe
  if not proposal.label.matches(dish.usual.label) { fail label_changed(id) }
  for swap in dish.swaps {
    if not proposal.swaps.any(sent => sent.id == swap.id and sent.label.matches(swap.label)) {
      fail label_changed("{id}.{swap.id}")
    }
  }
}

fn label_changed(offer: Str) -> error.Error {
  error.with_field(error.conflict("has another label today", code: "label_changed"), offer)
}
