// Managers publish and remove a few dishes, and leave the rest of their menu as it is.
import error
import json { Json }
import server/http { Later, Request, Response, SignedIn }
import server/verbs { Verbs }
import /src/access
import /src/cookbooks { Cookbook }
import /src/kitchens { Kitchen }
import /src/labels { LabelView }
import /src/menus { Dish, Menu, max_dishes }
import /src/names { Id }
import /src/proposals { Proposal }
import /src/state { database, State }
import ./publishing { Choice, labelled }
import ./turns

pub fn add_routes(edit router: http.Router<Text>) {
  // The largest amendment has 550 labels, which take over 500 KB if the JSON is indented.
  router.with(http.Options { max_body: 1 << 20 }, group => {
    group.write("POST /branches/:branch/amendments", amend)
  })
}

data Amendment is Json { publish: List<Proposal> = [], remove: List<Id> = [] }

// The body is only parsed once it's this request's turn, since that takes more memory still.
fn amend(
  caller: SignedIn<Text>,
  request: Request,
  branch: Id,
  raw: http.Body,
  body: Later<Amendment>,
) -> Response {
  turns.to_change_holding(raw.bytes.size, () => database.write(request, caller, (state, tx) => {
    // Nobody manages a missing branch, so that has to be found first to get its 404.
    access.permit_at(state, tx.user_id, :look, branch)
    access.permit(state, tx.user_id, :manage(branch))
    menu = error.found(state.menus.get(branch))
    state.menus.put(branch, body.read().applied_to(menu, state, branch, tx.now))
    http.empty(204)
  }))
}

fn Amendment.applied_to(self, menu: Menu, state: State, branch: Str, now: Moment) -> Menu {
  @check_dishes(menu)
  for proposal in @publish { check_proposal(proposal, state) }

  book = Cookbook(state)
  kitchen = Kitchen(book, branch)
  dishes = @publish.map(proposal => labelled(choice_of(proposal), kitchen))
  for at, proposal in @publish { check_labels(proposal, dishes[at]) }
  menu.amended(dishes, @remove, now)
}

fn Amendment.check_dishes(self, menu: Menu) {
  named = @publish.map(proposal => proposal.recipe) + @remove
  error.check(1 <= named.size <= 50, "An amendment has to name 1 to 50 dishes.")
  error.check(has_no_repeats(named), "A dish is named twice.")
  for id in @remove {
    if not menu.has(id) { fail bad_field(id, "isn't in the publication") }
  }

  added = @publish.count(proposal => not menu.has(proposal.recipe))
  error.check(menu.dishes.size - @remove.size + added <= max_dishes, "A menu can have 300 dishes.")
}

fn check_proposal(proposal: Proposal, state: State) {
  id = proposal.recipe
  recipe = error.check_field(id, state.recipes.get(id), "isn't a recipe")
  check_allergens(proposal.label, id)
  for swap in proposal.swaps {
    if not recipe.swaps.has(swap.id) { fail bad_field("{id}.{swap.id}", "isn't a swap") }
    check_allergens(swap.label, "{id}.{swap.id}")
  }

  if not has_no_repeats(proposal.swaps.map(swap => swap.id)) {
    fail bad_field(id, "names a swap twice")
  }
}

fn check_allergens(label: LabelView, offer: Str) {
  if not label.lists_each_once() {
    fail bad_field(offer, "needs a label that lists each allergen exactly once")
  }
}

fn has_no_repeats(ids: [Id]) -> Bool { Set.of(ids).size == ids.size }

fn bad_field(field: Str, take reason: error.Sentence) -> error.Error {
  error.with_field(error.bad_request(reason), field)
}

fn choice_of(proposal: Proposal) -> Choice {
  Choice { recipe: proposal.recipe, swaps: proposal.swaps.map(swap => swap.id) }
}

// `dish` has today's labels.
fn check_labels(proposal: Proposal, dish: Dish) {
  id = proposal.recipe
  if not proposal.label.matches(dish.usual.label) { fail label_changed(id) }
  for swap in dish.swaps {
    if not proposal.swaps.any(sent => sent.id == swap.id and sent.label.matches(swap.label)) {
      fail label_changed("{id}.{swap.id}")
    }
  }
}

fn label_changed(offer: Str) -> error.Error {
  error.with_field(error.conflict("has another label today", code: "label_changed"), offer)
}
