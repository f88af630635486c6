// Which product is bought for each ingredient: the group's usual one, or a branch's substitute.
import error
import json { Json }
import server/http { Request, Response, SignedIn }
import server/verbs { Verbs }
import /src/access
import /src/names { Id }
import /src/state { database, State }
import /src/substitutions { Substitution }
import ./pages { Paging }

pub fn add_routes(edit router: http.Router<Text>) {
  router.read("GET /ingredients", list_usual)
  router.write("PUT /ingredients/:ingredient", set_usual)
  router.write("DELETE /ingredients/:ingredient", remove_usual)
  router.read("GET /branches/:branch/substitutions", list_substitutions)
  router.write("PUT /branches/:branch/substitutions/:ingredient", substitute)
  router.write("DELETE /branches/:branch/substitutions/:ingredient", end_substitution)
}

data Purchase is Json { ingredient: Text, product: Text }
data Purchases is Json { ingredients: List<Purchase>, next: Text? }
data Choice is Json { product: Id }

fn Choice.checked(self, state: State) -> Id {
  _ = error.check_field("product", state.products.get(@product), "hasn't been recorded")
  @product
}

fn list_usual(caller: SignedIn<Text>, request: Request, paging: Paging) -> Purchases {
  database.read(request, state => {
    access.permit(state, caller.id, :look)
    rows = state.usual_products.all()
    page = rows.page(paging.from, paging.limit, (ingredient, product) => Purchase {
      ingredient,
      product,
    })

    Purchases { ingredients: page.items, next: page.next }
  })
}

fn set_usual(caller: SignedIn<Text>, request: Request, ingredient: Id, body: Choice) -> Response {
  database.write(request, caller, (state, tx) => {
    access.permit(state, tx.user_id, :buy)
    state.usual_products.put(ingredient, body.checked(state))
    http.empty(204)
  })
}

fn remove_usual(caller: SignedIn<Text>, request: Request, ingredient: Id) -> Response {
  database.write(request, caller, (state, tx) => {
    access.permit(state, tx.user_id, :buy)
    _ = error.found(state.usual_products.get(ingredient))
    state.usual_products.remove(ingredient)
    http.empty(204)
  })
}

fn list_substitutions(
  caller: SignedIn<Text>,
  request: Request,
  branch: Id,
  paging: Paging,
) -> Purchases {
  database.read(request, state => {
    access.permit_at(state, caller.id, :look, branch)
    rows = state.substitutions.all().under(branch)
    page = rows.page(paging.from, paging.limit, ((_, ingredient), substitution) => Purchase {
      ingredient,
      product: substitution.product,
    })

    Purchases { ingredients: page.items, next: page.next }
  })
}

fn check_known(state: State, ingredient: Str) {
  claim succeeds == state.knows(ingredient)

  if not state.knows(ingredient) {
    fail error.with_field(
      error.bad_request("has no usual product, and isn't in any recipe, swap or fryer"),
      "ingredient",
    )
  }
}

fn substitute(
  caller: SignedIn<Text>,
  request: Request,
  branch: Id,
  ingredient: Id,
  body: Choice,
) -> Response {
  database.write(request, caller, (state, tx) => {
    access.permit_at(state, tx.user_id, :buy, branch)
    check_known(state, ingredient)
    state.substitutions.put((branch, ingredient), Substitution { product: body.checked(state) })
    http.empty(204)
  })
}

fn end_substitution(
  caller: SignedIn<Text>,
  request: Request,
  branch: Id,
  ingredient: Id,
) -> Response {
  database.write(request, caller, (state, tx) => {
    access.permit_at(state, tx.user_id, :buy, branch)
    _ = error.found(state.substitutions.get((branch, ingredient)))
    state.substitutions.remove((branch, ingredient))
    http.empty(204)
  })
}
