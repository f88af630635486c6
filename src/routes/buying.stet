// Which product is bought for each ingredient: the group's usual one, or a branch's substitute.
import error
import json { Json }
import time { Timestamp }
import server/http { Request, Response, SignedIn }
import server/verbs { Verbs }
import /src/access
import /src/names { Id }
import /src/state { database, State }
import /src/substitutions { Substitution }
import /src/usage
import ./current
import ./pages { Paging }
import ./refusals { bad_field }

pub fn add_routes(edit router: http.Router<Text>) {
  router.read("GET /ingredients", list_usual)
  router.write("PUT /ingredients/:ingredient", set_usual)
  router.write("DELETE /ingredients/:ingredient", remove_usual)
  router.read("GET /branches/:branch/substitutions", list_substitutions)
  router.write("PUT /branches/:branch/substitutions/:ingredient", substitute)
  router.write("DELETE /branches/:branch/substitutions/:ingredient", remove_substitution)
}

data Purchase is Json { ingredient: Text, product: Text, until: Moment? = none }
data Purchases is Json { ingredients: List<Purchase>, next: Text? }
data UsualProduct is Json { product: Id }
data Substitute is Json { product: Id, until: Text? }

fn recorded(product: Id, state: State) -> Id {
  _ = error.check_field("product", state.products.get(product), "hasn't been recorded")
  product
}

fn list_usual(caller: SignedIn<Text>, request: Request, paging: Paging) -> Purchases {
  database.read(request, state => {
    access.permit(state, caller.id, :look)
    rows = state.usual_products.all()
    page = rows.page(paging.from, paging.limit, (ingredient, product) => Purchase {
      ingredient,
      product,
    })

    Purchases { ingredients: page.items, next: page.next }
  })
}

fn set_usual(
  caller: SignedIn<Text>,
  request: Request,
  ingredient: Id,
  body: UsualProduct,
) -> Response {
  current.write(request, caller, (state, tx) => {
    access.permit(state, tx.user_id, :buy)
    state.usual_products.put(ingredient, recorded(body.product, state))
    http.empty(204)
  })
}

fn remove_usual(caller: SignedIn<Text>, request: Request, ingredient: Id) -> Response {
  current.write(request, caller, (state, tx) => {
    access.permit(state, tx.user_id, :buy)
    _ = error.found(state.usual_products.get(ingredient))
    state.usual_products.remove(ingredient)
    http.empty(204)
  })
}

fn list_substitutions(
  caller: SignedIn<Text>,
  request: Request,
  branch: Id,
  paging: Paging,
) -> Purchases {
  current.read(request, branch, state => {
    access.permit_at(state, caller.id, :look, branch)
    rows = state.substitutions.all().under(branch)
    page = rows.page(paging.from, paging.limit, ((_, ingredient), substitution) => Purchase {
      ingredient,
      product: substitution.product,
      until: substitution.until,
    })

    Purchases { ingredients: page.items, next: page.next }
  })
}

fn check_known(state: State, ingredient: Str) {
  claim succeeds == usage.knows(state, ingredient)

  if not usage.knows(state, ingredient) {
    fail bad_field("ingredient", "has no usual product, and isn't in any recipe, swap or fryer")
  }
}

// The store's own times are in whole milliseconds, so this one is too.
fn parse_utc(text: Str) -> Moment? {
  (stamp, offset) = Timestamp.parse_zoned(text) catch _ { return none }
  if offset == 0 { stamp.moment().round_down(1ms) } else { none }
}

fn Substitute.checked(self, state: State, now: Moment) -> Substitution {
  product = recorded(@product, state)
  text = @until else return Substitution { product }
  until =
    error.check_field("until", parse_utc(text), "must be a UTC time, as in 2027-03-01T06:00:00Z")
  if until <= now { fail bad_field("until", "must be in the future") }

  Substitution { product, until }
}

fn substitute(
  caller: SignedIn<Text>,
  request: Request,
  branch: Id,
  ingredient: Id,
  body: Substitute,
) -> Response {
  current.write(request, caller, (state, tx) => {
    access.permit_at(state, tx.user_id, :buy, branch)
    check_known(state, ingredient)
    state.substitutions.put((branch, ingredient), body.checked(state, tx.now))
    http.empty(204)
  })
}

fn remove_substitution(
  caller: SignedIn<Text>,
  request: Request,
  branch: Id,
  ingredient: Id,
) -> Response {
  current.write(request, caller, (state, tx) => {
    access.permit_at(state, tx.user_id, :buy, branch)
    _ = error.found(state.substitutions.get((branch, ingredient)))
    state.substitutions.remove((branch, ingredient))
    http.empty(204)
  })
}
