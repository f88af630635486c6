// Chefs draft recipes and their swaps.
import error
import json { Json }
import server/http { Later, Request, Response, SignedIn }
import server/verbs { Verbs }
import /src/access
import /src/names { Id }
import /src/recipes { Recipe }
import /src/state { database }
import ./current
import ./pages { Paging }
import ./refusals { bad_field }

pub fn add_routes(edit router: http.Router<Text>) {
  router.read("GET /recipes", list)
  router.read("GET /recipes/:recipe", show)
  router.write("PUT /recipes/:recipe", save)
  router.write("DELETE /recipes/:recipe", delete)
}

data Listed is Json { id: Text, name: Text }
data Listing is Json { recipes: List<Listed>, next: Text? }

fn list(caller: SignedIn<Text>, request: Request, paging: Paging) -> Listing {
  database.read(request, state => {
    access.permit(state, caller.id, :look)
    page = state.recipes.all()
      .page(paging.from, paging.limit, (id, recipe) => Listed { id, name: recipe.name })
    Listing { recipes: page.items, next: page.next }
  })
}

fn show(caller: SignedIn<Text>, request: Request, recipe: Id) -> Recipe {
  database.read(request, state => {
    access.permit(state, caller.id, :look)
    error.found(state.recipes.get(recipe))
  })
}

// `State.rules` refuses a recipe that would contain itself.
fn save(caller: SignedIn<Text>, request: Request, recipe: Id, body: Later<Recipe>) -> Response {
  current.write_in_turn(request, caller, (state, tx) => {
    access.permit(state, tx.user_id, :cook)

    // allow(mass-assignment): a chef writes the whole of a recipe.
    written = body.read()
    for id, swap in written.swaps {
      if written.fault_in(swap) is some(fault) { fail bad_field("swaps.{id}", "{fault}") }
    }

    state.recipes.put(recipe, written)
    for inner in written.inner_recipes() {
      _ = error.check_field(inner, state.recipes.get(inner), "isn't a recipe")
    }

    http.empty(204)
  })
}

// `State.rules` refuses this while the recipe is in use.
fn delete(caller: SignedIn<Text>, request: Request, recipe: Id) -> Response {
  current.write_in_turn(request, caller, (state, tx) => {
    access.permit(state, tx.user_id, :cook)
    _ = error.found(state.recipes.get(recipe))
    state.recipes.remove(recipe)
    http.empty(204)
  })
}
