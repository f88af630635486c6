// Managers say what goes in each of their branch's fryers.
import error
import json { Json }
import server/http { Later, Request, Response, SignedIn }
import server/verbs { Verbs }
import /src/access
import /src/branches { FriedRecipes, Fryer }
import /src/names { Id }
import /src/state { database }
import ./current

pub fn add_routes(edit router: http.Router<Text>) {
  router.read("GET /branches/:branch/fryers", list)
  router.write("PUT /branches/:branch/fryers/:fryer", save)
  router.write("DELETE /branches/:branch/fryers/:fryer", delete)
}

data Listed is Json { id: Text, oil: Text, recipes: FriedRecipes }
data Fryers is Json { fryers: List<Listed> }

fn list(caller: SignedIn<Text>, request: Request, branch: Id) -> Fryers {
  database.read(request, state => {
    access.permit_at(state, caller.id, :look, branch)
    rows = state.fryers.all().under(branch).to_list()
    Fryers {
      fryers: rows.map((((_, id), fryer)) => Listed { id, oil: fryer.oil, recipes: fryer.recipes }),
    }
  })
}

data NewFryer is Json { oil: Id, recipes: FriedRecipes }

fn save(
  caller: SignedIn<Text>,
  request: Request,
  branch: Id,
  fryer: Id,
  body: Later<NewFryer>,
) -> Response {
  current.write_in_turn(request, caller, (state, tx) => {
    access.permit_at(state, tx.user_id, :manage(branch), branch)
    NewFryer { oil, recipes } = body.read()
    for id in recipes {
      _ = error.check_field(id, state.recipes.get(id), "isn't a recipe")
    }

    state.fryers.put((branch, fryer), Fryer { oil, recipes })
    http.empty(204)
  })
}

fn delete(caller: SignedIn<Text>, request: Request, branch: Id, fryer: Id) -> Response {
  current.write_in_turn(request, caller, (state, tx) => {
    access.permit_at(state, tx.user_id, :manage(branch), branch)
    _ = error.found(state.fryers.get((branch, fryer)))
    state.fryers.remove((branch, fryer))
    http.empty(204)
  })
}
