// Staff see the label that any recipe has at a branch now, whether or not it's on the menu.
import error
import server/http { Request, SignedIn }
import server/verbs { Verbs }
import /src/access
import /src/kitchens { Cookbook, Kitchen }
import /src/labels { LabelView }
import /src/names { Id }
import /src/state { database }

pub fn add_routes(edit router: http.Router<Text>) {
  router.read("GET /branches/:branch/recipes/:recipe/label", show_label)
}

data Served is http.Query { swap: Id? }

fn show_label(
  caller: SignedIn<Text>,
  request: Request,
  branch: Id,
  recipe: Id,
  served: Served,
) -> LabelView {
  database.read(request, state => {
    access.permit_at(state, caller.id, :look, branch)
    book = Cookbook(state)
    error.found(Kitchen(book, state, branch).label_of(recipe, served.swap)).view()
  })
}
