// Anyone can read a branch's live menu.
import error
import server/http { Anyone, Request, Response }
import server/verbs { Verbs }
import /src/diners
import /src/labels { Allergen }
import /src/names { Id }
import /src/saved_menus { read_menu }
import ./current
import ./refusals { refuse_other_parameters }

pub fn add_routes(edit router: http.Router<Text>) {
  // This has room to recheck the menu, in its turn, while an ending can't be saved.
  router.with(http.Options { cpu: 20s }, group => group.read("GET /branches/:branch/menu", show))
}

data Filter is http.Query { free_of: List<Allergen> = [] }

fn show(_: Anyone, request: Request, branch: Id, filter: Filter) -> Response {
  refuse_other_parameters(request, ["free_of"])
  avoided = Allergen.all.filter(allergen => filter.free_of.has(allergen))
  shown = current.read(request, branch, state => {
    error.found(read_menu(state, branch, menu => diners.show_menu(menu, avoided)))
  })

  // A cached copy would go on showing a dish after it was pulled.
  http.json_of(200, shown).header("cache-control", "no-store")
}
