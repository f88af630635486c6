// Anyone can read a branch's live menu.
import error
import server/http { Anyone, Request, Response }
import server/verbs { Verbs }
import /src/diners
import /src/labels { Allergen }
import /src/names { Id }
import /src/state { database }

pub fn add_routes(edit router: http.Router<Text>) {
  router.read("GET /branches/:branch/menu", show)
}

data Filter is http.Query { free_of: List<Allergen> = [] }

fn show(_: Anyone, request: Request, branch: Id, filter: Filter) -> Response {
  error.check(has_only_filter(request.target()), "The only parameter is free_of.")
  avoided = Allergen.all.filter(allergen => filter.free_of.has(allergen))
  shown = database.read(request, state => {
    error.found(state.menus.read(branch, menu => diners.show_menu(menu, avoided)))
  })

  // A cached copy would go on showing a dish after it was pulled.
  http.json_of(200, shown).header("cache-control", "no-store")
}

// The library ignores a parameter that it doesn't know, so a misspelled filter would let every dish
// through.
fn has_only_filter(target: Str) -> Bool {
  query = target.cut('?').1 else return true
  query.split('&').all(pair => pair.is_empty() or pair.starts_with("free_of="))
}
