// Managers publish their branch's menu, and staff see what has been pulled from it since.
import error
import json { Json }
import server/http { Later, Request, Response, SignedIn }
import server/verbs { Verbs }
import /src/access
import /src/cookbooks { Cookbook }
import /src/kitchens { Kitchen }
import /src/menus { Menu, max_dishes }
import /src/names { Id }
import /src/saved_menus { get_menu, put_edition }
import ./current
import ./new_dishes { Choice, labelled }
import ./staff_views { PublishedDish, published_dish }

pub fn add_routes(edit router: http.Router<Text>) {
  router.read("GET /branches/:branch/publication", show)
  router.with(http.Options { max_body: 512 << 10 }, group => {
    group.write("PUT /branches/:branch/publication", publish)
  })
}

type Choices = List<Choice> where it.size <= max_dishes, "can have 300 dishes"
data NewMenu is Json { dishes: Choices }

fn publish(
  caller: SignedIn<Text>,
  request: Request,
  branch: Id,
  raw: http.Body,
  body: Later<NewMenu>,
) -> Response {
  current.write_in_turn(request, caller, body_size: raw.bytes.size, (state, tx) => {
    access.permit_at(state, tx.user_id, :manage(branch), branch)
    choices = body.read().dishes
    recipes = Set.of(choices.map(choice => choice.recipe))
    error.check(recipes.size == choices.size, "A recipe is listed twice.")

    book = Cookbook(state)
    kitchen = Kitchen(book, branch)
    dishes = choices.map(choice => labelled(choice, kitchen))
    edition = (state.editions.read(branch, menu => menu.edition) else 0) + 1
    put_edition(edit state, branch, Menu { edition, published_at: tx.now, dishes })
    http.empty(204)
  })
}

data Publication is Json { edition: Int, published_at: Moment, dishes: List<PublishedDish> }

fn show(caller: SignedIn<Text>, request: Request, branch: Id) -> Publication {
  current.read(request, branch, state => {
    access.permit_at(state, caller.id, :look, branch)
    menu = error.found(get_menu(state, branch))
    dishes = menu.dishes.map(published_dish)
    Publication { edition: menu.edition, published_at: menu.published_at, dishes }
  })
}
