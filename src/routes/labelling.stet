// Staff see the label that any recipe has at a branch now, whether or not it's on the menu, and
// trace it to its sources.
import error
import json { Json }
import server/http { Request, SignedIn }
import server/verbs { Verbs }
import /src/access
import /src/cookbooks { Cookbook, Node }
import /src/kitchens { Kitchen }
import /src/labels { Allergen, LabelView }
import /src/names { Id }
import /src/state { State }
import /src/tracing { Source, Trace }
import /src/usage
import ./current
import ./refusals { refuse_other_parameters }
import ./turns { room_to_label }

pub fn add_routes(edit router: http.Router<Text>) {
  router.with(room_to_label, group => {
    group.read("GET /branches/:branch/recipes/:recipe/label", show_label)
    group.read("GET /branches/:branch/recipes/:recipe/trace", show_trace)
  })
}

data Served is http.Query { swap: Id? }

fn show_label(
  caller: SignedIn<Text>,
  request: Request,
  branch: Id,
  recipe: Id,
  served: Served,
) -> LabelView {
  refuse_other_parameters(request, ["swap"])
  current.read_in_turn(request, branch, state => {
    access.permit_at(state, caller.id, :look, branch)
    book = Cookbook(state)
    error.found(Kitchen(book, branch).label_of(recipe, served.swap)).view()
  })
}

const sources_per_page = 50

// `from` is the `next` of the page before.
data Question is http.Query { swap: Id?, allergen: Allergen?, from: Size = 0 }

// Why a source warns. Each but the first leaves its allergens unknown.
type SourceKind = supplier_list | no_supplier_list | no_product | no_fryer

data Bought is Json { id: Text, name: Text, supplier: Text, is_substitute: Bool }
data SourceView is Json { path: List<Text>, cause: SourceKind, product: Bought?, label: LabelView }
data TraceView is Json { sources: List<SourceView>, next: Int? }

fn show_trace(
  caller: SignedIn<Text>,
  request: Request,
  branch: Id,
  recipe: Id,
  question: Question,
) -> TraceView {
  refuse_other_parameters(request, ["swap", "allergen", "from"])
  current.read_in_turn(request, branch, state => {
    access.permit_at(state, caller.id, :look, branch)
    book = Cookbook(state)
    kitchen = Kitchen(book, branch)
    found = Trace(kitchen, error.found(kitchen.inputs_of(recipe, question.swap)))

    var sources = found.sources()
    if question.allergen is some(allergen) {
      sources.retain(source => source.label.risk(allergen) is not :free)
    }

    rest = sources[min(question.from, sources.size)..]
    TraceView {
      sources: rest.first_items(sources_per_page)
        .map(source => describe(source, found, state, branch)),
      next: if rest.size > sources_per_page { question.from + sources_per_page } else { none },
    }
  })
}

fn describe(source: Source, found: Trace, state: State, branch: Str) -> SourceView {
  nodes = found.path_to(source)
  (path, label) = (nodes.map(step_name), source.label.view())
  ingredient = match nodes[nodes.size - 1] {
    :ingredient(id) => id
    :frying(_) => return SourceView { path, cause: :no_fryer, product: none, label }
    :recipe(_) | :swap(_, _) | :fryer(_) => panic("these have no allergens of their own")
  }

  id = usage.product_for(state, branch, ingredient)
    else return SourceView { path, cause: :no_product, product: none, label }

  product = state.products.get(id) else panic("only a recorded product is bought")
  SourceView {
    path,
    cause: if label.unknown.is_empty() { :supplier_list } else { :no_supplier_list },
    product: Bought {
      id,
      name: product.name,
      supplier: product.supplier,
      is_substitute: state.substitutions.has((branch, ingredient)),
    },
    label,
  }
}

fn step_name(node: Node) -> Text {
  match node {
    :ingredient(id) => "ingredient:{id}"
    :recipe(id) => "recipe:{id}"
    :frying(id) => "frying:{id}"
    :swap(recipe, id) => "swap:{recipe}/{id}"
    :fryer(id) => "fryer:{id}"
  }
}
