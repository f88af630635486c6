// Turns the stored recipes and purchases into nodes and links, and derives a branch's labels.
//
// This also runs on a change that `State.rules` is about to refuse. So it has to cope with a recipe
// that contains itself, and it takes anything that's missing as unknown.
import ./branches { Fryer }
import ./flow { Link }
import ./labels { Label }
import ./recipes { Part }
import ./state { State }

// Every recipe has a `frying` node, which holds what it picks up from a branch's fryers.
pub type Node = ingredient(Text) | recipe(Text) | frying(Text) | swap(Text, Text) | fryer(Text)

// A recipe's nodes. `inputs` is all that goes straight into it.
type Dish { node: Size, frying: Size, inputs: List<Size>, swaps: Map<Text, SwapNodes> }

// `node` stands for what a swap adds, and `inputs` is all that's in the dish once it's made.
type SwapNodes { node: Size, added: List<Size>, inputs: List<Size> }

// What all branches share, so that it's worked out once for a change that affects them all.
pub type Cookbook {
  nodes: Set<Node> = Set(),  // A node's number is its position.
  own: List<Label> = [],     // with the usual products, and no fryers
  links: List<Link> = [],    // Inner recipes come first.
  dishes: Map<Text, Dish> = Map(),
}

pub fn Cookbook.new(state: State) -> Cookbook {
  var book = Cookbook {}
  for id in state.recipes.all().keys() { _ = book.add_recipe(state, id) }
  for row in state.fryers.all() { _ = book.add_ingredient(state, row.value().oil) }
  book
}

fn Cookbook.find(self, node: Node) -> Size? { Size(try @nodes.position(node)) }

fn Cookbook.add_node(edit self, take node: Node, own: Label) -> Size {
  @nodes.put(node)
  @own.push(own)
  @own.size - 1
}

fn Cookbook.add_ingredient(edit self, state: State, id: Str) -> Size {
  @find(:ingredient(id))
    else @add_node(:ingredient(id), product_label(state, state.usual_products.get(id)))
}

fn Cookbook.add_part(edit self, state: State, part: Part) -> Size {
  match part {
    :ingredient(id) => @add_ingredient(state, id)
    :recipe(id) => @add_recipe(state, id)
  }
}

// allow(may-not-terminate): a recipe is numbered before its parts are, so it's only entered once.
fn Cookbook.add_recipe(edit self, state: State, id: Str) -> Size {
  if @find(:recipe(id)) is some(known) { return known }
  recipe = state.recipes.get(id) else return @add_node(:recipe(id), Label.unknown())

  node = @add_node(:recipe(id), Label.empty())
  frying = @add_node(:frying(id), if recipe.is_fried { Label.unknown() } else { Label.empty() })
  parts = @add_parts(state, recipe.parts)
  usual_inputs = parts + [frying]
  for input in usual_inputs { @links.push(Link { from: input, into: node }) }

  var swaps = Map<Text, SwapNodes>()
  for swap_id, swap in recipe.swaps {
    (removed, added) = (@add_parts(state, swap.remove), @add_parts(state, swap.add))
    inputs = parts.filter(part => not removed.has(part)) + added + [frying]
    swaps[swap_id] = SwapNodes { node: @add_node(:swap(id, swap_id), Label.empty()), added, inputs }
  }

  @dishes[id] = Dish { node, frying, inputs: usual_inputs, swaps }
  node
}

fn Cookbook.add_parts(edit self, state: State, parts: [Part]) -> List<Size> {
  var nodes = List<Size>()
  for part in parts { nodes.push(@add_part(state, part)) }
  nodes
}

fn product_label(state: State, product: Text?) -> Label {
  id = product else return Label.unknown()
  state.products.read(id, found => found.label) else Label.unknown()
}

// One branch, as it buys and cooks now.
pub type Kitchen {
  book: read Cookbook,
  fryers: List<Text>,  // Their nodes come after the cookbook's.
  pub readonly own: List<Label>,
  pub readonly links: List<Link>,
  labels: List<Label>,
  lacks_fryer: List<Bool>,  // by the cookbook's nodes
}

pub fn Kitchen.new(book: Cookbook, state: State, branch: Str) -> Kitchen {
  var own = copy book.own
  for row in state.substitutions.all().under(branch) {
    if book.find(:ingredient(row.key().1)) is some(node) {
      own[node] = product_label(state, row.value())
    }
  }

  var links = copy book.links, fryers = List<Text>()
  for row in state.fryers.all().under(branch) {
    fryers.push(row.key().1)
    book.add_fryer(row.value(), edit own, edit links)
  }

  labels = flow.spread(own, links)
  lacks_fryer = book.lacking_fryers(own)
  Kitchen { book, fryers, own, links, labels, lacks_fryer }
}

// Marks each recipe that has something in it to fry, which none of the branch's fryers lists.
fn Cookbook.lacking_fryers(self, own: [Label]) -> List<Bool> {
  var lacks = List.filled(@nodes.size, false)
  for _, dish in @dishes { lacks[dish.frying] = own[dish.frying] != Label.empty() }
  for link in @links {
    if lacks[link.from] { lacks[link.into] = true }
  }

  lacks
}

// Whatever a fryer is used for leaves traces in it, whether or not that's on the menu, and with any
// of its swaps. Each food takes up those traces, and the oil itself.
fn Cookbook.add_fryer(self, fryer: Fryer, edit own: List<Label>, edit links: List<Link>) {
  oil = @find(:ingredient(fryer.oil)) else panic("every fryer's oil is in the cookbook")
  node = own.size
  own.push(Label.empty())

  for id in fryer.recipes {
    dish = @dishes.get(id) else {
      own[node] = Label.unknown()
      continue
    }

    own[dish.frying] = Label.empty()
    links.push(Link { from: oil, into: dish.frying })
    links.push(Link { from: node, into: dish.frying, is_by_oil: true })
    links.push(Link { from: dish.node, into: node })
    for _, swap in dish.swaps {
      for part in swap.added { links.push(Link { from: part, into: swap.node }) }
      links.push(Link { from: swap.node, into: node })
    }
  }
}

pub fn Kitchen.node_at(self, number: Size) -> Node {
  shared = @book.nodes
  if number < shared.size { shared.key_at(number) } else { :fryer(@fryers[number - shared.size]) }
}

// Returns what goes straight into a recipe that's served as it's written, or with one swap. It's
// none if there's no such recipe or swap.
pub fn Kitchen.inputs_of(self, recipe: Str, swap: Str?) -> [Size]? {
  dish = try @book.dishes.get(recipe)
  swap_id = swap else return dish.inputs
  (try dish.swaps.get(swap_id)).inputs
}

pub fn Kitchen.label_of(self, recipe: Str, swap: Str? = none) -> Label? {
  var label = Label.empty()
  for input in try @inputs_of(recipe, swap) { label = label.mixed_with(@labels[input]) }
  label
}

// The same, but also none if the branch has no fryer for it. It would be fried in one of them all
// the same, so calling it unknown isn't enough: the other foods in that oil would be mislabelled.
pub fn Kitchen.label_to_serve(self, recipe: Str, swap: Str? = none) -> Label? {
  if (try @inputs_of(recipe, swap)).any(input => @lacks_fryer[input]) { return none }
  @label_of(recipe, swap)
}
