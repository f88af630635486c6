// Turns the stored recipes and the group's usual products into numbered nodes and links.
//
// This also runs on a change that `State.rules` is about to refuse. So it has to cope with a recipe
// that contains itself, and it takes anything that's missing as unknown.
part proofs/cookbooks

import ./flow { Link }
import ./labels { Allergen, Label, Risk }
import ./recipes { Part, Recipe, Swap }
import ./state { State }
import ./truth { is_among, is_in_swapped, is_in_usual, is_part, product_risk, unknown_if }

// Every recipe has a `frying` node, which holds what it picks up from a branch's fryers.
pub type Node = ingredient(Text) | recipe(Text) | frying(Text) | swap(Text, Text) | fryer(Text)

// A recipe's nodes. `inputs` is all that goes straight into it.
pub data RecipeNodes { node: Size, frying: Size, inputs: List<Size>, swaps: Map<Text, SwapNodes> }

// `node` stands for what a swap adds, and `inputs` is all that's on the plate once it's made.
pub data SwapNodes { node: Size, added: List<Size>, inputs: List<Size> }

// What all branches share, so that it's worked out once for a change that affects them all.
pub type Cookbook {
  pub readonly state: read State,
  pub readonly nodes: Set<Node>,   // A node's number is its position.
  pub readonly own: List<Label>,   // with the usual products, and no fryers
  pub readonly links: List<Link>,  // Inner recipes come first.
  pub readonly recipes: Map<Text, RecipeNodes>,
}
  claim are_stored(@recipes, @nodes, @state)
  claim every id: Text {
    if @state.recipes.row(id) is not none { @recipes.has(id) }
  }
  claim @own.size == @nodes.size
  claim every number in 0..@nodes.size {
    every allergen: Allergen {
      @own[number].risk(allergen) == usual_risk(@state, @nodes.key_at(number), allergen)
    }
  }
  claim every link: Link { @links.has(link) == is_input_link(link, @recipes) }

pub fn Cookbook.new(state: State) -> Cookbook {
  claim identical(result.state, state)

  var numbering = Numbering {}
  ids = state.recipes.all().keys()
  for done, id in ids {
    invariant are_stored(numbering.recipes, numbering.nodes, state)
    invariant every other: Text { not numbering.is_unfinished(state, other) }
    invariant every other in ids[..done] { numbering.recipes.has(other) }

    _ = numbering.add_recipe(state, id)
  }

  for row in state.fryers.all() {
    invariant are_stored(numbering.recipes, numbering.nodes, state)
    invariant every other in ids { numbering.recipes.has(other) }

    _ = numbering.add_node(state, :ingredient(row.value().oil))
  }

  Numbering { nodes, recipes } = take numbering
  own = List.filled_by(nodes.size, number => usual_label(state, nodes.key_at(number)))
  links = input_links(recipes)
  Cookbook { state, nodes, own, links, recipes }
}

pub fn Cookbook.find(self, node: Node) -> Size? { Size(try @nodes.position(node)) }

// What a node has of its own, before a branch's substitutions and fryers.
pub spec fn usual_risk(state: State, node: Node, allergen: Allergen) -> Risk {
  match node {
    :ingredient(id) => product_risk(state, state.usual_products.row(id), allergen)
    :recipe(id) => unknown_if(state.recipes.row(id) is none)
    :frying(id) => unknown_if(state.recipes.row(id) is some(recipe) and recipe.is_fried)
    :swap(_, _) | :fryer(_) => :free
  }
}

fn usual_label(state: State, node: Node) -> Label {
  claim every allergen: Allergen { result.risk(allergen) == usual_risk(state, node, allergen) }

  is_unknown = match node {
    :ingredient(id) => return product_label(state, state.usual_products.get(id))
    :recipe(id) => not state.recipes.has(id)
    :frying(id) => state.recipes.read(id, recipe => recipe.is_fried) == true
    :swap(_, _) | :fryer(_) => false
  }

  if is_unknown { Label.unknown() } else { Label.empty() }
}

pub fn product_label(state: State, product: Text?) -> Label {
  claim every allergen: Allergen {
    result.risk(allergen) == product_risk(state, product, allergen)
  }

  id = product else return Label.unknown()
  state.products.read(id, found => found.label) else Label.unknown()
}

pub spec fn is_input_link(link: Link, recipes: Map<Text, RecipeNodes>) -> Bool {
  not link.is_by_oil and any _, numbered in recipes {
    link.into == numbered.node and numbered.inputs.has(link.from)
  }
}

fn input_links(recipes: Map<Text, RecipeNodes>) -> List<Link> {
  claim every link: Link { result.has(link) == is_input_link(link, recipes) }

  var links = List<Link>()
  for _, numbered in recipes {
    invariant every link in links { is_input_link(link, recipes) }

    add_links(edit links, numbered.inputs, numbered.node)
  }

  links
}

pub fn add_links(edit links: List<Link>, inputs: [Size], into: Size) {
  claim every link: Link {
    links.has(link)
      == ((old links).has(link)
        or (not link.is_by_oil and link.into == into and inputs.has(link.from)))
  }

  for from in inputs { links.push(Link { from, into }) }
}

// A recipe is given its node before its parts are, and its entry in `recipes` after them.
type Numbering { nodes: Set<Node> = Set(), recipes: Map<Text, RecipeNodes> = Map() }

fn Numbering.add_node(edit self, state: State, take node: Node) -> Size {
  proved require are_stored(@recipes, @nodes, state), node is not :fryer(_)
  claim are_stored(@recipes, @nodes, state) and grows(old @nodes, @nodes)
  claim identical(@recipes, old @recipes)
  claim result < @nodes.size and @nodes.key_at(result) == old node
  claim every other: Node {
    @nodes.has(other) == ((old @nodes).has(other) or other == old node)
  }

  if @nodes.position(node) is some(known) { return Size(known) }
  spec before = @nodes
  @nodes.put(node)
  proof recipes_outlast_growth(@recipes, before, @nodes, state)
  @nodes.size - 1
}

// allow(may-not-terminate): a recipe is numbered before its parts are, so it's only entered once.
fn Numbering.add_recipe(edit self, state: State, id: Str) -> Size {
  proved require are_stored(@recipes, @nodes, state)
  claim @continues(old self, state)
  claim result < @nodes.size and @nodes.key_at(result) is :recipe(named) and named == id

  if @nodes.position(:recipe(id)) is some(known) { return Size(known) }
  node = @add_node(state, :recipe(id))

  // `get` would hold a copy of every recipe on the way down, which can be all of them.
  _ = state.recipes.read(id, recipe => {
    frying = @add_node(state, :frying(id))
    var inputs = @add_parts(state, recipe.parts)
    spec with_parts = @nodes
    inputs.push(frying)

    swaps = @add_swaps(state, id, recipe, inputs)
    proof names_outlast_growth(inputs, with_parts, @nodes)
    numbered = RecipeNodes { node, frying, inputs, swaps }
    prove numbered.is_of(@nodes, id, recipe)
    @recipes[id] = numbered
  })

  node
}

fn Numbering.add_swaps(
  edit self,
  state: State,
  id: Str,
  recipe: Recipe,
  usual: [Size],
) -> Map<Text, SwapNodes> {
  proved require are_stored(@recipes, @nodes, state), are_usual_inputs(usual, @nodes, id, recipe)
  claim @continues(old self, state)
  claim are_swaps_of(result, @nodes, id, recipe)

  var swaps = Map<Text, SwapNodes>()
  for swap_id, swap in recipe.swaps {
    invariant every done, nodes in swaps { nodes.is_of(@nodes, id, recipe, done) }
    invariant every done, _ in recipe.swaps { _rest.has(done) or swaps.has(done) }

    spec before = @nodes
    nodes = @add_swap(state, id, recipe, usual, swap_id, swap)
    proof names_outlast_growth(usual, before, @nodes)
    proof swaps_outlast_growth(swaps, before, @nodes, id, recipe)
    swaps[swap_id] = nodes
  }

  swaps
}

fn Numbering.add_swap(
  edit self,
  state: State,
  id: Str,
  recipe: Recipe,
  usual: [Size],
  swap_id: Str,
  swap: Swap,
) -> SwapNodes {
  proved require are_stored(@recipes, @nodes, state), are_usual_inputs(usual, @nodes, id, recipe)
  proved require swap_of(recipe, swap_id) == swap
  claim @continues(old self, state)
  claim result.is_of(@nodes, id, recipe, swap_id)

  spec at_start = @nodes
  removed = @add_parts(state, recipe.taken_out_by(swap))
  spec with_removed = @nodes
  added = @add_parts(state, swap.add)
  spec with_added = @nodes
  node = @add_node(state, :swap(id, swap_id))
  proof names_outlast_growth(usual, at_start, @nodes)
  proof names_outlast_growth(removed, with_removed, @nodes)
  proof names_outlast_growth(added, with_added, @nodes)
  SwapNodes { node, added, inputs: swapped(usual, removed, added) }
}

fn swapped(usual: [Size], removed: [Size], added: [Size]) -> List<Size> {
  claim every number: Size {
    result.has(number) == ((usual.has(number) and not removed.has(number)) or added.has(number))
  }

  usual.filter(part => not removed.has(part)) + added
}

fn Numbering.add_parts(edit self, state: State, parts: [Part]) -> List<Size> {
  proved require are_stored(@recipes, @nodes, state)
  claim @continues(old self, state)
  claim are_parts(result, @nodes, parts)

  var numbers = List<Size>()
  for done, part in parts {
    invariant numbers.size == done and every i in 0..done {
      numbers[i] < @nodes.size and is_part(@nodes.key_at(numbers[i]), parts[i])
    }

    numbers.push(match part {
      :ingredient(id) => @add_node(state, :ingredient(id))
      :recipe(id) => @add_recipe(state, id)
    })
  }

  numbers
}
