// What a cookbook's numbers stand for, and why that stays true as more nodes are added.
part of cookbooks

// The node has a number, which is one of these.
pub spec fn names(numbers: [Size], nodes: Set<Node>, node: Node) -> Bool {
  nodes.position(node) is some(number) and numbers.has(number)
}

pub spec fn all_exist(numbers: [Size], nodes: Set<Node>) -> Bool {
  every number in numbers { number < nodes.size }
}

pub spec fn are_parts(numbers: [Size], nodes: Set<Node>, parts: [Part]) -> Bool {
  all_exist(numbers, nodes)
    and every node: Node { names(numbers, nodes, node) == is_among(node, parts) }
}

pub spec fn are_usual_inputs(numbers: [Size], nodes: Set<Node>, id: Str, recipe: Recipe) -> Bool {
  all_exist(numbers, nodes)
    and every node: Node { names(numbers, nodes, node) == is_in_usual(node, id, recipe) }
}

pub spec fn SwapNodes.is_of(self, nodes: Set<Node>, id: Str, recipe: Recipe, swap_id: Str) -> Bool {
  swap = swap_of(recipe, swap_id) else return false
  @node < nodes.size
    and nodes.key_at(@node) is :swap(of, named)
    and of == id
    and named == swap_id
    and are_parts(@added, nodes, swap.add)
    and all_exist(@inputs, nodes)
    and every node: Node {
      names(@inputs, nodes, node) == is_in_swapped(node, id, recipe, swap)
    }
}

pub spec fn swap_of(recipe: Recipe, id: Str) -> Swap? { recipe.swaps.get(id) }

pub spec fn are_swaps_of(
  swaps: Map<Text, SwapNodes>,
  nodes: Set<Node>,
  id: Str,
  recipe: Recipe,
) -> Bool {
  (every swap_id, swap in swaps { swap.is_of(nodes, id, recipe, swap_id) })
    and every swap_id, _ in recipe.swaps { swaps.has(swap_id) }
}

pub spec fn RecipeNodes.is_of(self, nodes: Set<Node>, id: Str, recipe: Recipe) -> Bool {
  @node < nodes.size
    and nodes.key_at(@node) is :recipe(named)
    and named == id
    and @frying < nodes.size
    and nodes.key_at(@frying) is :frying(fried)
    and fried == id
    and are_usual_inputs(@inputs, nodes, id, recipe)
    and are_swaps_of(@swaps, nodes, id, recipe)
}

// Each entry is its stored recipe, in numbers. Fryers are left to a branch.
pub spec fn are_stored(recipes: Map<Text, RecipeNodes>, nodes: Set<Node>, state: State) -> Bool {
  (every id, numbered in recipes {
    state.recipes.row(id) is some(recipe) and numbered.is_of(nodes, id, recipe)
  }) and every node in nodes { node is not :fryer(_) }
}

spec fn grows(before: Set<Node>, after: Set<Node>) -> Bool {
  before.size <= after.size
    and every number in 0..before.size { after.key_at(number) == before.key_at(number) }
}

spec fn Numbering.is_unfinished(self, state: State, id: Text) -> Bool {
  @nodes.has(:recipe(id)) and state.recipes.row(id) is not none and not @recipes.has(id)
}

// No number or recipe has been lost since `earlier`, and each recipe that was begun is finished.
spec fn Numbering.continues(self, earlier: Numbering, state: State) -> Bool {
  are_stored(@recipes, @nodes, state)
    and grows(earlier.nodes, @nodes)
    and (every id: Text {
      if earlier.recipes.has(id) { @recipes.has(id) }
    })
    and every id: Text {
      if @is_unfinished(state, id) { earlier.is_unfinished(state, id) }
    }
}

proof fn names_outlast_growth(numbers: [Size], before: Set<Node>, after: Set<Node>) {
  require grows(before, after), all_exist(numbers, before)
  claim all_exist(numbers, after)
  claim every node: Node { names(numbers, after, node) == names(numbers, before, node) }
}

proof fn swaps_outlast_growth(
  swaps: Map<Text, SwapNodes>,
  before: Set<Node>,
  after: Set<Node>,
  id: Str,
  recipe: Recipe,
) {
  require grows(before, after)
  require every swap_id, swap in swaps { swap.is_of(before, id, recipe, swap_id) }
  claim every swap_id, swap in swaps { swap.is_of(after, id, recipe, swap_id) }
}

proof fn recipes_outlast_growth(
  recipes: Map<Text, RecipeNodes>,
  before: Set<Node>,
  after: Set<Node>,
  state: State,
) {
  require grows(before, after), are_stored(recipes, before, state)
  claim every id, numbered in recipes {
    state.recipes.row(id) is some(recipe) and numbered.is_of(after, id, recipe)
  } by {
    if state.recipes.row(id) is some(stored) {
      swaps_outlast_growth(numbered.swaps, before, after, id, stored)
    }
  }
}
