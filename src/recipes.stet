// Recipes, which are made of ingredients and other recipes. Any of them can be served as a dish.
import graph
import json { Json }
import server/store
import ./names { Id, Name }

// An ingredient needs no row of its own. Until a product is bought for it, it's unknown.
pub type Part = ingredient(Id) | recipe(Id)
pub Part is Json

// A change that a diner may ask for, when the recipe is served as a dish.
pub data Swap is Json { name: Name, remove: List<Part> = [], add: List<Part> = [] }
  where remove.size <= 10 and add.size <= 10, "can remove 10 parts and add 10"

// `is_fried` has no default, since forgetting it would hide what's in the fryer.
pub data Recipe is Json {
  name: Name,
  parts: List<Part> where 1 <= it.size <= 50,
  is_fried: Bool,
  swaps: Map<Id, Swap> where it.size <= 10 = Map(),
}

pub type Recipes = store.Table<Text, Recipe>

// What's wrong with one of this recipe's swaps, if anything.
pub fn Recipe.fault_in(self, swap: Swap) -> Literal? {
  if swap.remove.is_empty() and swap.add.is_empty() { return "has to remove or add something" }
  if not swap.remove.all(part => @parts.has(part)) { return "removes something that isn't a part" }
  if swap.add.is_empty() and @parts.all(part => swap.remove.has(part)) {
    return "leaves nothing to serve"
  }

  none
}

// The recipes that go directly into this one, as it's written or with any swap.
pub fn Recipe.inner_recipes(self) -> List<Text> {
  var found = recipes_in(@parts)
  for _, swap in @swaps { found.append(recipes_in(swap.add)) }
  found
}

fn recipes_in(parts: [Part]) -> List<Text> {
  parts.filter_map(part => if part is :recipe(id) { some(Text(id)) } else { none })
}

pub fn contains_itself(recipes: Recipes, id: Str) -> Bool {
  graph.first_reachable(inside(recipes, id), found => found == id, found => inside(recipes, found))
    is not none
}

// A recipe that's missing leads nowhere. It's another rule that refuses one.
fn inside(recipes: Recipes, id: Str) -> List<Text> {
  recipes.read(id, recipe => recipe.inner_recipes()) else []
}
