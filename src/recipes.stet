// Recipes, which are made of ingredients and other recipes. Any of them can be served as a dish.
part proofs/recipes

import json { Json }
import server/store
import ./changes { changed_keys }
import ./names { Id, Name }

// An ingredient needs no row of its own. Until a product is bought for it, it's unknown.
pub type Part = ingredient(Id) | recipe(Id)
pub Part is Json

// A change that a diner may ask for, when the recipe is served as a dish. Here and in a recipe,
// each mention of a part is one helping of it.
pub data Swap is Json { name: Name, remove: List<Part> = [], add: List<Part> = [] }
  where remove.size <= 10 and add.size <= 10, "can remove 10 parts and add 10"

// `is_fried` has no default, since forgetting it would hide what's in the fryer.
pub data Recipe is Json {
  name: Name,
  parts: List<Part> where 1 <= it.size <= 50,
  is_fried: Bool,
  swaps: Map<Id, Swap> where it.size <= 10 = Map(),
}

pub type Recipes = store.Table<Text, Recipe>

pub fn helpings(parts: [Part], part: Part) -> Int { parts.count(listed => listed == part) }

// The parts that a swap removes every helping of.
pub fn Recipe.taken_out_by(self, swap: Swap) -> List<Part> {
  swap.remove.filter(part => helpings(swap.remove, part) >= helpings(@parts, part))
}

// How many helpings of a part are on the plate once a swap is made.
spec fn Recipe.serves(self, swap: Swap, part: Part) -> Int {
  left = @parts.count(listed => listed == part) - swap.remove.count(listed => listed == part)
  max(left, 0) + swap.add.count(listed => listed == part)
}

// What's wrong with one of this recipe's swaps, if anything.
pub fn Recipe.fault_in(self, swap: Swap) -> Literal? {
  claim (result is none)
    == ((any part: Part {
      @serves(swap, part) != @parts.count(listed => listed == part)
    })
      and (every part in swap.remove { @parts.has(part) })
      and any part: Part { @serves(swap, part) > 0 })

  Swap { remove, add, .. } = swap
  if not remove.all(part => @parts.has(part)) { return "removes something that isn't a part" }

  is_idle = (remove + add).all(
    part => helpings(add, part) == min(helpings(remove, part), helpings(@parts, part))
  )
  if is_idle { return "has to change something" }

  if add.is_empty() and @parts.all(part => helpings(remove, part) >= helpings(@parts, part)) {
    return "leaves nothing to serve"
  }

  none
}

spec fn lists_recipe(parts: [Part], id: Str) -> Bool {
  any part in parts { part is :recipe(listed) and listed == id }
}

// That recipe goes directly into this one, as it's written or with any swap.
pub spec fn Recipe.calls_for(self, id: Str) -> Bool {
  lists_recipe(@parts, id) or any _, swap in @swaps { lists_recipe(swap.add, id) }
}

pub fn Recipe.inner_recipes(self) -> List<Text> {
  claim every id: Text { result.has(id) == @calls_for(id) }

  var found = recipes_in(@parts)
  for _, swap in @swaps { found.append(recipes_in(swap.add)) }
  found
}

fn recipes_in(parts: [Part]) -> List<Text> {
  claim every id: Text { result.has(id) == lists_recipe(parts, id) }

  parts.filter_map(part => if part is :recipe(id) { some(Text(id)) } else { none })
}

spec fn lists_ingredient(parts: [Part], id: Str) -> Bool {
  any part in parts { part is :ingredient(listed) and listed == id }
}

// That ingredient goes directly into this recipe, as it's written or with any swap.
pub spec fn Recipe.has_ingredient(self, id: Str) -> Bool {
  lists_ingredient(@parts, id) or any _, swap in @swaps { lists_ingredient(swap.add, id) }
}

pub fn Recipe.has_any(self, ingredients: Set<Text>) -> Bool {
  claim result == any id in ingredients { @has_ingredient(id) }

  lists_any(@parts, ingredients) or @swaps.any((_, swap) => lists_any(swap.add, ingredients))
}

fn lists_any(parts: [Part], ingredients: Set<Text>) -> Bool {
  claim result == any id in ingredients { lists_ingredient(parts, id) }

  parts.any(part => part is :ingredient(id) and ingredients.has(id))
}

spec fn goes_into(recipes: Recipes, inner: Str, outer: Str) -> Bool {
  recipes.row(outer) is some(recipe) and recipe.calls_for(inner)
}

// `inner` is in `outer`, with at most this many recipes between them.
spec fn is_within(recipes: Recipes, inner: Str, outer: Str, between: Int) -> Bool {
  decreases between

  goes_into(recipes, inner, outer)
    or (between > 0 and any middle: Text {
      goes_into(recipes, inner, middle) and is_within(recipes, middle, outer, between - 1)
    })
}

// A spec's Int has no upper limit.
spec data Depth { between: Int }

spec fn is_inside(recipes: Recipes, inner: Str, outer: Str) -> Bool {
  any depth: Depth { is_within(recipes, inner, outer, depth.between) }
}

pub spec fn has_no_loops(recipes: Recipes) -> Bool {
  every id: Text { not is_inside(recipes, id, id) }
}

// Any new loop passes through a recipe that has changed, so only those are searched.
pub fn adds_no_loop(before: Recipes, after: Recipes) -> Bool {
  claim if after.has_same_origin(before) and has_no_loops(before) { result == has_no_loops(after) }

  proof loops_are_old_or_changed(before, after)
  for id in changed_keys(before, after) {
    if contains_itself(after, id) { return false }
  }

  true
}

fn contains_itself(recipes: Recipes, id: Str) -> Bool {
  claim result == is_inside(recipes, id, id)

  var found = Set.of(inside(recipes, id)), opened: Size = 0
  proof parts_are_inside(recipes, id, id)
  while opened < found.size {
    invariant every inner in found { is_inside(recipes, inner, id) }
    invariant has_parts_of(found, recipes, id)
    invariant opened <= found.size
    invariant every at in 0..opened { has_parts_of(found, recipes, found.key_at(at)) }

    proof parts_are_inside(recipes, found.key_at(opened), id)
    found.extend(inside(recipes, found.key_at(opened)))
    opened += 1
  }

  proof search_is_complete(found, recipes, id)
  found.has(id)
}

// A recipe that's missing leads nowhere. It's another rule that refuses one.
fn inside(recipes: Recipes, id: Str) -> List<Text> {
  claim every inner: Text { result.has(inner) == goes_into(recipes, inner, id) }

  recipes.read(id, recipe => recipe.inner_recipes()) else []
}
