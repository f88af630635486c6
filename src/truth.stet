// What a dish's label should be, said in terms of the stored rows. None of this runs, and it calls
// none of the code that derives labels. The claims in kitchens.stet and pulls.stet are about it.
import ./cookbooks { Node }
import ./labels { Allergen, Risk }
import ./recipes { Part, Recipe, Swap }
import ./state { State }

// An ingredient that nothing is bought for is unknown.
pub spec fn product_risk(state: State, product: Text?, allergen: Allergen) -> Risk {
  id = product else return :unknown
  found = state.products.row(id) else return :unknown
  found.label.risk(allergen)
}

pub spec fn is_part(node: Node, part: Part) -> Bool {
  match part {
    :ingredient(id) => node is :ingredient(named) and named == id
    :recipe(id) => node is :recipe(named) and named == id
  }
}

pub spec fn is_among(node: Node, parts: [Part]) -> Bool {
  any part in parts { is_part(node, part) }
}

// The node goes straight into the recipe with this id, as it's written.
pub spec fn is_in_usual(node: Node, id: Str, recipe: Recipe) -> Bool {
  is_among(node, recipe.parts) or (node is :frying(fried) and fried == id)
}

// The same, once a swap is made.
pub spec fn is_in_swapped(node: Node, id: Str, recipe: Recipe, swap: Swap) -> Bool {
  (is_in_usual(node, id, recipe) and not is_among(node, swap.remove)) or is_among(node, swap.add)
}
