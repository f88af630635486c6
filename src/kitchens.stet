// Adds a branch's substitutions and fryers to the cookbook, and derives its labels.
import ./branches { Fryer }
import ./cookbooks { Cookbook, Node, product_label }
import ./flow { Link }
import ./labels { Label }

// One branch, as it buys and cooks now.
pub type Kitchen {
  book: read Cookbook,
  fryers: List<Text>,  // Their nodes come after the cookbook's.
  pub readonly own: List<Label>,
  pub readonly links: List<Link>,
  labels: List<Label>,
  lacks_fryer: List<Bool>,  // by the cookbook's nodes
}

pub fn Kitchen.new(book: Cookbook, branch: Str) -> Kitchen {
  state = book.state
  var own = copy book.own
  for row in state.substitutions.all().under(branch) {
    if book.find(:ingredient(row.key().1)) is some(node) {
      own[node] = product_label(state, row.value())
    }
  }

  var links = copy book.links, fryers = List<Text>()
  for row in state.fryers.all().under(branch) {
    fryers.push(row.key().1)
    add_fryer(book, row.value(), edit own, edit links)
  }

  labels = flow.spread(own, links)
  lacks_fryer = lacking_fryers(book, own)
  Kitchen { book, fryers, own, links, labels, lacks_fryer }
}

// Marks each recipe that has something in it to fry, which none of the branch's fryers lists.
fn lacking_fryers(book: Cookbook, own: [Label]) -> List<Bool> {
  var lacks = List.filled(book.nodes.size, false)
  for _, dish in book.dishes { lacks[dish.frying] = own[dish.frying] != Label.empty() }
  for link in book.links {
    if lacks[link.from] { lacks[link.into] = true }
  }

  lacks
}

// Whatever a fryer is used for leaves traces in it, whether or not that's on the menu, and with any
// of its swaps. Each food takes up those traces, and the oil itself.
fn add_fryer(book: Cookbook, fryer: Fryer, edit own: List<Label>, edit links: List<Link>) {
  oil = book.find(:ingredient(fryer.oil)) else panic("every fryer's oil is in the cookbook")
  node = own.size
  own.push(Label.empty())

  for id in fryer.recipes {
    dish = book.dishes.get(id) else {
      own[node] = Label.unknown()
      continue
    }

    own[dish.frying] = Label.empty()
    links.push(Link { from: oil, into: dish.frying })
    links.push(Link { from: node, into: dish.frying, is_by_oil: true })
    links.push(Link { from: dish.node, into: node })
    for _, swap in dish.swaps {
      for part in swap.added { links.push(Link { from: part, into: swap.node }) }
      links.push(Link { from: swap.node, into: node })
    }
  }
}

pub fn Kitchen.node_at(self, number: Size) -> Node {
  shared = @book.nodes
  if number < shared.size { shared.key_at(number) } else { :fryer(@fryers[number - shared.size]) }
}

// Returns what goes straight into a recipe that's served as it's written, or with one swap. It's
// none if there's no such recipe or swap.
pub fn Kitchen.inputs_of(self, recipe: Str, swap: Str?) -> [Size]? {
  dish = try @book.dishes.get(recipe)
  swap_id = swap else return dish.inputs
  (try dish.swaps.get(swap_id)).inputs
}

pub fn Kitchen.label_of(self, recipe: Str, swap: Str? = none) -> Label? {
  var label = Label.empty()
  for input in try @inputs_of(recipe, swap) { label = label.mixed_with(@labels[input]) }
  label
}

// The same, but also none if the branch has no fryer for it. It would be fried in one of them all
// the same, so calling it unknown isn't enough: the other foods in that oil would be mislabelled.
pub fn Kitchen.label_to_serve(self, recipe: Str, swap: Str? = none) -> Label? {
  if (try @inputs_of(recipe, swap)).any(input => @lacks_fryer[input]) { return none }
  @label_of(recipe, swap)
}
