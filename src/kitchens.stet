// Adds a branch's substitutions and fryers to the cookbook, and derives its labels.
part proofs/kitchens, proofs/derived_labels, proofs/missing_fryers

import ./branches { Fryer }
import ./cookbooks { Cookbook, Node, RecipeNodes, SwapNodes, add_links, product_label }
import ./flow { Link }
import ./labels { Allergen, Label, Risk }
import ./state { State }
import ./truth

type Fryers = Map<Text, Fryer>

// One branch, as it buys and cooks now.
pub type Kitchen {
  pub readonly book: read Cookbook,
  pub readonly branch: Str,
  fryers: Fryers,  // Their nodes come after the cookbook's.
  pub readonly own: List<Label>,
  pub readonly links: List<Link>,
  labels: List<Label>,
  lacks_fryer: List<Bool>,  // by the cookbook's nodes
}
  claim are_own_labels(@own, @book, @branch, @fryers)
  claim are_all_links(@links, @book, @branch, @fryers)
  claim are_exact(@labels, @book, @branch, @fryers)
  claim marks_missing_fryers(@lacks_fryer, @book, @branch)

pub fn Kitchen.new(book: Cookbook, branch: Str) -> Kitchen {
  claim identical(result.book.state, book.state) and result.branch == branch

  fryers = fryers_at(book.state, branch)
  own = own_labels(book, branch, fryers)
  links = all_links(book, fryers)
  proof links_are_real(links, book, branch, fryers)
  proof no_link_is_missing(links, book, branch, fryers)
  labels = flow.spread(own, links)
  proof labels_are_exact(labels, own, links, book, branch, fryers)
  lacks_fryer = lacking_fryers(book, own)
  proof marks_are_exact(lacks_fryer, own, book, branch, fryers)
  Kitchen { book, branch, fryers, own, links, labels, lacks_fryer }
}

fn fryers_at(state: State, branch: Str) -> Fryers {
  claim are_fryers_at(result, state, branch)

  var fryers = Fryers()
  for row in state.fryers.all().under(branch) {
    invariant every id: Text {
      fryers.get(id)
        == if _rest.rows_left().has((branch, id)) { none } else { state.fryers.row((branch, id)) }
    }

    fryers[row.key().1] = row.value()
  }

  fryers
}

fn own_labels(book: Cookbook, branch: Str, fryers: Fryers) -> List<Label> {
  proved require are_fryers_at(fryers, book.state, branch)
  claim are_own_labels(result, book, branch, fryers)

  var own = as_bought(book, branch)
  spec bought = own
  for _, fryer in fryers {
    invariant every number in 0..own.size {
      own[number]
        == if any id, done in fryers { not _rest.has(id) and is_fried_in(number, book, done) } {
          Label.empty()
        } else {
          bought[number]
        }
    }

    clear_doubts(book, fryer, edit own)
  }

  of_fryers = List.filled_by(fryers.size, at => fryer_label(book, fryers.value_at(at)))
  proof joining_own_labels(bought, own, of_fryers, book, branch, fryers)
  own + of_fryers
}

// The cookbook's own labels, with the branch's substitutions.
fn as_bought(book: Cookbook, branch: Str) -> List<Label> {
  claim are_as_bought(result, book, branch)

  var own = copy book.own
  for row in book.state.substitutions.all().under(branch) {
    invariant own.size == book.nodes.size
    invariant every number in 0..own.size {
      if book.nodes.key_at(number) is :ingredient(id) and not _rest.rows_left().has((branch, id)) {
        every allergen: Allergen {
          own[number].risk(allergen)
            == truth.own_risk(book.state, branch, book.nodes.key_at(number), allergen)
        }
      } else {
        own[number] == book.own[number]
      }
    }

    if book.find(:ingredient(row.key().1)) is some(node) {
      own[node] = product_label(book.state, row.value().product)
    }
  }

  own
}

// Frying is unknown until a fryer lists the recipe.
fn clear_doubts(book: Cookbook, fryer: Fryer, edit own: [Label]) {
  proved require own.size == book.nodes.size
  claim every number in 0..own.size {
    own[number] == if is_fried_in(number, book, fryer) { Label.empty() } else { (old own)[number] }
  }

  for id in fryer.recipes {
    if book.recipes.get(id) is some(numbered) { own[numbered.frying] = Label.empty() }
  }
}

fn fryer_label(book: Cookbook, fryer: Fryer) -> Label {
  claim is_fryer_label(result, book, fryer)

  if fryer.recipes.all(id => book.recipes.has(id)) { Label.empty() } else { Label.unknown() }
}

fn all_links(book: Cookbook, fryers: Fryers) -> List<Link> {
  claim are_built_links(result, book, fryers)

  var links = copy book.links
  for at in 0..fryers.size {
    link_fryer(book, fryers.value_at(at), book.nodes.size + at, edit links)
  }

  links
}

// Whatever a fryer is used for leaves traces in it, whether or not that's on the menu, and with any
// of its swaps. Each food takes up those traces, and the oil itself.
fn link_fryer(book: Cookbook, fryer: Fryer, node: Size, edit links: List<Link>) {
  claim oil_of(fryer, book) is not none
  claim every link: Link {
    links.has(link) == ((old links).has(link) or is_fryer_link(link, book, fryer, node))
  }

  oil = book.find(:ingredient(fryer.oil)) else panic("every fryer's oil is in the cookbook")
  for at, id in fryer.recipes {
    invariant every link: Link {
      links.has(link)
        == ((old links).has(link) or any done in fryer.recipes[..at] {
          book.recipes.get(done) is some(numbered) and is_frying_link(link, numbered, oil, node)
        })
    }

    if book.recipes.get(id) is some(numbered) { link_frying(numbered, oil, node, edit links) }
  }
}

fn link_frying(numbered: RecipeNodes, oil: Size, fryer: Size, edit links: List<Link>) {
  claim every link: Link {
    links.has(link) == ((old links).has(link) or is_frying_link(link, numbered, oil, fryer))
  }

  links.push(Link { from: oil, into: numbered.frying })
  links.push(Link { from: fryer, into: numbered.frying, is_by_oil: true })
  links.push(Link { from: numbered.node, into: fryer })
  for _, swap in numbered.swaps {
    add_links(edit links, swap.added, swap.node)
    links.push(Link { from: swap.node, into: fryer })
  }
}

// Marks each recipe that has something in it to fry, which none of the branch's fryers lists.
fn lacking_fryers(book: Cookbook, own: [Label]) -> List<Bool> {
  proved require own.size >= book.nodes.size
  claim is_closed(result, book, own) and is_least(result, book, own)

  var lacks = List.filled(book.nodes.size, false)
  for _, numbered in book.recipes {
    invariant every id, done in book.recipes {
      _rest.has(id) or lacks[done.frying] or not has_warning(own[done.frying])
    }

    if not Label.empty().covers(own[numbered.frying]) { lacks[numbered.frying] = true }
  }

  if not lacks.has(true) { return lacks }

  // One pass marks them all unless a recipe contains itself, and the next finds nothing to do.
  loop {
    var has_changed = false
    for at, link in book.links {
      invariant marks_doubts(lacks, book, own) and is_least(lacks, book, own)
      invariant has_changed or every done in book.links[..at] {
        if lacks[done.from] { lacks[done.into] }
      }

      if lacks[link.from] and not lacks[link.into] {
        lacks[link.into] = true
        has_changed = true
      }
    }

    if not has_changed { return lacks }
  }
}

pub fn Kitchen.node_at(self, number: Size) -> Node {
  shared = @book.nodes
  if number < shared.size {
    shared.key_at(number)
  } else {
    :fryer(@fryers.key_at(number - shared.size))
  }
}

// Returns what goes straight into a recipe that's served as it's written, or with one swap. It's
// none if there's no such recipe or swap.
pub fn Kitchen.inputs_of(self, recipe: Str, swap: Str?) -> [Size]? {
  claim (result is not none) == truth.is_written(@book.state, recipe, swap)
  claim if result is some(inputs) { are_inputs(inputs, @book, recipe, swap) }

  numbered = try @book.recipes.get(recipe)
  swap_id = swap else return numbered.inputs
  (try numbered.swaps.get(swap_id)).inputs
}

pub fn Kitchen.label_of(self, recipe: Str, swap: Str? = none) -> Label? {
  claim (result is not none) == truth.is_written(@book.state, recipe, swap)
  claim if result is some(label) { truth.is_exact(label, @book.state, @branch, recipe, swap) }

  inputs = try @inputs_of(recipe, swap)
  label = mixture(@labels, inputs)
  proof mixture_is_exact(label, inputs, self, recipe, swap)
  label
}

fn mixture(labels: [Label], inputs: [Size]) -> Label {
  proved require every input in inputs { input < labels.size }
  claim is_mixture(result, labels, inputs)

  var label = Label.empty()
  for at, input in inputs {
    invariant is_mixture(label, labels, inputs[..at])

    label = label.mixed_with(labels[input])
  }

  label
}

// The same, but also none if the branch has no fryer for it. It would be fried in one of them all
// the same, so calling it unknown isn't enough: the other foods in that oil would be mislabelled.
pub fn Kitchen.label_to_serve(self, recipe: Str, swap: Str? = none) -> Label? {
  claim (result is not none) == truth.can_be_made(@book.state, @branch, recipe, swap)
  claim if result is some(label) { truth.is_exact(label, @book.state, @branch, recipe, swap) }

  inputs = try @inputs_of(recipe, swap)
  prove every input in inputs {
    truth.is_served_in(@book.state, @book.nodes.key_at(input), recipe, swap)
  }

  if inputs.any(input => @lacks_fryer[input]) { return none }
  @label_of(recipe, swap)
}
