// Why a kitchen's numbered nodes and links are those that truth.stet describes.
part of kitchens

spec fn are_fryers_at(fryers: Fryers, state: State, branch: Str) -> Bool {
  every id: Text { fryers.get(id) == state.fryers.row((branch, id)) }
}

spec fn node_count(book: Cookbook, fryers: Fryers) -> Int { book.nodes.size + fryers.size }

spec fn named(number: Int, book: Cookbook, fryers: Fryers) -> Node {
  require 0 <= number < node_count(book, fryers)

  if number < book.nodes.size {
    book.nodes.key_at(number)
  } else {
    :fryer(fryers.key_at(number - book.nodes.size))
  }
}

spec fn are_own_labels(own: [Label], book: Cookbook, branch: Str, fryers: Fryers) -> Bool {
  own.size == node_count(book, fryers) and every number in 0..own.size {
    every allergen: Allergen {
      own[number].risk(allergen)
        == truth.own_risk(book.state, branch, named(number, book, fryers), allergen)
    }
  }
}

spec fn is_real(link: Link, book: Cookbook, branch: Str, fryers: Fryers) -> Bool {
  link.from < node_count(book, fryers)
    and link.into < node_count(book, fryers)
    and truth.goes_into(
      book.state,
      branch,
      named(link.from, book, fryers),
      named(link.into, book, fryers),
    )
    and link.is_by_oil == (named(link.from, book, fryers) is :fryer(_))
}

spec fn has_link(links: [Link], from: Node, into: Int, book: Cookbook, fryers: Fryers) -> Bool {
  any link in links {
    link.into == into
      and link.from < node_count(book, fryers)
      and named(link.from, book, fryers) == from
  }
}

spec fn has_every_link(links: [Link], book: Cookbook, branch: Str, fryers: Fryers) -> Bool {
  every into in 0..node_count(book, fryers) {
    every from: Node {
      if truth.goes_into(book.state, branch, from, named(into, book, fryers)) {
        has_link(links, from, into, book, fryers)
      }
    }
  }
}

spec fn are_all_links(links: [Link], book: Cookbook, branch: Str, fryers: Fryers) -> Bool {
  (every link in links { is_real(link, book, branch, fryers) })
    and has_every_link(links, book, branch, fryers)
}

// What the code builds, in numbers.

spec fn are_as_bought(own: [Label], book: Cookbook, branch: Str) -> Bool {
  own.size == book.nodes.size and every number in 0..own.size {
    if book.nodes.key_at(number) is :ingredient(_) {
      every allergen: Allergen {
        own[number].risk(allergen)
          == truth.own_risk(book.state, branch, book.nodes.key_at(number), allergen)
      }
    } else {
      own[number] == book.own[number]
    }
  }
}

spec fn is_fried_in(number: Int, book: Cookbook, fryer: Fryer) -> Bool {
  any id in fryer.recipes {
    book.recipes.get(id) is some(numbered) and numbered.frying == number
  }
}

spec fn is_fryer_label(label: Label, book: Cookbook, fryer: Fryer) -> Bool {
  every allergen: Allergen {
    label.risk(allergen)
      == truth.unknown_if(any id in fryer.recipes { book.state.recipes.row(id) is none })
  }
}

spec fn oil_of(fryer: Fryer, book: Cookbook) -> Int? { book.nodes.position(:ingredient(fryer.oil)) }

spec fn is_swap_link(link: Link, swap: SwapNodes, fryer: Int) -> Bool {
  not link.is_by_oil
    and ((swap.added.has(link.from) and link.into == swap.node)
      or (link.from == swap.node and link.into == fryer))
}

spec fn is_frying_link(link: Link, numbered: RecipeNodes, oil: Int, fryer: Int) -> Bool {
  (link.into == numbered.frying and link.from == if link.is_by_oil { fryer } else { oil })
    or (not link.is_by_oil and link.from == numbered.node and link.into == fryer)
    or any _, swap in numbered.swaps { is_swap_link(link, swap, fryer) }
}

spec fn is_fryer_link(link: Link, book: Cookbook, fryer: Fryer, node: Int) -> Bool {
  oil_of(fryer, book) is some(oil) and any id in fryer.recipes {
    book.recipes.get(id) is some(numbered) and is_frying_link(link, numbered, oil, node)
  }
}

spec fn are_built_links(links: [Link], book: Cookbook, fryers: Fryers) -> Bool {
  (every at in 0..fryers.size { oil_of(fryers.value_at(at), book) is not none })
    and every link: Link {
      links.has(link)
        == (book.links.has(link) or any at in 0..fryers.size {
          is_fryer_link(link, book, fryers.value_at(at), book.nodes.size + at)
        })
    }
}

proof fn joining_own_labels(
  bought: [Label],
  own: [Label],
  of_fryers: [Label],
  book: Cookbook,
  branch: Str,
  fryers: Fryers,
) {
  require are_fryers_at(fryers, book.state, branch), are_as_bought(bought, book, branch)
  require own.size == bought.size, of_fryers.size == fryers.size
  require every number in 0..own.size {
    own[number]
      == if any _, fryer in fryers { is_fried_in(number, book, fryer) } {
        Label.empty()
      } else {
        bought[number]
      }
  }

  require every at in 0..fryers.size { is_fryer_label(of_fryers[at], book, fryers.value_at(at)) }
  claim are_own_labels(own + of_fryers, book, branch, fryers)

  prove every number in 0..own.size {
    (any _, fryer in fryers { is_fried_in(number, book, fryer) })
      == (book.nodes.key_at(number) is :frying(id) and truth.has_fryer(book.state, branch, id))
  }

  prove every number in 0..own.size {
    every allergen: Allergen {
      own[number].risk(allergen)
        == truth.own_risk(book.state, branch, book.nodes.key_at(number), allergen)
    }
  }

  prove every at in 0..fryers.size {
    every allergen: Allergen {
      of_fryers[at].risk(allergen)
        == truth.own_risk(book.state, branch, :fryer(fryers.key_at(at)), allergen)
    }
  }
}

proof fn links_are_real(links: [Link], book: Cookbook, branch: Str, fryers: Fryers) {
  require are_fryers_at(fryers, book.state, branch), are_built_links(links, book, fryers)
  claim every link in links { is_real(link, book, branch, fryers) }

  prove every link in book.links { is_real(link, book, branch, fryers) }
  prove every at in 0..fryers.size {
    every link: Link {
      if is_fryer_link(link, book, fryers.value_at(at), book.nodes.size + at) {
        is_real(link, book, branch, fryers)
      }
    }
  } by {
    prove every id in fryers.value_at(at).recipes {
      if oil_of(fryers.value_at(at), book) is some(oil)
          and book.recipes.get(id) is some(numbered)
          and is_frying_link(link, numbered, oil, book.nodes.size + at) {
        is_real(link, book, branch, fryers)
      }
    } by {
      prove truth.fries(book.state, branch, fryers.key_at(at), id)
    }
  }
}

proof fn no_link_is_missing(links: [Link], book: Cookbook, branch: Str, fryers: Fryers) {
  require are_fryers_at(fryers, book.state, branch), are_built_links(links, book, fryers)
  claim has_every_link(links, book, branch, fryers)

  prove every into in 0..node_count(book, fryers) {
    every from: Node {
      if truth.goes_into(book.state, branch, from, named(into, book, fryers)) {
        has_link(links, from, into, book, fryers)
      }
    }
  } by {
    if named(into, book, fryers) is :recipe(id) {
      input_is_linked(links, book, fryers, from, into, id)
    } else {
      prove every fryer_id: Text, id: Text {
        if is_by_frying(from, named(into, book, fryers), book.state, branch, fryer_id, id) {
          has_link(links, from, into, book, fryers)
        }
      } by {
        frying_is_linked(links, book, branch, fryers, from, into, fryer_id, id)
      }
    }
  }
}

proof fn input_is_linked(
  links: [Link],
  book: Cookbook,
  fryers: Fryers,
  from: Node,
  into: Int,
  id: Str,
) {
  require are_built_links(links, book, fryers), 0 <= into < node_count(book, fryers)
  require named(into, book, fryers) is :recipe(recipe_id) and recipe_id == id
  require book.state.recipes.row(id) is some(recipe) and truth.is_in_usual(from, id, recipe)
  claim has_link(links, from, into, book, fryers)

  if book.recipes.get(id) is some(numbered) and book.nodes.position(from) is some(number) {
    prove numbered.node == into and numbered.inputs.has(number)
    prove links.has(Link { from: number, into: numbered.node })
  }
}

// `from` goes into `into` because this fryer lists this recipe.
spec fn is_by_frying(
  from: Node,
  into: Node,
  state: State,
  branch: Str,
  fryer_id: Text,
  id: Text,
) -> Bool {
  truth.fries(state, branch, fryer_id, id) and match into {
    :frying(fried) => fried == id
      and (from == :fryer(fryer_id)
        or (state.fryers.row((branch, fryer_id)) is some(fryer) and from == :ingredient(fryer.oil)))
    :fryer(used) => used == fryer_id
      and (from == :recipe(id)
        or (from is :swap(of, swap_id)
          and of == id
          and truth.stored_swap(state, id, swap_id) is not none))
    :swap(of, swap_id) => of == id
      and truth.stored_swap(state, id, swap_id) is some(swap)
      and truth.is_among(from, swap.add)
    else => false
  }
}

proof fn frying_is_linked(
  links: [Link],
  book: Cookbook,
  branch: Str,
  fryers: Fryers,
  from: Node,
  into: Int,
  fryer_id: Text,
  id: Text,
) {
  require are_fryers_at(fryers, book.state, branch), are_built_links(links, book, fryers)
  require 0 <= into < node_count(book, fryers)
  require is_by_frying(from, named(into, book, fryers), book.state, branch, fryer_id, id)
  claim has_link(links, from, into, book, fryers)

  if fryers.position(fryer_id) is some(at)
      and book.recipes.get(id) is some(numbered)
      and oil_of(fryers.value_at(at), book) is some(oil) {
    spec fryer = book.nodes.size + at
    prove every link: Link {
      if is_frying_link(link, numbered, oil, fryer) { links.has(link) }
    } by {
      prove is_fryer_link(link, book, fryers.value_at(at), fryer)
    }

    prove named(fryer, book, fryers) == :fryer(fryer_id)
    match named(into, book, fryers) {
      :frying(_) => {
        prove into == numbered.frying
        prove links.has(Link { from: oil, into })
        prove links.has(Link { from: fryer, into, is_by_oil: true })
      }
      :fryer(_) => {
        prove into == fryer
        prove links.has(Link { from: numbered.node, into })
        if from is :swap(_, swap_id) and numbered.swaps.get(swap_id) is some(swap) {
          prove links.has(Link { from: swap.node, into })
        }
      }
      :swap(_, swap_id) => if numbered.swaps.get(swap_id) is some(swap)
          and book.nodes.position(from) is some(number) {
        prove into == swap.node and swap.added.has(number)
        prove links.has(Link { from: number, into })
      }
      else => {}
    }
  }
}
