// Why `lacking_fryers` marks just the nodes that have something in them with no fryer.
part of kitchens

spec fn marks_missing_fryers(lacks: [Bool], book: Cookbook, branch: Str) -> Bool {
  lacks.size == book.nodes.size and every number in 0..lacks.size {
    lacks[number] == truth.lacks_fryer(book.state, branch, book.nodes.key_at(number))
  }
}

spec fn has_warning(label: Label) -> Bool {
  any allergen: Allergen { label.risk(allergen) is not :free }
}

spec fn marks_doubts(lacks: [Bool], book: Cookbook, own: [Label]) -> Bool {
  lacks.size == book.nodes.size and every _, numbered in book.recipes {
    if own.get(numbered.frying) is some(label) and has_warning(label) {
      lacks.get(numbered.frying) == true
    }
  }
}

// No link would add a mark.
spec fn is_closed(lacks: [Bool], book: Cookbook, own: [Label]) -> Bool {
  marks_doubts(lacks, book, own) and every link in book.links {
    if lacks.get(link.from) == true { lacks.get(link.into) == true }
  }
}

// No mark is needless.
spec fn is_least(lacks: [Bool], book: Cookbook, own: [Label]) -> Bool {
  every other: [Bool] {
    if is_closed(other, book, own) {
      every number in 0..lacks.size {
        if lacks[number] { other.get(number) == true }
      }
    }
  }
}

proof fn marks_are_exact(lacks: [Bool], own: [Label], book: Cookbook, branch: Str, fryers: Fryers) {
  require are_own_labels(own, book, branch, fryers)
  require is_closed(lacks, book, own), is_least(lacks, book, own)
  claim marks_missing_fryers(lacks, book, branch)

  prove every id, numbered in book.recipes {
    has_warning(own[numbered.frying]) == truth.needs_fryer(book.state, branch, id)
  } by {
    prove own[numbered.frying].risk(:milk)
      == truth.own_risk(book.state, branch, named(numbered.frying, book, fryers), :milk)
  }

  spec real = range_list(0, lacks.size)
    .map(number => truth.lacks_fryer(book.state, branch, named(number, book, fryers)))
  prove every id, numbered in book.recipes {
    if truth.needs_fryer(book.state, branch, id) { real[numbered.frying] }
  } by {
    lacks_at(book.state, branch, book.nodes.key_at(numbered.frying), truth.Depth { steps: 0 })
  }

  prove every link in book.links {
    if real.get(link.from) == true { real.get(link.into) == true }
  } by {
    lack_passes_on(book.state, branch, book.nodes.key_at(link.from), book.nodes.key_at(link.into))
  }

  prove is_closed(real, book, own)
  prove every number in 0..lacks.size {
    every depth: truth.Depth {
      if truth.lacks_fryer_within(book.state, branch, book.nodes.key_at(number), depth.steps) {
        lacks[number]
      }
    }
  } by {
    lack_is_marked(lacks, own, book, branch, number, depth.steps)
  }
}

proof fn lacks_at(state: State, branch: Str, node: Node, depth: truth.Depth) {
  require truth.lacks_fryer_within(state, branch, node, depth.steps)
  claim truth.lacks_fryer(state, branch, node)
}

proof fn lack_passes_on(state: State, branch: Str, from: Node, into: Node) {
  require into is :recipe(_), truth.goes_into(state, branch, from, into)
  require truth.lacks_fryer(state, branch, from)
  claim truth.lacks_fryer(state, branch, into)

  prove every depth: truth.Depth {
    if truth.lacks_fryer_within(state, branch, from, depth.steps) {
      truth.lacks_fryer(state, branch, into)
    }
  } by {
    lacks_at(state, branch, into, truth.Depth { steps: max(depth.steps, 0) + 1 })
  }
}

proof fn lack_is_marked(
  lacks: [Bool],
  own: [Label],
  book: Cookbook,
  branch: Str,
  number: Int,
  steps: Int,
) {
  require is_closed(lacks, book, own), 0 <= number < lacks.size <= own.size
  require every id, numbered in book.recipes {
    if truth.needs_fryer(book.state, branch, id) { has_warning(own[numbered.frying]) }
  }

  require truth.lacks_fryer_within(book.state, branch, book.nodes.key_at(number), steps)
  claim lacks[number]
  decreases steps

  match book.nodes.key_at(number) {
    :frying(id) => prove book.recipes.get(id) is some(numbered) and numbered.frying == number
    :recipe(id) => if book.recipes.get(id) is some(numbered) {
      prove numbered.node == number
      prove every from: Node {
        if truth.goes_into(book.state, branch, from, book.nodes.key_at(number))
            and truth.lacks_fryer_within(book.state, branch, from, steps - 1) {
          lacks[number]
        }
      } by {
        if book.nodes.position(from) is some(input) {
          lack_is_marked(lacks, own, book, branch, input, steps - 1)
          prove book.links.has(Link { from: input, into: number })
        }
      }
    }
    else => {}
  }
}
