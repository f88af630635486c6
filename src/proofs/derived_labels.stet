// Why spreading labels along a kitchen's links gives each node just the risks that reach it.
part of kitchens

spec fn are_exact(labels: [Label], book: Cookbook, branch: Str, fryers: Fryers) -> Bool {
  labels.size == node_count(book, fryers) and every number in 0..labels.size {
    every allergen: Allergen, risk: Risk {
      (labels[number].risk(allergen).level >= risk.level)
        == truth.gets(book.state, branch, named(number, book, fryers), allergen, risk)
    }
  }
}

proof fn labels_are_exact(
  labels: [Label],
  own: [Label],
  links: [Link],
  book: Cookbook,
  branch: Str,
  fryers: Fryers,
) {
  require are_own_labels(own, book, branch, fryers), are_all_links(links, book, branch, fryers)
  require labels.size == own.size, flow.are_mildest(labels, own, links)
  require every allergen: Allergen { flow.are_safe(labels, own, links, allergen) }
  claim are_exact(labels, book, branch, fryers)

  prove every number in 0..labels.size {
    every allergen: Allergen, risk: Risk {
      (labels[number].risk(allergen).level >= risk.level)
        == truth.gets(book.state, branch, named(number, book, fryers), allergen, risk)
    }
  } by {
    none_is_invented(labels, own, links, book, branch, fryers, allergen, risk)
    prove every depth: truth.Depth {
      if truth.gets_within(
        book.state,
        branch,
        named(number, book, fryers),
        allergen,
        risk,
        depth.steps,
      ) {
        labels[number].risk(allergen).level >= risk.level
      }
    } by {
      none_is_hidden(labels, own, links, book, branch, fryers, number, allergen, risk, depth.steps)
    }
  }
}

proof fn none_is_hidden(
  labels: [Label],
  own: [Label],
  links: [Link],
  book: Cookbook,
  branch: Str,
  fryers: Fryers,
  number: Int,
  allergen: Allergen,
  risk: Risk,
  steps: Int,
) {
  require are_own_labels(own, book, branch, fryers), are_all_links(links, book, branch, fryers)
  require flow.are_safe(labels, own, links, allergen), 0 <= number < labels.size
  require truth.gets_within(book.state, branch, named(number, book, fryers), allergen, risk, steps)
  claim labels[number].risk(allergen).level >= risk.level
  decreases steps

  if steps > 0 {
    prove every link in links {
      if truth.gets_within(
        book.state,
        branch,
        named(link.from, book, fryers),
        allergen,
        risk,
        steps - 1,
      ) {
        labels[link.from].risk(allergen).level >= risk.level
      }
    } by {
      none_is_hidden(labels, own, links, book, branch, fryers, link.from, allergen, risk, steps - 1)
    }
  }
}

proof fn none_is_invented(
  labels: [Label],
  own: [Label],
  links: [Link],
  book: Cookbook,
  branch: Str,
  fryers: Fryers,
  allergen: Allergen,
  risk: Risk,
) {
  require are_own_labels(own, book, branch, fryers), are_all_links(links, book, branch, fryers)
  require labels.size == own.size, flow.are_mildest(labels, own, links)
  claim every number in 0..labels.size {
    if labels[number].risk(allergen).level >= risk.level {
      truth.gets(book.state, branch, named(number, book, fryers), allergen, risk)
    }
  }

  spec reached = range_list(0, own.size)
    .map(number => truth.gets(book.state, branch, named(number, book, fryers), allergen, risk))
  prove every number in 0..own.size {
    if own[number].risk(allergen).level >= risk.level { reached[number] }
  } by {
    truth.gets_at(book.state, branch, named(number, book, fryers), allergen, risk, truth.Depth {
      steps: 0,
    })
  }

  prove every link in links {
    if reached[link.from] and not (link.is_by_oil and risk is :contains) { reached[link.into] }
  } by {
    truth.passes_on(
      book.state,
      branch,
      named(link.from, book, fryers),
      named(link.into, book, fryers),
      allergen,
      risk,
    )
  }

  flow.risk_stays_within(reached, labels, own, links, allergen, risk)
}

spec fn are_inputs(inputs: [Size], book: Cookbook, recipe: Str, swap: Str?) -> Bool {
  cookbooks.all_exist(inputs, book.nodes) and every node: Node {
    cookbooks.names(inputs, book.nodes, node) == truth.is_served_in(book.state, node, recipe, swap)
  }
}

spec fn is_mixture(label: Label, labels: [Label], inputs: [Size]) -> Bool {
  every allergen: Allergen, risk: Risk {
    risk is :free
      or (label.risk(allergen).level >= risk.level) == any input in inputs {
        input < labels.size and labels[input].risk(allergen).level >= risk.level
      }
  }
}

proof fn mixture_is_exact(label: Label, inputs: [Size], kitchen: Kitchen, recipe: Str, swap: Str?) {
  require are_inputs(inputs, kitchen.book, recipe, swap), is_mixture(label, kitchen.labels, inputs)
  claim truth.is_exact(label, kitchen.book.state, kitchen.branch, recipe, swap)

  spec book = kitchen.book
  prove every allergen: Allergen, risk: Risk {
    truth.carries(book.state, kitchen.branch, recipe, swap, allergen, risk)
      == any input in inputs { kitchen.labels[input].risk(allergen).level >= risk.level }
  } by {
    prove every input in inputs {
      if kitchen.labels[input].risk(allergen).level >= risk.level {
        truth.carries(book.state, kitchen.branch, recipe, swap, allergen, risk)
      }
    } by {
      prove truth.is_served_in(book.state, book.nodes.key_at(input), recipe, swap)
      prove truth.gets(
        book.state,
        kitchen.branch,
        named(input, book, kitchen.fryers),
        allergen,
        risk,
      )
    }

    prove every node: Node {
      if truth.is_served_in(book.state, node, recipe, swap)
          and truth.gets(book.state, kitchen.branch, node, allergen, risk) {
        book.nodes.position(node) is some(input)
          and inputs.has(input)
          and kitchen.labels[input].risk(allergen).level >= risk.level
      }
    } by {
      if book.nodes.position(node) is some(number) {
        prove named(number, book, kitchen.fryers) == node
      }
    }
  }
}
