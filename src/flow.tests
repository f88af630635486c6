const milk = Label.declared([:milk], [])

test "an allergen goes up a chain whose links are in the worst order, and not down it" {
  links = [Link { from: 2, into: 3 }, Link { from: 1, into: 2 }, Link { from: 0, into: 1 }]
  labels = spread([Label.empty(), milk, Label.empty(), Label.empty()], links)
  expect labels == [Label.empty(), milk, milk, milk]
}

test "two foods in one fryer get traces of each other" {
  (scampi, halloumi, fryer) = (0, 1, 2)
  var links = List<Link>()
  for food in [scampi, halloumi] {
    links.push(Link { from: food, into: fryer })
    links.push(Link { from: fryer, into: food, is_by_oil: true })
  }

  view = spread([Label.declared([:crustaceans], []), milk, Label.empty()], links)[halloumi].view()
  expect view.contains == [:milk] and view.may_contain == [:crustaceans] and view.free_of.size == 12
}
