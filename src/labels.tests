test "a label sorts each allergen into one list" {
  view = Label.declared([:milk, :eggs], [:soya, :milk]).view()
  expect view.contains == [:eggs, :milk] and view.may_contain == [:soya]
  expect view.unknown.is_empty() and view.free_of.size == 11
}

test "one unknown ingredient leaves a mixture free of nothing" {
  view = Label.declared([:milk], []).mixed_with(Label.unknown()).view()
  expect view.contains == [:milk] and view.unknown.size == 13 and view.free_of.is_empty()
}

test "shared oil carries traces and doubts" {
  expect Label.declared([:fish], [:soya]).as_traces().view().may_contain == [:fish, :soya]
  expect Label.unknown().as_traces().view().free_of.is_empty()
}

test "a label covers only those whose warnings are no stronger" {
  rising = [
    Label.empty(),
    Label.unknown(),
    Label.declared([], Allergen.all),
    Label.declared(Allergen.all, []),
  ]
  for i, label in rising {
    for j, actual in rising { expect label.covers(actual) == (j <= i) }
  }

  expect not Label.declared([:milk], []).covers(Label.declared([:eggs], []))
}
