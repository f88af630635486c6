// Facts about `gets` and exact labels, which several proofs use.
part of truth

pub proof fn gets_at(
  state: State,
  branch: Str,
  node: Node,
  allergen: Allergen,
  risk: Risk,
  depth: Depth,
) {
  require gets_within(state, branch, node, allergen, risk, depth.steps)
  claim gets(state, branch, node, allergen, risk)
}

pub proof fn passes_on(
  state: State,
  branch: Str,
  from: Node,
  into: Node,
  allergen: Allergen,
  risk: Risk,
) {
  require goes_into(state, branch, from, into), not (from is :fryer(_) and risk is :contains)
  require gets(state, branch, from, allergen, risk)
  claim gets(state, branch, into, allergen, risk)

  prove every depth: Depth {
    if gets_within(state, branch, from, allergen, risk, depth.steps) {
      gets(state, branch, into, allergen, risk)
    }
  } by {
    gets_at(state, branch, into, allergen, risk, Depth { steps: max(depth.steps, 0) + 1 })
  }
}

// Any two exact labels give the same warnings.
pub proof fn todays_shows_exact(
  view: LabelView,
  label: Label,
  state: State,
  branch: Str,
  id: Str,
  swap_id: Str?,
) {
  claim if is_todays(view, state, branch, id, swap_id)
      and is_exact(label, state, branch, id, swap_id) {
    view.shows(label)
  }

  prove every other: Label, allergen: Allergen {
    if is_exact(label, state, branch, id, swap_id) and is_exact(other, state, branch, id, swap_id) {
      label.risk(allergen) == other.risk(allergen)
    }
  }
}
