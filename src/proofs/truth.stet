// Two facts about `gets`, which several proofs use.
part of truth

pub proof fn gets_at(
  state: State,
  branch: Str,
  node: Node,
  allergen: Allergen,
  risk: Risk,
  depth: Depth,
) {
  require gets_within(state, branch, node, allergen, risk, depth.steps)
  claim gets(state, branch, node, allergen, risk)
}

pub proof fn passes_on(
  state: State,
  branch: Str,
  from: Node,
  into: Node,
  allergen: Allergen,
  risk: Risk,
) {
  require goes_into(state, branch, from, into), not (from is :fryer(_) and risk is :contains)
  require gets(state, branch, from, allergen, risk)
  claim gets(state, branch, into, allergen, risk)

  prove every depth: Depth {
    if gets_within(state, branch, from, allergen, risk, depth.steps) {
      gets(state, branch, into, allergen, risk)
    }
  } by {
    gets_at(state, branch, into, allergen, risk, Depth { steps: max(depth.steps, 0) + 1 })
  }
}
