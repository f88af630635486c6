// How many rows of each kind can be stored. `State.rules` refuses a change that goes past that.
import server/saved_state { Tx }
import ./state { State }

// A rule's message has to be a literal, so it can't be made from the limit.
table Quota     | limit: Int | message: Literal {
  recipes       | 2_000      | "The limit is 2,000 recipes."
  branches      | 100        | "The limit is 100 branches."
  products      | 20_000     | "The limit is 20,000 products."
  ingredients   | 10_000     | "The limit is 10,000 ingredients."
  substitutions | 500        | "The limit is 500 substitutions at a branch."
  fryers        | 10         | "The limit is 10 fryers at a branch."
}

pub fn guard(before: State, after: State, edit tx: Tx) {
  for quota in Quota.all {
    tx.guard_rule(quota.name, quota.is_kept(before, after), message: quota.message)
  }
}

fn Quota.is_kept(self, before: State, after: State) -> Bool {
  match self {
    :recipes => after.recipes.size() <= @limit
    :branches => after.branches.size() <= @limit
    :products => after.products.size() <= @limit
    :ingredients => after.usual_products.size() <= @limit
    :substitutions => after.substitutions.all_changes(
      before.substitutions,
      ((branch, _), _, _) => after.substitutions.count_under(branch) <= @limit,
    )
    :fryers => after.fryers.all_changes(
      before.fryers,
      ((branch, _), _, _) => after.fryers.count_under(branch) <= @limit,
    )
  }
}
