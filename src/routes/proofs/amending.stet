// The terms of the claims about amendments, and why a proposal can be sent back.
part of amending

spec fn Amendment.names(self, recipe: Id) -> Bool {
  @remove.has(recipe) or any proposal in @publish { proposal.recipe == recipe }
}

// Each of the dish's offers is live, with a label that was sent for it and that's exactly right.
spec fn is_as_sent(dish: Dish, proposal: Proposal, state: State, branch: Str) -> Bool {
  dish.usual.id == proposal.recipe
    and dish.usual.pull is none
    and proposal.label.shows(dish.usual.label)
    and truth.is_exact(dish.usual.label, state, branch, dish.usual.id, none)
    and every swap in dish.swaps {
      swap.pull is none
        and truth.is_exact(swap.label, state, branch, dish.usual.id, swap.id)
        and any sent in proposal.swaps { sent.id == swap.id and sent.label.shows(swap.label) }
    }
}

spec fn Amendment.renews_one_dish(self, menu: Menu) -> Bool {
  @remove.is_empty()
    and @publish.size == 1
    and menu.has(@publish[0].recipe)
    and menu.dishes.size <= max_dishes
}

spec fn Amendment.is_sure_to_pass(self, menu: Menu, state: State, branch: Str) -> Bool {
  @renews_one_dish(menu) and @publish[0].is_right(state, branch) and @publish[0].names_swaps_once()
}

// What the list of pulls proposes for a dish is something that `Amendment.applied_to` accepts.
pub proof fn proposal_is_accepted(menu: Menu, dish: Dish, kitchen: Kitchen) {
  require menu.dishes.has(dish), menu.dishes.size <= max_dishes, dish.has_each_swap_once()
  claim if review(dish, kitchen) is some(found) {
    Amendment { publish: [found.proposal] }.is_sure_to_pass(
      menu, kitchen.book.state, kitchen.branch,
    )
  }
}

// The dish is live, with today's labels and no swap that wasn't sent.
spec fn is_made_for(dish: Dish, proposal: Proposal, kitchen: Kitchen) -> Bool {
  dish.usual.id == proposal.recipe
    and is_fresh(dish.usual, kitchen, proposal.recipe, none)
    and every swap in dish.swaps {
      is_fresh(swap, kitchen, proposal.recipe, swap.id)
        and any sent in proposal.swaps { sent.id == swap.id }
    }
}

spec fn has_labels_of(dish: Dish, proposal: Proposal) -> Bool {
  proposal.label.shows(dish.usual.label) and every swap in dish.swaps {
    any sent in proposal.swaps { sent.id == swap.id and sent.label.shows(swap.label) }
  }
}
