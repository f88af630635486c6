// Finds the swaps that a change has rewritten. A diner orders one by its published name, which may
// no longer say what its label supposes.
import ./changes { changed_keys }
import ./recipes { Part, Recipes, helpings }
import ./truth { is_rewritten }

// The id of each swap's recipe, and its own.
pub type Rewritten = Set<(Text, Text)>

pub fn rewritten_swaps(before: Recipes, after: Recipes) -> Rewritten {
  claim every id: Text, swap_id: Text {
    if result.has((id, swap_id)) { is_rewritten(before, after, id, swap_id) }
  }

  claim if after.has_same_origin(before) {
    every id: Text, swap_id: Text {
      if is_rewritten(before, after, id, swap_id) { result.has((id, swap_id)) }
    }
  }

  var found = Rewritten()
  changed = changed_keys(before, after)
  for id in changed {
    invariant every done: Text, swap_id: Text {
      found.has((done, swap_id))
        == (changed.has(done)
          and not _rest.has(done)
          and is_rewritten(before, after, done, swap_id))
    }

    add_rewritten(edit found, before, after, id)
  }

  found
}

fn add_rewritten(edit found: Rewritten, before: Recipes, after: Recipes, id: Text) {
  claim every other: Text, swap_id: Text {
    found.has((other, swap_id))
      == ((old found).has((other, swap_id))
        or (other == id and is_rewritten(before, after, id, swap_id)))
  }

  earlier = before.get(id) else return
  recipe = after.get(id) else return
  for swap_id, now in recipe.swaps {
    invariant every other: Text, done: Text {
      found.has((other, done))
        == ((old found).has((other, done))
          or (other == id and not _rest.has(done) and is_rewritten(before, after, id, done)))
    }

    was = earlier.swaps.get(swap_id) else continue
    if not (has_same_helpings(was.remove, now.remove) and has_same_helpings(was.add, now.add)) {
      found.add((id, swap_id))
    }
  }
}

fn has_same_helpings(a: [Part], b: [Part]) -> Bool {
  claim result == truth.are_same_helpings(a, b)

  (a + b).all(part => helpings(a, part) == helpings(b, part))
}
