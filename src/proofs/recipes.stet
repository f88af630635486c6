// Why searching from each changed recipe finds every new loop.
part of recipes

spec fn has_parts_of(found: Set<Text>, recipes: Recipes, outer: Str) -> Bool {
  every inner: Text {
    if goes_into(recipes, inner, outer) { found.has(inner) }
  }
}

proof fn parts_are_inside(recipes: Recipes, middle: Str, outer: Str) {
  require middle == outer or is_inside(recipes, middle, outer)
  claim every inner: Text {
    if goes_into(recipes, inner, middle) { is_inside(recipes, inner, outer) }
  }

  prove every inner: Text {
    if goes_into(recipes, inner, middle) { is_inside(recipes, inner, outer) }
  } by {
    if middle == outer {
      is_inside_at(recipes, inner, outer, Depth { between: 0 })
    } else {
      prove every depth: Depth {
        if is_within(recipes, middle, outer, depth.between) { is_inside(recipes, inner, outer) }
      } by {
        is_inside_at(recipes, inner, outer, Depth { between: max(depth.between, 0) + 1 })
      }
    }
  }
}

proof fn is_inside_at(recipes: Recipes, inner: Str, outer: Str, depth: Depth) {
  require is_within(recipes, inner, outer, depth.between)
  claim is_inside(recipes, inner, outer)
}

proof fn search_is_complete(found: Set<Text>, recipes: Recipes, id: Str) {
  require has_parts_of(found, recipes, id)
  require every outer in found { has_parts_of(found, recipes, outer) }
  claim if is_inside(recipes, id, id) { found.has(id) }

  prove every depth: Depth {
    if is_within(recipes, id, id, depth.between) { found.has(id) }
  } by {
    is_found(found, recipes, id, id, depth.between)
  }
}

proof fn is_found(found: Set<Text>, recipes: Recipes, inner: Str, id: Str, between: Int) {
  require has_parts_of(found, recipes, id)
  require every outer in found { has_parts_of(found, recipes, outer) }
  require is_within(recipes, inner, id, between)
  claim found.has(inner)
  decreases between

  if between > 0 {
    prove every middle: Text {
      if is_within(recipes, middle, id, between - 1) { found.has(middle) }
    } by {
      is_found(found, recipes, middle, id, between - 1)
    }
  }
}

proof fn loops_are_old_or_changed(before: Recipes, after: Recipes) {
  claim if has_no_loops(before) and not has_no_loops(after) {
    any id: Text { after.row(id) != before.row(id) and is_inside(after, id, id) }
  }

  prove every id: Text, depth: Depth {
    if is_within(after, id, id, depth.between) and not has_changed_loop(before, after) {
      is_within(before, id, id, depth.between)
    }
  } by {
    loop_is_old(before, after, id, id, depth.between)
  }
}

spec fn has_changed_loop(before: Recipes, after: Recipes) -> Bool {
  any id: Text { after.row(id) != before.row(id) and is_inside(after, id, id) }
}

// `inner` is on a loop through `id`.
proof fn loop_is_old(before: Recipes, after: Recipes, inner: Str, id: Str, between: Int) {
  require not has_changed_loop(before, after)
  require is_within(after, inner, id, between), is_inside(after, id, inner)
  claim is_within(before, inner, id, between)
  decreases between

  inside_twice(after, id, inner, id)
  if between > 0 {
    prove every middle: Text {
      if goes_into(after, inner, middle) and is_within(after, middle, id, between - 1) {
        goes_into(before, inner, middle) and is_within(before, middle, id, between - 1)
      }
    } by {
      inside_twice(after, middle, id, middle)
      loop_is_old(before, after, middle, id, between - 1)
    }
  }
}

proof fn inside_twice(recipes: Recipes, inner: Str, middle: Str, outer: Str) {
  require is_inside(recipes, inner, middle), is_inside(recipes, middle, outer)
  claim is_inside(recipes, inner, outer)

  prove every depth: Depth {
    if is_within(recipes, inner, middle, depth.between) { is_inside(recipes, inner, outer) }
  } by {
    within_inside(recipes, inner, middle, outer, depth.between)
  }
}

proof fn within_inside(recipes: Recipes, inner: Str, middle: Str, outer: Str, between: Int) {
  require is_within(recipes, inner, middle, between), is_inside(recipes, middle, outer)
  claim is_inside(recipes, inner, outer)
  decreases between

  parts_are_inside(recipes, middle, outer)
  if between > 0 {
    prove every next: Text {
      if goes_into(recipes, inner, next) and is_within(recipes, next, middle, between - 1) {
        is_inside(recipes, inner, outer)
      }
    } by {
      within_inside(recipes, next, middle, outer, between - 1)
      parts_are_inside(recipes, next, outer)
    }
  }
}
