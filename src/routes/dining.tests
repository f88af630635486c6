import server/scenarios { anonymous }
import /src/diners { DishView }
import /src/scenes { Group, menu_at, open_group, recipe_of, swap_of, with_server }

with scenarios

// Soho serves the burger, a salad that can have cheese, and a soup whose stock is unknown.
fn open_soho() -> Group {
  group = open_group()
  group.add_burger()
  group.draft("salad", recipe_of("garlic oil", swaps: [swap_of("cheesy", "", "cheese")]))
  group.draft("soup", recipe_of("garlic stock", swaps: [swap_of("thin", "stock", "")]))
  group.publish("soho", ["burger", "salad", "soup"])
  group
}

fn listed(dishes: [DishView]) -> Text {
  dishes.map(dish => "{dish.id}({dish.swaps.map(swap => swap.id).join(" ")})").join(" ")
}

test "a diner sees the whole menu, and what each swap removes or adds" {
  with_server(() => {
    _ = open_soho()
    menu = menu_at("soho")
    expect listed(menu.dishes) == "burger(no-sauce rice-bun) salad(cheesy) soup(thin)"
    expect menu.only_with_swap.is_empty()
    (no_sauce, cheesy) = (menu.dishes[0].swaps[0], menu.dishes[1].swaps[0])
    expect no_sauce.removes == [:eggs] and no_sauce.adds.is_empty()
    expect cheesy.removes.is_empty() and cheesy.adds == [:milk]
    expect menu.dishes[2].label.free_of.is_empty()
    expect anonymous().get("/branches/leeds/menu").status() == 404
  })
}

test "a filter keeps only dishes and swaps that are free of everything named" {
  with_server(() => {
    _ = open_soho()
    no_eggs = menu_at("soho", "free_of=eggs")
    expect listed(no_eggs.dishes) == "salad(cheesy)"
    expect listed(no_eggs.only_with_swap) == "burger(no-sauce) soup(thin)"

    neither = menu_at("soho", "free_of=milk&free_of=eggs")
    expect neither.free_of == [:eggs, :milk]
    expect listed(neither.dishes) == "salad()" and listed(neither.only_with_swap) == "soup(thin)"
  })
}

test "a trace keeps a dish out of a filter" {
  with_server(() => {
    group = open_soho()
    group.record("oil", `{"contains":[],"may_contain":["peanuts"]}`)
    group.publish("soho", ["salad"])
    expect menu_at("soho", "free_of=peanuts").dishes.is_empty()
  })
}

test "a filter that isn't understood is refused, and not ignored" {
  with_server(() => {
    _ = open_soho()
    queries: List<Text> = [
      "free_of=nuts", "free_of=Milk", "free_of=milk,eggs", "free_of=", "freeof=milk",
      "free_of[]=milk",
    ]
    for query in queries {
      expect anonymous().get("/branches/soho/menu?{query}").status() == 400
    }
  })
}

test "what's pulled is gone from the diner's menu, which no cache may keep" {
  with_server(() => {
    group = open_soho()
    group.substitute("soho", "rice-bun", "bun")
    expect listed(menu_at("soho").dishes) == "burger(no-sauce) salad(cheesy) soup(thin)"

    // The burger would still be fine without its sauce, but a dish takes its swaps with it.
    group.record("oil", `{"contains":["peanuts"]}`)
    expect listed(menu_at("soho").dishes) == "soup(thin)"
    expect listed(menu_at("soho", "free_of=peanuts").only_with_swap) == "soup(thin)"
    expect anonymous().get("/branches/soho/menu").header("cache-control").contains("no-store")
  })
}

test "a double cheeseburger still has milk once a swap makes it a single" {
  with_server(() => {
    group = open_group()
    group.add_burger()
    swaps = [swap_of("single", "beef cheese", ""), swap_of("no-cheese", "cheese cheese", "")]
    group.draft("double", recipe_of("bun beef cheese beef cheese", swaps: swaps))
    group.publish("soho", ["double"])
    expect listed(menu_at("soho", "free_of=milk").only_with_swap) == "double(no-cheese)"
  })
}
