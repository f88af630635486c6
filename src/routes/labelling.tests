import server/scenarios
import /src/scenes { Group, open_chip_shops, open_group, recipe_of, summary, swap_of, with_server }

with scenarios

fn label(group: Group, branch: Str, recipe: Str, swap: Str = "") -> Text {
  summary(group.chef.get("/branches/{branch}/recipes/{recipe}/label?swap={swap}").body)
}

test "a label follows sauces into sauces, with each branch's own products" {
  with_server(() => {
    group = open_group()
    group.add_burger()
    group.record("peanut-oil", `{"contains":["peanuts"],"may_contain":["soya"]}`)
    group.substitute("soho", "oil", "peanut-oil")

    expect label(group, "leeds", "burger") == "eggs gluten milk"
    expect label(group, "soho", "burger") == "eggs gluten milk peanuts ~soya"
    expect label(group, "soho", "burger", swap: "no-sauce") == "gluten milk"
    expect label(group, "leeds", "burger", swap: "rice-bun") == "eggs milk"

    for path in [
      "york/recipes/burger/label", "soho/recipes/pie/label", "soho/recipes/burger/label?swap=odd",
    ] {
      expect group.chef.get("/branches/{path}").status() == 404
    }
  })
}

test "a swap doesn't remove an allergen that another part has too" {
  with_server(() => {
    group = open_group()
    group.add_burger()
    group.stock("beef", `{"contains":["gluten"]}`)
    expect label(group, "soho", "burger", swap: "rice-bun") == "eggs gluten milk"
  })
}

test "a dish is unknown if a product has no list, an ingredient no product, or a fried part no fryer" {
  with_server(() => {
    group = open_group()
    group.add_burger()
    group.stock("stock-cube", `null`)
    group.draft("chips", recipe_of("beef", is_fried: true))
    for doubtful in ["stock-cube", "misspelled", "@chips"] {
      group.draft("gravy", recipe_of("{doubtful} egg"))
      group.draft("pie", recipe_of("@gravy beef", swaps: [swap_of("dry", "@gravy", "")]))
      expect label(group, "soho", "pie") == "eggs ?"
      expect label(group, "soho", "pie", swap: "dry") == ""
    }
  })
}

test "foods that share a fryer may contain each other's allergens, at that branch only" {
  with_server(() => {
    group = open_group()
    group.add_fried_food()
    group.draft("side", recipe_of("@chips", swaps: [swap_of("boiled", "@chips", "potato")]))
    group.fry("soho", "main", ["chips", "fish"])
    group.fry("leeds", "left", ["chips"])
    group.fry("leeds", "right", ["fish"])

    expect label(group, "soho", "side") == "~fish ~gluten"
    expect label(group, "soho", "side", swap: "boiled") == ""
    expect label(group, "leeds", "side") == ""

    // Even without its flour, the fish goes in the oil that the usual batter does.
    expect label(group, "leeds", "fish", swap: "rice") == "fish ~gluten"
  })
}

test "a fryer passes on its oil, what swaps put in it, and what's unknown" {
  with_server(() => {
    group = open_group()
    group.add_fried_food()
    group.stock("peanut-oil", `{"contains":["peanuts"]}`)
    group.stock("rice-flour", `{"contains":["soya"]}`)
    group.fry("soho", "main", ["chips", "fish"], oil: "peanut-oil")
    expect label(group, "soho", "chips") == "peanuts ~fish ~gluten ~soya"

    group.stock("cod", `null`)
    expect label(group, "soho", "chips") == "peanuts ~gluten ~soya ?"

    group.fry("leeds", "main", ["chips"], oil: "unbought")
    expect label(group, "leeds", "chips") == "?"
  })
}

test "traces travel from fryer to fryer, in food that's fried twice" {
  with_server(() => {
    group = open_group()
    group.add_fried_food()
    group.draft("hash", recipe_of("@chips", is_fried: true))
    group.draft("crisps", recipe_of("potato"))  // The fryer counts, though the chef didn't say so.
    group.fry("soho", "a", ["crisps", "hash"])
    group.fry("soho", "b", ["chips", "fish"])
    expect label(group, "soho", "crisps") == "~fish ~gluten"
  })
}

// Each source at soho, as its cause, its path and what it adds to the label.
fn sources(group: Group, recipe: Str, query: Str = "") -> List<Text> {
  found =
    json.decode<TraceView>(group.chef.get("/branches/soho/recipes/{recipe}/trace?{query}").body)
  found.sources.map(
    source => "{source.cause.name} {source.path.join(" ")} = {summary(json.encode(source.label))}"
  )
}

test "a label is traced through sauces to the product that the branch buys" {
  with_server(() => {
    group = open_group()
    group.add_burger()
    group.record("egg-oil", `{"contains":["eggs"]}`)
    group.substitute("soho", "oil", "egg-oil")
    expect sources(group, "burger", "allergen=eggs") == [
      "supplier_list recipe:aioli recipe:mayo ingredient:egg = eggs",
      "supplier_list recipe:aioli recipe:mayo ingredient:oil = eggs",
    ]
    expect sources(group, "burger", "swap=no-sauce")
      == ["supplier_list ingredient:bun = gluten", "supplier_list ingredient:cheese = milk"]
    expect sources(group, "burger", "allergen=fish").is_empty()

    mayo = group.chef.get("/branches/soho/recipes/mayo/trace")
    expect mayo.json_at("sources.0.product.is_substitute") == "false"
    expect mayo.json_at("sources.1.product")
      == `{"id":"egg-oil","name":"A product","supplier":"Acme","is_substitute":true}`
  })
}

test "a substitute is traced as one, even if it's the usual product" {
  with_server(() => {
    group = open_chip_shops()
    group.record("potato", `{"contains":["milk"]}`)
    group.substitute("soho", "potato", "potato")
    for (branch, is_substitute) in [("soho", "true"), ("leeds", "false")] {
      chips = group.chef.get("/branches/{branch}/recipes/chips/trace")
      expect chips.int_at("sources.size") == 1
      expect chips.text_at("sources.0.cause") == "supplier_list"
      expect chips.text_at("sources.0.product.id") == "potato"
      expect chips.json_at("sources.0.product.is_substitute") == is_substitute
    }
  })
}

test "a trace goes through a fryer, but not for what's really in the dish" {
  with_server(() => {
    group = open_group()
    group.add_fried_food()
    group.stock("rice-flour", `{"contains":["soya"]}`)
    group.draft("deep-0", recipe_of("flour"))
    for i in 1..6 { group.draft("deep-{i}", recipe_of("@deep-{i - 1}")) }
    group.draft("plate", recipe_of("@chips @deep-5"))
    group.fry("soho", "main", ["chips", "fish"])

    deep = "recipe:deep-5 recipe:deep-4 recipe:deep-3 recipe:deep-2 recipe:deep-1 recipe:deep-0"
    expect sources(group, "plate") == [
      "supplier_list {deep} ingredient:flour = gluten",
      "supplier_list recipe:chips frying:chips fryer:main recipe:fish ingredient:cod = ~fish",
      "supplier_list recipe:chips frying:chips fryer:main swap:fish/rice ingredient:rice-flour = ~soya",
    ]
  })
}

test "a trace says why something is unknown" {
  with_server(() => {
    group = open_group()
    group.stock("cube", `null`)
    group.draft("rissole", recipe_of("cube scraps", is_fried: true))
    expect sources(group, "rissole", "allergen=milk") == [
      "no_supplier_list ingredient:cube = ?",
      "no_product ingredient:scraps = ?",
      "no_fryer frying:rissole = ?",
    ]
  })
}

test "a long trace comes in pages" {
  with_server(() => {
    group = open_group()
    group.draft("base", recipe_of(List.filled_by(50, i => "spice-{i}").join(" ")))
    group.draft("curry", recipe_of("@base lamb"))
    expect sources(group, "curry").size == 50
    expect group.chef.get("/branches/soho/recipes/curry/trace").int_at("next") == 50
    expect sources(group, "curry", "from=50") == ["no_product recipe:base ingredient:spice-49 = ?"]
    expect sources(group, "curry", "from=99").is_empty()
    expect not group.chef.get("/branches/soho/recipes/base/trace").contains("next")
  })
}

test "a misspelled swap isn't answered with the usual dish's label" {
  with_server(() => {
    group = open_group()
    group.add_burger()
    group.draft("salad", recipe_of("garlic", swaps: [swap_of("cheesy", "", "cheese")]))
    expect label(group, "soho", "salad", swap: "cheesy") == "milk"
    expect group.chef.get("/branches/soho/recipes/salad/label?swaps=cheesy").status() == 400
  })
}
