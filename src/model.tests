// Makes random changes to the real server and to a slow, plain model of SPEC.md and NOTES.md, and
// compares what diners and chefs see after each. The model shares no code with the server.
import json
import random { Rng }
import server/scenarios { anonymous, kill, start }
import ./scenes { Group, menu_of, open_group, recipe_of, swap_of, with_server }

const branches: List<Text> = ["soho", "leeds"]
const ingredients: List<Text> = ["a", "b", "c", "d", "e"]  // These name products too.
const recipes: List<Text> = ["@p", "@q", "@r", "@s", "@t"]
const risks: List<Text> = ["free_of", "unknown", "may_contain", "contains"]

// No supplier lists lupin here, so it stands for the other nine too.
const allergens: List<Text> = ["eggs", "fish", "milk", "soya", "lupin"]

// A position in `risks` for each of `allergens`.
type Levels = List<Int>

// Each recipe has one swap, which replaces its first part with `instead`.
data Written { parts: List<Text>, instead: Text, is_fried: Bool }
data Vat { oil: Text, foods: List<Text> }
data Served { recipe: Text, is_swapped: Bool, levels: Levels, is_live: Bool = true }

type Model {
  products: Map<Text, Levels> = Map(),
  bought: Map<(Text, Text), Text> = Map(),  // by branch, or "" for the group, and ingredient
  recipes: Map<Text, Written> = Map(),
  vats: Map<(Text, Text), Vat> = Map(),  // by branch and id
  menus: Map<Text, List<Served>> = Map(),
}

// The ingredients and recipes in these parts, at any depth.
fn Model.unpack(self, parts: [Text]) -> Set<Text> {
  var found = Set.of(parts)
  for part in parts {
    if @recipes.get(part) is some(recipe) { found.add_all(@unpack(recipe.parts)) }
  }

  found
}

fn Model.leads_to(self, recipe: Written, goal: Str) -> Bool {
  (recipe.parts + [recipe.instead]).any(part => {
    part == goal or (@recipes.get(part) is some(inner) and @leads_to(inner, goal))
  })
}

fn Model.contents(self, recipe: Str, is_swapped: Bool) -> Set<Text> {
  Written { parts, instead, .. } = @recipes[recipe]
  var found =
    @unpack(if is_swapped { parts.filter(part => part != parts[0]) + [instead] } else { parts })
  found.add(recipe)
  found
}

fn Model.vats_for(self, branch: Str, foods: Set<Text>) -> List<Vat> {
  @vats.filter_map(((at, _), vat) => if at == branch and vat.foods.any(food => foods.has(food)) {
    some(vat)
  } else {
    none
  })
}

fn Model.lacks_fryer(self, branch: Str, food: Str) -> Bool {
  @recipes.get(food)?.is_fried == true and @vats_for(branch, Set.of([Text(food)])).is_empty()
}

fn Model.own_level(self, branch: Str, food: Str, allergen: Int) -> Int {
  if @recipes.has(food) {
    return if @lacks_fryer(branch, food) { 1 } else { 0 }
  }

  product = (@bought.get((branch, food)) else @bought.get(("", food))) else return 1
  @products[product][allergen]
}

fn Model.levels(self, branch: Str, recipe: Str, is_swapped: Bool) -> Levels {
  var eaten = @contents(recipe, is_swapped)
  for vat in @vats_for(branch, eaten) { eaten.add(vat.oil) }

  var touched = copy eaten
  for _ in 0..@vats.size {
    for vat in @vats_for(branch, touched) {
      touched.add(vat.oil)
      for food in vat.foods {
        touched.add_all(@contents(food, false).union(@contents(food, true)))
      }
    }
  }

  List.filled_by(allergens.size, allergen => {
    found = touched.map(
      food => min(@own_level(branch, food, allergen), if eaten.has(food) { 3 } else { 2 })
    )
    found.max() else 0
  })
}

fn Model.can_serve(self, branch: Str, recipe: Str, is_swapped: Bool) -> Bool {
  not @contents(recipe, is_swapped).any(food => @lacks_fryer(branch, food))
}

fn Model.pull(edit self) {
  for branch in @menus.keys() {
    var menu = @menus[branch]
    for edit served in menu {
      now = @levels(branch, served.recipe, served.is_swapped)
      has_gained = any i in 0..now.size { now[i] > served.levels[i] }
      if has_gained or not @can_serve(branch, served.recipe, served.is_swapped) {
        served.is_live = false
      }
    }

    @menus[branch] = menu
  }
}

fn pick(edit rng: Rng, names: [Text]) -> Text { names[rng.below(names.size)] }

fn some_of(edit rng: Rng, names: [Text]) -> List<Text> { names.filter(_ => rng.below(3) == 0) }

fn id_of(recipe: Str) -> Text { recipe.trim_prefix("@") }

fn Model.record(edit self, group: Group, edit rng: Rng, product: Str) {
  if rng.below(10) == 0 {
    @products[product] = List.filled(allergens.size, 1)
    return group.record(product, `null`)
  }

  levels =
    allergens.map(name => if name == "lupin" { 0 } else { [0, 0, 0, 0, 0, 0, 2, 3][rng.below(8)] })
  var list = json.object()
  for level in [2, 3] {
    var named = List<Text>()
    for i, name in allergens {
      if levels[i] == level { named.push(name) }
    }

    list = list.put(risks[level], named)
  }

  group.record(product, list.finish())
  @products[product] = levels
}

fn Model.buy(edit self, group: Group, edit rng: Rng, branch: Str, ingredient: Str) {
  path = if branch == "" {
    "/ingredients/{ingredient}"
  } else {
    "/branches/{branch}/substitutions/{ingredient}"
  }

  if @bought.has((branch, ingredient)) and rng.below(3) == 0 {
    expect group.buyer.delete(path).status() == 204
    _ = @bought.swap_remove((branch, ingredient))
    return
  }

  product = pick(edit rng, ingredients)
  expect group.buyer.put(path, json.object().put("product", product).finish()).status() == 204
  @bought[(branch, ingredient)] = product
}

fn Model.draft(edit self, group: Group, edit rng: Rng, name: Str) {
  choices = ingredients + @recipes.keys()
  parts = List.filled_by(1 + rng.below(2), _ => pick(edit rng, choices))
  written = Written { parts, instead: pick(edit rng, choices), is_fried: rng.below(8) == 0 }
  swaps = [swap_of("other", parts[0], written.instead)]
  status = group.try_draft(id_of(name), recipe_of(parts.join(" "), written.is_fried, swaps))
  expect status == if @leads_to(written, name) { 409 } else { 204 }
  if status == 204 { @recipes[name] = written }
}

fn Model.fry(edit self, group: Group, edit rng: Rng, branch: Str) {
  id = pick(edit rng, ["left", "right"])
  vat = Vat { oil: pick(edit rng, ingredients), foods: some_of(edit rng, recipes) }
  group.fry(branch, id, vat.foods.map(id_of), vat.oil)
  @vats[(branch, id)] = vat
}

fn Model.publish(edit self, group: Group, edit rng: Rng, branch: Str) {
  chosen = recipes.filter(_ => rng.below(3) != 0)
  var menu = List<Served>()
  for recipe in chosen {
    for is_swapped in [false, true] {
      menu.push(Served { recipe, is_swapped, levels: @levels(branch, recipe, is_swapped) })
    }
  }

  status = group.manager.put("/branches/{branch}/publication", menu_of(chosen.map(id_of))).status()
  expect status
    == if menu.all(served => @can_serve(branch, served.recipe, served.is_swapped)) {
      204
    } else {
      409
    }

  if status == 204 { @menus[branch] = menu }
}

fn levels_in(label: json.Node) -> Levels {
  allergens.map(
    name => risks.find_where(risk => label.at(risk).json().contains(name)) else panic("unlisted")
  )
}

// The menu has just the live offers that suit the filter, each with its published label.
fn Model.check_menu(self, branch: Str, avoided: [Text]) {
  menu = @menus.get(branch) else return
  query = avoided.map(name => "free_of={name}").join("&")
  reply = json.parse(anonymous().get("/branches/{branch}/menu?{query}").body)
  var shown = Set<Served>()
  for list in ["dishes", "only_with_swap"] {
    for dish in reply.at(list).items() {
      recipe = "@{dish.at("id").text()}"
      if list == "dishes" {
        shown.add(Served { recipe, is_swapped: false, levels: levels_in(dish.at("label")) })
      }

      for swap in dish.at("swaps").items() {
        shown.add(Served { recipe, is_swapped: true, levels: levels_in(swap.at("label")) })
      }
    }
  }

  expect shown == Set.of(menu.filter(served => {
    menu.all(
      other => other.is_live
        or other.recipe != served.recipe
        or (other.is_swapped and not served.is_swapped)
    ) and every i, name in allergens { served.levels[i] == 0 or not avoided.has(name) }
  }))
}

// The label is right, and its sources add up to it.
fn Model.check_trace(self, group: Group, branch: Str, recipe: Str, is_swapped: Bool) {
  expected = @levels(branch, recipe, is_swapped)
  (path, query) =
    ("/branches/{branch}/recipes/{id_of(recipe)}", if is_swapped { "?swap=other" } else { "" })
  label = json.parse(group.chef.get("{path}/label{query}").body)
  expect levels_in(label.root()) == expected

  trace_reply = json.parse(group.chef.get("{path}/trace{query}").body)
  var total = List.filled(allergens.size, 0)
  for source in trace_reply.at("sources").items() {
    for i, level in levels_in(source.at("label")) { total[i] = max(total[i], level) }
  }

  expect total == expected
}

test "the server agrees with a plain model" with scenarios {
  set_time_limit(3m)
  var rng = random.new(u64(each(0..25))), model = Model {}
  with_server(() => {
    group = open_group()
    for name in ingredients { model.record(group, edit rng, name) }
    for name in ingredients { model.buy(group, edit rng, "", name) }
    for name in recipes { model.draft(group, edit rng, name) }

    for _ in 0..80 {
      branch = pick(edit rng, branches)
      (ingredient, recipe) = (pick(edit rng, ingredients), pick(edit rng, recipes))
      match rng.below(20) {
        0..=2 => model.record(group, edit rng, ingredient)
        3..=4 => model.buy(group, edit rng, "", ingredient)
        5..=7 => model.buy(group, edit rng, branch, ingredient)
        8..=10 => model.draft(group, edit rng, recipe)
        11..=13 => model.fry(group, edit rng, branch)
        14..=18 => model.publish(group, edit rng, branch)
        else => {
          kill()
          start([])
        }
      }

      model.pull()
      for checked in branches { model.check_menu(checked, []) }
      model.check_menu(branch, some_of(edit rng, allergens))
      model.check_trace(group, branch, recipe, rng.below(2) == 0)
    }
  })
}
