// Makes random changes to the real server and to a slow, plain model of SPEC.md and NOTES.md, and
// compares what diners and chefs see after each. The model shares no code with the server.
import json
import random { Rng }
import server/scenarios { anonymous, checkpoint, kill, move_clock, start }
import ./scenes { Group, open_group, recipe_of, swap_of, with_server }

const branches: List<Text> = ["soho", "leeds"]
const ingredients: List<Text> = ["a", "b", "c", "d", "e"]  // These name products too.
const recipes: List<Text> = ["@p", "@q", "@r", "@s", "@t"]
const swap_ids: List<Text> = ["x", "y", "z"]
const risks: List<Text> = ["free_of", "unknown", "may_contain", "contains"]

// No supplier lists lupin here, so it stands for the other nine too.
const allergens: List<Text> = ["eggs", "fish", "milk", "soya", "lupin"]

// A position in `risks` for each of `allergens`.
type Levels = List<Int>

data Change { remove: List<Text>, add: List<Text> }
data Written { parts: List<Text>, swaps: Map<Text, Change>, is_fried: Bool }
data Vat { oil: Text, foods: List<Text> }

// A recipe with one of its swaps, or as it's written if `swap` is "".
data Order { recipe: Text, swap: Text = "" }

// `actual` is the label that it had when it was pulled, if it could still be made. `cause` is the
// kind and the id of what pulled it.
data Served {
  order: Order,
  levels: Levels,
  is_live: Bool = true,
  actual: Levels? = none,
  cause: (Text, Text)? = none,
}

// Takes parts off the plate one at a time, as a cook would.
fn Change.made_to(self, parts: [Text]) -> List<Text> {
  var plate = copy parts
  for part in @remove {
    if plate.find(part) is some(at) { _ = plate.remove(at) }
  }

  plate + @add
}

fn Change.is_pointless(self, parts: [Text]) -> Bool {
  plate = @made_to(parts)
  plate.is_empty() or plate.sorted() == parts.sorted()
}

fn Written.mentions(self) -> List<Text> { @parts + @swaps.values().flat_map(swap => swap.add) }

type Model {
  products: Map<Text, Levels> = Map(),
  bought: Map<(Text, Text), Text> = Map(),  // by branch, or "" for the group, and ingredient
  ends: Map<(Text, Text), Moment> = Map(),  // of the substitutions that have one
  recipes: Map<Text, Written> = Map(),
  vats: Map<(Text, Text), Vat> = Map(),  // by branch and id
  menus: Map<Text, List<Served>> = Map(),
  as_published: Map<Text, Map<Text, Written>> = Map(),  // the recipes, by branch
  last_edit: (Text, Text)? = none,

  // By branch and recipe, each label that the dish and its swaps have had since it was published.
  history: Map<(Text, Text), Set<(Order, Levels)>> = Map(),
}

// The ingredients and recipes in these parts, at any depth.
fn Model.unpack(self, parts: [Text]) -> Set<Text> {
  var found = Set.of(parts)
  for part in parts {
    if @recipes.get(part) is some(recipe) { found.add_all(@unpack(recipe.parts)) }
  }

  found
}

fn Model.leads_to(self, recipe: Written, goal: Str) -> Bool {
  recipe.mentions().any(part => {
    part == goal or (@recipes.get(part) is some(inner) and @leads_to(inner, goal))
  })
}

fn Model.parts_of(self, order: Order) -> List<Text> {
  Written { parts, swaps, .. } = @recipes[order.recipe]
  swaps.get(order.swap)?.made_to(parts) else parts
}

fn Model.contents(self, order: Order) -> Set<Text> {
  var found = @unpack(@parts_of(order))
  found.add(order.recipe)
  found
}

fn Model.orders_for(self, recipe: Str) -> List<Order> {
  [Order { recipe }] + @recipes[recipe].swaps.keys().map(swap => Order { recipe, swap })
}

fn Model.vats_for(self, branch: Str, foods: Set<Text>) -> List<Vat> {
  @vats.filter_map(((at, _), vat) => if at == branch and vat.foods.any(food => foods.has(food)) {
    some(vat)
  } else {
    none
  })
}

fn Model.lacks_fryer(self, branch: Str, food: Str) -> Bool {
  @recipes.get(food)?.is_fried == true and @vats_for(branch, Set.of([Text(food)])).is_empty()
}

fn Model.product_for(self, branch: Str, ingredient: Str) -> Text? {
  @bought.get((branch, ingredient)) else @bought.get(("", ingredient))
}

fn all_at(level: Int) -> Levels { List.filled(allergens.size, level) }

fn Model.own_levels(self, branch: Str, food: Str) -> Levels {
  if @recipes.has(food) {
    return all_at(if @lacks_fryer(branch, food) { 1 } else { 0 })
  }

  @products[@product_for(branch, food) else return all_at(1)]
}

// Each food that adds to the label, and what it adds.
fn Model.sources(self, branch: Str, order: Order) -> Map<Text, Levels> {
  var eaten = @contents(order)
  for vat in @vats_for(branch, eaten) { eaten.add(vat.oil) }

  var touched = copy eaten
  for _ in 0..@vats.size {
    for vat in @vats_for(branch, touched) {
      touched.add(vat.oil)
      for fried in vat.foods.flat_map(food => @orders_for(food)) {
        touched.add_all(@contents(fried))
      }
    }
  }

  var found = Map<Text, Levels>()
  for food in touched {
    levels = @own_levels(branch, food).map(level => min(level, if eaten.has(food) { 3 } else { 2 }))
    if levels != all_at(0) { found[food] = levels }
  }

  found
}

fn Model.levels(self, branch: Str, order: Order) -> Levels {
  sources = @sources(branch, order).values()
  List.filled_by(allergens.size, allergen => sources.map(levels => levels[allergen]).max() else 0)
}

fn Model.can_serve(self, branch: Str, order: Order) -> Bool {
  @orders_for(order.recipe).has(order)
    and not @contents(order).any(food => @lacks_fryer(branch, food))
}

fn Model.is_as_published(self, branch: Str, order: Order) -> Bool {
  was = @as_published[branch][order.recipe].swaps.get(order.swap) else return true
  now = @recipes[order.recipe].swaps[order.swap]
  now.remove.sorted() == was.remove.sorted() and now.add.sorted() == was.add.sorted()
}

fn Model.pull(edit self) {
  for branch in @menus.keys() {
    var menu = @menus[branch]
    for edit served in menu {
      if not @can_serve(branch, served.order) {
        if served.is_live { served.cause = @last_edit }
        served.is_live = false
        continue
      }

      now = @levels(branch, served.order)
      @history[(branch, served.order.recipe)].add((served.order, now))
      if not served.is_live { continue }

      is_false = any i in 0..now.size { now[i] > served.levels[i] }
      if is_false or not @is_as_published(branch, served.order) {
        served.is_live = false
        served.actual = now
        served.cause = @last_edit
      }
    }

    @menus[branch] = menu
  }
}

fn pick(edit rng: Rng, names: [Text]) -> Text { names[rng.below(names.size)] }

fn some_of(edit rng: Rng, names: [Text]) -> List<Text> { names.filter(_ => rng.below(3) == 0) }

fn id_of(recipe: Str) -> Text { recipe.trim_prefix("@") }

fn Model.record(edit self, group: Group, edit rng: Rng, product: Str) {
  @last_edit = ("product", product)
  if rng.below(10) == 0 {
    @products[product] = all_at(1)
    return group.record(product, `null`)
  }

  levels =
    allergens.map(name => if name == "lupin" { 0 } else { [0, 0, 0, 0, 0, 0, 2, 3][rng.below(8)] })
  var list = json.object()
  for level in [2, 3] {
    var named = List<Text>()
    for i, name in allergens {
      if levels[i] == level { named.push(name) }
    }

    list = list.put(risks[level], named)
  }

  group.record(product, list.finish())
  @products[product] = levels
}

fn deletion_status(exists: Bool, is_in_use: Bool) -> Int {
  if not exists { 404 } else if is_in_use { 409 } else { 204 }
}

fn Model.delete_product(edit self, group: Group, product: Str) {
  status = group.buyer.delete("/products/{product}").status()
  expect status == deletion_status(@products.has(product), @bought.values().has(product))
  if status == 204 { _ = @products.swap_remove(product) }
}

fn Model.has_heard_of(self, ingredient: Str) -> Bool {
  @bought.has(("", ingredient))
    or @recipes.any((_, recipe) => recipe.mentions().has(ingredient))
    or @vats.any((_, vat) => vat.oil == ingredient)
}

data Bought is json.Json { ingredient: Text? = none, product: Text, until: Moment? }

// Substitutions end on the hour, and a run takes minutes, so only `pass_hours` ends any.
fn this_hour() -> Moment { Moment.from_ms(checkpoint().at).round_down(1h) }

fn Model.buy(edit self, group: Group, edit rng: Rng, branch: Str, ingredient: Str) {
  @last_edit = (if branch == "" { "ingredient" } else { "substitution" }, ingredient)
  path = if branch == "" {
    "/ingredients/{ingredient}"
  } else {
    "/branches/{branch}/substitutions/{ingredient}"
  }

  if @bought.has((branch, ingredient)) and rng.below(3) == 0 {
    expect group.buyer.delete(path).status() == 204
    _ = @bought.swap_remove((branch, ingredient))
    _ = @ends.swap_remove((branch, ingredient))
    return
  }

  product = pick(edit rng, ingredients)
  until = if branch != "" and rng.below(3) > 0 {
    some(this_hour() + 1h * (1 + rng.below(3)))
  } else {
    none
  }

  reply = group.buyer.put(path, json.encode(Bought { product, until }))
  if branch != "" and not @has_heard_of(ingredient) {
    expect reply.status() == 400 and reply.text_at("field") == "ingredient"
  } else if not @products.has(product) {
    expect reply.status() == 400 and reply.text_at("field") == "product"
  } else {
    expect reply.status() == 204
    @bought[(branch, ingredient)] = product
    _ = @ends.swap_remove((branch, ingredient))
    if until is some(end) { @ends[(branch, ingredient)] = end }
  }
}

// Ends the substitutions one at a time, as if a buyer had deleted each when it was due.
fn Model.pass_hours(edit self, hours: Int, is_stopped: Bool) {
  if is_stopped { kill() }
  move_clock(1h * hours)
  if is_stopped { start([]) }

  earlier = @menus
  for key in @ends.keys()
      .filter(key => @ends[key] <= this_hour())
      .sorted_by(key => (@ends[key], key)) {
    _ = @ends.swap_remove(key)
    _ = @bought.swap_remove(key)
    @last_edit = ("substitution", key.1)
    @pull()
  }

  // But `actual` is the label once they're all over.
  for branch, menu in earlier {
    for i, was in menu {
      if was.is_live and not @menus[branch][i].is_live {
        @menus[branch][i].actual = @levels(branch, was.order)
      }
    }
  }
}

fn Model.check_substitutions(self, group: Group, branch: Str) {
  expected = ingredients.filter_map(ingredient => Bought {
    ingredient,
    product: try @bought.get((branch, ingredient)),
    until: @ends.get((branch, ingredient)),
  })

  expect group.chef.get("/branches/{branch}/substitutions").json_at("ingredients")
    == json.encode(expected)
}

// Half of the time only the swaps change, so that a dish often outlasts one of them.
fn Model.draft(edit self, group: Group, edit rng: Rng, name: Str) {
  @last_edit = ("recipe", id_of(name))
  choices = ingredients + @recipes.keys()
  var written = if @recipes.get(name) is some(known) and rng.below(2) == 0 {
    known
  } else {
    parts = List.filled_by(1 + rng.below(3), _ => pick(edit rng, choices))
    Written { parts, swaps: Map(), is_fried: rng.below(8) == 0 }
  }

  for id in swap_ids {
    match rng.below(5) {
      0 => _ = written.swaps.swap_remove(id)
      1 => {}
      2 => if edit written.swaps.get(id) is some(swap) { swap.touch_up(edit rng) }
      else => written.swaps[id] = pick_change(edit rng, written.parts, choices)
    }
  }

  swaps = written.swaps.map((id, swap) => swap_of(id, swap.remove.join(" "), swap.add.join(" ")))
  recipe = recipe_of(written.parts.join(" "), written.is_fried, swaps)
  status = group.try_draft(id_of(name), recipe)
  has_bad_swap = written.swaps.any((_, swap) => swap.is_pointless(written.parts))
  expect status == if has_bad_swap { 400 } else if @leads_to(written, name) { 409 } else { 204 }
  if status == 204 { @recipes[name] = written }
}

// It may only add, only remove, or put back what it removes, but it leaves something to serve.
fn pick_change(edit rng: Rng, parts: [Text], choices: [Text]) -> Change {
  remove = parts.filter(_ => rng.below(2) == 0)
  least = if remove.is_empty() or remove.size == parts.size { 1 } else { 0 }
  Change { remove, add: List.filled_by(least + rng.below(2), _ => pick(edit rng, choices)) }
}

// These seldom change a label: another order, another helping, or putting back part of a removal.
fn Change.touch_up(edit self, edit rng: Rng) {
  @remove.reverse()
  @add.reverse()
  match rng.below(5) {
    0 => @remove = @remove + @remove.first_items(1)
    1 => @add = @add + @add.first_items(1)
    2 => @add = @add + @remove.first_items(1)
    else => {}
  }
}

fn Model.delete_recipe(edit self, group: Group, name: Str) {
  is_in_use = @recipes.any((_, recipe) => recipe.mentions().has(name))
    or @vats.any((_, vat) => vat.foods.has(name))
    or @menus.any((_, menu) => menu.any(served => served.order.recipe == name))
  status = group.chef.delete("/recipes/{id_of(name)}").status()
  expect status == deletion_status(@recipes.has(name), is_in_use)
  if status == 204 { _ = @recipes.swap_remove(name) }
}

fn Model.fry(edit self, group: Group, edit rng: Rng, branch: Str) {
  id = pick(edit rng, ["left", "right"])
  @last_edit = ("fryer", id)
  if @vats.has((branch, id)) and rng.below(3) == 0 {
    expect group.manager.delete("/branches/{branch}/fryers/{id}").status() == 204
    _ = @vats.swap_remove((branch, id))
    return
  }

  vat = Vat { oil: pick(edit rng, ingredients), foods: some_of(edit rng, @recipes.keys()) }
  group.fry(branch, id, vat.foods.map(id_of), vat.oil)
  @vats[(branch, id)] = vat
}

fn Model.note_published(edit self, branch: Str, recipe: Str) {
  @as_published.get_or_insert(branch, Map())[recipe] = @recipes[recipe]
  @history[(branch, recipe)] = Set()
}

data Choice is json.Json { recipe: Text, swaps: List<Text>? }

fn Model.publish(edit self, group: Group, edit rng: Rng, branch: Str) {
  var choices = List<Choice>(), orders = List<Order>()
  for recipe, written in @recipes {
    if rng.below(3) == 0 { continue }
    swaps = if rng.below(2) == 0 { none } else { some(some_of(edit rng, written.swaps.keys())) }
    choices.push(Choice { recipe: id_of(recipe), swaps })
    orders.append(
      @orders_for(recipe).filter(order => order.swap == "" or swaps?.has(order.swap) != false)
    )
  }

  body = json.object().put("dishes", choices).finish()
  status = group.manager.put("/branches/{branch}/publication", body).status()
  expect status == if orders.all(order => @can_serve(branch, order)) { 204 } else { 409 }
  if status == 204 {
    @menus[branch] = orders.map(order => Served { order, levels: @levels(branch, order) })
    for order in orders { @note_published(branch, order.recipe) }
  }
}

data SentSwap is json.Json { id: Text, label: Map<Text, List<Text>> }
data SentDish is json.Json { recipe: Text, label: Map<Text, List<Text>>, swaps: List<SentSwap> }

const other_allergens =
  "celery crustaceans gluten molluscs mustard peanuts sesame sulphites tree_nuts"

fn label_for(levels: Levels) -> Map<Text, List<Text>> {
  var label = Map.of(risks, risk => (risk, List<Text>()))
  for i, name in allergens { label[risks[levels[i]]].push(name) }
  for name in other_allergens.words() { label[risks[levels[allergens.size - 1]]].push(name) }
  label
}

// The dish comes first in `offers`, and then its swaps.
fn proposal_for(offers: [Served]) -> SentDish {
  SentDish {
    recipe: id_of(offers[0].order.recipe),
    label: label_for(offers[0].levels),
    swaps: offers[1..].map(swap => SentSwap { id: swap.order.swap, label: label_for(swap.levels) }),
  }
}

// A dish and some of its swaps. Now and then, a label is wrong about one allergen.
fn Model.pick_offers(self, edit rng: Rng, branch: Str, recipe: Str) -> List<Served> {
  @orders_for(recipe).filter(order => order.swap == "" or rng.below(3) > 0).map(order => {
    var levels = @levels(branch, order)
    if rng.below(12) == 0 { levels[rng.below(levels.size)] = rng.below(risks.size) }
    Served { order, levels }
  })
}

fn Model.amend(edit self, group: Group, edit rng: Rng, branch: Str) {
  published = some_of(edit rng, @recipes.keys()).reversed()
  removed = some_of(edit rng, some_of(edit rng, @recipes.keys()))
  dishes = published.map(recipe => @pick_offers(edit rng, branch, recipe))
  body = json.object()
    .put("publish", dishes.map(offers => proposal_for(offers)))
    .put("remove", removed.map(id_of))
    .finish()
  reply = group.manager.post("/branches/{branch}/amendments", body)

  menu = @menus.get(branch) else {
    expect reply.status() == 404
    return
  }

  listed = Set.of(menu.map(served => served.order.recipe)).keys()
  sent = dishes.flat_map(offers => offers)
  if (published + removed).is_empty()
      or removed.any(id => published.has(id) or not listed.has(id)) {
    expect reply.status() == 400
  } else if sent.any(served => not @can_serve(branch, served.order)) {
    expect reply.status() == 409 and reply.text_at("error") == "no_fryer"
  } else if sent.any(served => served.levels != @levels(branch, served.order)) {
    expect reply.status() == 409 and reply.text_at("error") == "label_changed"
  } else {
    expect reply.status() == 204
    @menus[branch] = Set.of(listed + published)
      .keys()
      .filter(id => not removed.has(id))
      .flat_map(id => {
        if published.has(id) { offers_of(sent, id) } else { offers_of(menu, id) }
      })

    for id in published { @note_published(branch, id) }
  }
}

fn offers_of(menu: [Served], recipe: Str) -> List<Served> {
  menu.filter(served => served.order.recipe == recipe)
}

fn levels_in(label: json.Node) -> Levels {
  allergens.map(
    name => risks.find_where(risk => label.at(risk).json().contains(name)) else panic("unlisted")
  )
}

fn named_in(list: json.Node) -> List<Bool> { allergens.map(name => list.json().contains(name)) }

// Staff see every offer that was published, and the label that each pulled one had by then.
fn Model.check_publication(self, group: Group, branch: Str) {
  menu = @menus.get(branch) else return
  reply = json.parse(group.manager.get("/branches/{branch}/publication").body)
  var found = List<Served>()
  for dish in reply.at("dishes").items() { found.append(offers_in(dish, "id")) }
  expect found == menu
}

// A dish and its swaps. Its recipe is in the field `id_field`.
fn offers_in(dish: json.Node, id_field: Str) -> List<Served> {
  recipe = "@{dish.at(id_field).text()}"
  var found: List<Served> = [served_in(dish, Order { recipe })]
  for swap in dish.at("swaps").items() {
    found.push(served_in(swap, Order { recipe, swap: swap.at("id").text() }))
  }

  found
}

// An entry in the list of pulls. The last three are empty if the dish can't be made.
data Entry {
  branch: Text,
  dish: List<Served>,
  proposal: List<Served> = [],
  adds: List<Bool> = [],
  drops: List<Bool> = [],
}

fn Model.entry_for(self, branch: Str, dish: [Served]) -> Entry {
  var entry = Entry { branch, dish }
  if not @can_serve(branch, dish[0].order) { return entry }

  entry.adds = allergens.map(_ => false)
  entry.drops = allergens.map(_ => false)
  for served in dish.filter(served => @can_serve(branch, served.order)) {
    levels = @levels(branch, served.order)
    entry.proposal.push(Served { order: served.order, levels })
    history = @history[(branch, served.order.recipe)]
    for i, level in levels {
      if level > served.levels[i] { entry.adds[i] = true }
      if level < served.levels[i]
          or history.any(((order, was)) => order == served.order and level < was[i]) {
        entry.drops[i] = true
      }
    }
  }

  entry
}

fn entry_in(entry: json.Node) -> Entry {
  found = Entry { branch: entry.at("branch").text(), dish: offers_in(entry.at("dish"), "id") }
  if entry.at("proposal").at("recipe").opt_text() is none { return found }
  Entry {
    ..found,
    proposal: offers_in(entry.at("proposal"), "recipe"),
    adds: named_in(entry.at("adds")),
    drops: named_in(entry.at("drops")),
  }
}

fn Model.expected_pulls(self) -> List<Entry> {
  @menus.keys().sorted().flat_map(branch => {
    dishes = @menus[branch].group_by(served => served.order.recipe).values()
    dishes
      .filter(dish => dish.any(served => not served.is_live))
      .map(dish => @entry_for(branch, dish))
  })
}

fn Model.check_pulls(self, group: Group) {
  var found = List<Entry>(), from = ""
  loop {
    page = json.parse(group.chef.get("/pulls?limit=3&from={from}").body)
    for entry in page.at("pulls").items() { found.push(entry_in(entry)) }
    from = page.at("next").opt_text() else break
  }

  expect found == @expected_pulls()
}

// Sends back the first proposal in the list, byte for byte.
fn Model.accept_proposal(edit self, group: Group) {
  entries = @expected_pulls()
  at = entries.find_where(entry => not entry.proposal.is_empty()) else return
  Entry { branch, proposal, .. } = entries[at]
  body = `{"publish":[` + group.chef.get("/pulls").json_at("pulls.{at}.proposal") + "]}"
  expect group.manager.post("/branches/{branch}/amendments", body).status() == 204

  recipe = proposal[0].order.recipe
  dishes = @menus[branch].group_by(served => served.order.recipe)
  @menus[branch] = dishes.keys().flat_map(id => if id == recipe { proposal } else { dishes[id] })
  @note_published(branch, recipe)
}

fn served_in(offer: json.Node, order: Order) -> Served {
  pulled = offer.at("pulled")
  cause = pulled.at("cause")
  Served {
    order,
    levels: levels_in(offer.at("label")),
    is_live: pulled.at("at").opt_text() is none,
    actual: if pulled.json().contains("actual") { levels_in(pulled.at("actual")) } else { none },
    cause: cause.at("kind").opt_text().map(kind => (kind, cause.at("id").text())),
  }
}

// What a diner is told of an offer. Only a swap has `removes` and `adds`.
data Shown { list: Text, served: Served, removes: List<Bool> = [], adds: List<Bool> = [] }

fn Served.suits(self, avoided: [Text]) -> Bool {
  @is_live and every i, name in allergens { @levels[i] == 0 or not avoided.has(name) }
}

fn expected_in(list: Str, menu: [Served], avoided: [Text]) -> List<Shown> {
  var expected = List<Shown>()
  for dish in menu.filter(served => served.order.swap == "" and served.is_live) {
    swaps = menu.filter(
      swap => swap.order.recipe == dish.order.recipe and swap != dish and swap.suits(avoided)
    )
    if dish.suits(avoided) != (list == "dishes") { continue }
    if swaps.is_empty() and not dish.suits(avoided) { continue }

    expected.push(Shown { list, served: dish })
    for swap in swaps {
      expected.push(Shown {
        list,
        served: swap,
        removes: List.filled_by(allergens.size, i => swap.levels[i] == 0 and dish.levels[i] > 0),
        adds: List.filled_by(allergens.size, i => swap.levels[i] > dish.levels[i]),
      })
    }
  }

  expected
}

// The menu has just the live offers that suit the filter, each with its published label.
fn Model.check_menu(self, branch: Str, avoided: [Text]) {
  menu = @menus.get(branch) else return
  query = avoided.map(name => "free_of={name}").join("&")
  reply = json.parse(anonymous().get("/branches/{branch}/menu?{query}").body)
  for list in ["dishes", "only_with_swap"] {
    var shown = List<Shown>()
    for dish in reply.at(list).items() {
      recipe = "@{dish.at("id").text()}"
      shown.push(Shown { list, served: served_in(dish, Order { recipe }) })
      for swap in dish.at("swaps").items() {
        shown.push(Shown {
          list,
          served: served_in(swap, Order { recipe, swap: swap.at("id").text() }),
          removes: named_in(swap.at("removes")),
          adds: named_in(swap.at("adds")),
        })
      }
    }

    expect shown == expected_in(list, menu, avoided)
  }
}

fn step_for(food: Str) -> Text {
  if food.starts_with("@") { "recipe:{id_of(food)}" } else { "ingredient:{food}" }
}

fn Model.first_steps(self, order: Order) -> List<Text> {
  @parts_of(order).map(step_for) + ["frying:{id_of(order.recipe)}"]
}

// What may follow this step in a trace's path.
fn Model.steps_after(self, branch: Str, step: Str) -> List<Text> {
  (kind, rest) = step.cut(':')
  id = rest else panic("a step has a kind")
  match kind {
    "recipe" => @first_steps(Order { recipe: "@{id}" })
    "frying" => @vats.keys()
      .filter(key => key.0 == branch and @vats[key].foods.has("@{id}"))
      .flat_map(key => ["fryer:{key.1}", "ingredient:{@vats[key].oil}"])
    "fryer" => @vats[(branch, id)].foods.flat_map(food => @orders_for(food)).map(order => {
      if order.swap == "" {
        step_for(order.recipe)
      } else {
        "swap:{id_of(order.recipe)}/{order.swap}"
      }
    })
    "swap" => {
      (recipe, swap) = id.cut('/')
      @recipes["@{recipe}"].swaps[swap else ""].add.map(step_for)
    }
    else => []
  }
}

// Returns the food that the source's path ends at, which every step has to lead to.
fn Model.check_path(self, branch: Str, order: Order, source: json.Node) -> Text {
  var allowed = @first_steps(order), last = ""
  for step in source.at("path").items() {
    last = step.text()
    expect allowed.has(last)
    allowed = @steps_after(branch, last)
  }

  // Only traces come through a fryer.
  if source.at("path").json().contains("fryer:") { expect not levels_in(source.at("label")).has(3) }
  last.replace("ingredient:", "").replace("frying:", "@")
}

fn Model.check_cause(self, branch: Str, food: Str, source: json.Node) {
  product = @product_for(branch, food)
  expect source.at("product").at("id").opt_text() == product
  expect source.at("product").at("is_substitute").opt_bool()
    == product.map(_ => @bought.has((branch, food)))
  expect source.at("cause").text()
    == if @recipes.has(food) {
      "no_fryer"
    } else if product is none {
      "no_product"
    } else if @own_levels(branch, food) == all_at(1) {
      "no_supplier_list"
    } else {
      "supplier_list"
    }
}

// The label is right, and its trace has each source once, with its product and a real path to it.
fn Model.check_trace(self, group: Group, branch: Str, order: Order, allergen: Int?) {
  path = "/branches/{branch}/recipes/{id_of(order.recipe)}"
  label = json.parse(group.chef.get("{path}/label?swap={order.swap}").body)
  expect levels_in(label.root()) == @levels(branch, order)

  query = "swap={order.swap}&allergen={allergen.map(i => allergens[i]) else ""}"
  reply = json.parse(group.chef.get("{path}/trace?{query}").body)
  var found = Map<Text, Levels>()
  for source in reply.at("sources").items() {
    food = @check_path(branch, order, source)
    @check_cause(branch, food, source)
    expect found.put(food, levels_in(source.at("label"))) is none
  }

  var expected = @sources(branch, order)
  if allergen is some(i) { expected.retain((_, levels) => levels[i] > 0) }
  expect found == expected
}

// With so few ingredients, the next test seldom has one that nothing names. This starts with none.
test "a substitution is saved just when the model knows its ingredient" with scenarios {
  var rng = random.new(u64(each(0..10))), model = Model {}
  with_server(() => {
    group = open_group()
    for name in ingredients { model.record(group, edit rng, name) }
    for _ in 0..20 {
      match rng.below(4) {
        0 => model.buy(group, edit rng, "", pick(edit rng, ingredients))
        1 => model.draft(group, edit rng, recipes[0])
        2 => model.fry(group, edit rng, pick(edit rng, branches))
        else => model.delete_recipe(group, recipes[0])
      }

      for name in ingredients { model.buy(group, edit rng, pick(edit rng, branches), name) }
    }
  })
}

test "the server agrees with a plain model" with scenarios {
  set_time_limit(3m)
  var rng = random.new(u64(each(0..25))), model = Model {}
  with_server(() => {
    group = open_group()
    for name in ingredients { model.record(group, edit rng, name) }
    for name in ingredients { model.buy(group, edit rng, "", name) }
    for name in recipes { model.draft(group, edit rng, name) }

    for _ in 0..137 {
      branch = pick(edit rng, branches)
      (ingredient, recipe) = (pick(edit rng, ingredients), pick(edit rng, recipes))
      match rng.below(34) {
        0..=2 => model.record(group, edit rng, ingredient)
        3..=4 => model.buy(group, edit rng, "", ingredient)
        5..=7 => model.buy(group, edit rng, branch, ingredient)
        8..=11 => model.draft(group, edit rng, recipe)
        12..=14 => model.fry(group, edit rng, branch)
        15..=19 => model.publish(group, edit rng, branch)
        20..=21 => model.delete_product(group, ingredient)
        22..=23 => model.delete_recipe(group, recipe)
        24..=27 => model.amend(group, edit rng, branch)
        28..=29 => model.accept_proposal(group)
        30..=32 => model.pass_hours(1 + rng.below(2), is_stopped: rng.below(2) == 0)
        else => {
          kill()
          start([])
        }
      }

      model.pull()
      for checked in branches {
        model.check_publication(group, checked)
        model.check_menu(checked, [])
        model.check_substitutions(group, checked)
      }

      model.check_pulls(group)
      model.check_menu(branch, some_of(edit rng, allergens))
      if model.recipes.has(recipe) {
        orders = model.orders_for(recipe)
        order = orders[rng.below(orders.size)]
        model.check_trace(group, branch, order, none)
        model.check_trace(group, branch, order, rng.below(allergens.size))
      }
    }
  })
}

// The test above seldom has two endings that reach the same live dish.
test "the server agrees with the model when many substitutions end at once" with scenarios {
  set_time_limit(3m)
  var rng = random.new(u64(each(0..25))), model = Model {}
  with_server(() => {
    group = open_group()
    for name in ingredients { model.record(group, edit rng, name) }
    for name in ingredients { model.buy(group, edit rng, "", name) }
    for name in recipes { model.draft(group, edit rng, name) }

    for _ in 0..2 {
      for branch in branches {
        for name in ingredients {
          model.buy(group, edit rng, branch, name)
          model.pull()
        }

        for _ in 0..2 {
          model.fry(group, edit rng, branch)
          model.pull()
        }

        model.publish(group, edit rng, branch)
      }

      model.pass_hours(3, is_stopped: rng.below(2) == 0)
      for branch in branches { model.check_publication(group, branch) }
      model.check_pulls(group)
    }
  })
}
