// Helpers for tests that run the real server on a simulated network, disk and clock.
import json
import server/scenarios { Reply, TestClient, anonymous, as_user, start }
import ./diners { MenuView }
import ./labels { Allergen, LabelView }
import ./main
import ./names { Id }
import ./proposals { Proposal, ProposedSwap }
import ./recipes { Part, Recipe, Swap }

// The settings that make this name the admin's.
pub fn admin_settings(name: Str = "admin") -> List<Text> {
  ["ADMIN_NAME={name}", "ADMIN_PASSWORD={name} password"]
}

pub fn with_server(scene: fn()) { scenarios.run(main.main, settings: admin_settings(), scene) }

// Restarts the server with this name in its settings for the admin.
pub fn start_as(name: Str) { start(admin_settings(name)) }

// `path` is /join or /login. Everyone's password is their name, and then " password".
pub fn send_password(path: Str, name: Str) -> Reply {
  anonymous().post(path, "name={name}&password={name}+password", :form)
}

pub fn sign_up(name: Str) -> TestClient { as_user(name).with_login(send_password("/join", name)) }

pub fn log_in(name: Str) -> TestClient { as_user(name).with_login(send_password("/login", name)) }

pub fn can_log_in(name: Str) -> Bool {
  status = send_password("/login", name).status()
  expect status is 200 | 401
  status == 200
}

pub fn must_put(client: TestClient, path: Str, body: Str) {
  expect client.put(path, body).status() == 204
}

// Signs someone up, and gives them duties.
pub fn hire(admin: TestClient, name: Str, duties: Str) -> TestClient {
  joined = send_password("/join", name)
  must_put(admin, "/staff/{joined.text_at("id")}", duties)
  as_user(name).with_login(joined)
}

// A group with two branches, soho and leeds. The manager runs both.
pub data Group { admin: TestClient, chef: TestClient, buyer: TestClient, manager: TestClient }

pub fn open_group() -> Group {
  admin = log_in("admin")
  must_put(admin, "/branches/soho", `{"name":"Soho"}`)
  must_put(admin, "/branches/leeds", `{"name":"Leeds"}`)
  Group {
    admin,
    chef: hire(admin, "chef", `{"is_chef":true}`),
    buyer: hire(admin, "buyer", `{"is_buyer":true}`),
    manager: hire(admin, "manager", `{"manages":["soho","leeds"]}`),
  }
}

// Records a product. `allergens` is its supplier's list in JSON, or `null`.
pub fn Group.record(self, product: Str, allergens: Str) {
  must_put(
    @buyer,
    "/products/{product}",
    `{"name":"A product","supplier":"Acme","allergens":` + allergens + `}`,
  )
}

// Records a product, and makes it the usual one for the ingredient of the same name.
pub fn Group.stock(self, ingredient: Str, allergens: Str) {
  @record(ingredient, allergens)
  must_put(@buyer, "/ingredients/{ingredient}", json.object().put("product", ingredient).finish())
}

pub fn Group.substitute(self, branch: Str, ingredient: Str, product: Str, until: Moment? = none) {
  var body = json.object().put("product", product)
  if until is some(end) { body = body.put("until", end) }
  must_put(@buyer, "/branches/{branch}/substitutions/{ingredient}", body.finish())
}

// Reads parts such as "flour @batter", where an @ marks a recipe.
fn parts_of(words: Str) -> List<Part> {
  words.words().map(word => if word.strip_prefix("@") is some(id) {
    Part.recipe(Id(id))
  } else {
    Part.ingredient(Id(word))
  })
}

pub fn swap_of(id: Str, remove: Str, add: Str) -> (Id, Swap) {
  (Id(id), Swap { name: "A swap", remove: parts_of(remove), add: parts_of(add) })
}

pub fn recipe_of(parts: Str, is_fried: Bool = false, swaps: [(Id, Swap)] = []) -> Recipe {
  Recipe { name: "A recipe", parts: parts_of(parts), is_fried, swaps: Map.of_pairs(swaps) }
}

pub fn Group.try_draft(self, id: Str, recipe: Recipe) -> Int {
  @chef.put("/recipes/{id}", json.encode(recipe)).status()
}

pub fn Group.draft(self, id: Str, recipe: Recipe) { expect @try_draft(id, recipe) == 204 }

// A burger with eggs two sauces down, gluten in its bun and milk in its cheese.
pub fn Group.add_burger(self) {
  for plain in ["beef", "oil", "garlic", "rice-bun"] { @stock(plain, `{"contains":[]}`) }
  @stock("egg", `{"contains":["eggs"]}`)
  @stock("bun", `{"contains":["gluten"]}`)
  @stock("cheese", `{"contains":["milk"]}`)
  @draft("mayo", recipe_of("egg oil"))
  @draft("aioli", recipe_of("@mayo garlic"))
  swaps = [swap_of("no-sauce", "@aioli", ""), swap_of("rice-bun", "bun", "rice-bun")]
  @draft("burger", recipe_of("bun beef cheese @aioli", swaps: swaps))
}

// Shortens a label's JSON. "eggs ~soya ?" contains eggs, may contain soya, and is otherwise
// unknown.
pub fn summary(label_json: Str) -> Text {
  view = json.decode<LabelView>(label_json)
  expect view.contains.size + view.may_contain.size + view.unknown.size + view.free_of.size == 14
  expect view.unknown.is_empty() or view.free_of.is_empty()

  var words = view.contains.map(allergen => "{allergen.name}")
    + view.may_contain.map(allergen => "~{allergen.name}")
  if not view.unknown.is_empty() { words.push("?") }
  words.join(" ")
}

// Chips and battered fish, which aren't in any fryer yet.
pub fn Group.add_fried_food(self) {
  for plain in ["potato", "oil", "rice-flour"] { @stock(plain, `{"contains":[]}`) }
  @stock("cod", `{"contains":["fish"]}`)
  @stock("flour", `{"contains":["gluten"]}`)
  @draft("chips", recipe_of("potato", is_fried: true))
  @draft("fish", recipe_of("cod flour", is_fried: true, swaps: [
    swap_of("rice", "flour", "rice-flour"),
  ]))
}

pub fn Group.fry(self, branch: Str, fryer: Str, recipes: [Text], oil: Str = "oil") {
  body = json.object().put("oil", oil).put("recipes", recipes).finish()
  must_put(@manager, "/branches/{branch}/fryers/{fryer}", body)
}

// Publishes these recipes, with all of their swaps.
pub fn Group.publish(self, branch: Str, recipes: [Text]) {
  must_put(@manager, "/branches/{branch}/publication", menu_of(recipes))
}

data Choice is json.Json { recipe: Text }

pub fn menu_of(recipes: [Text]) -> Text {
  json.object().put("dishes", recipes.map(recipe => Choice { recipe })).finish()
}

// Each branch fries chips in its fryer `main`, and they're free of everything. Groundnut oil is
// recorded, but nobody buys it.
pub fn Group.add_chips(self) {
  for plain in ["potato", "oil"] { @stock(plain, `{"contains":[]}`) }
  @record("groundnut", `{"contains":["peanuts"]}`)
  @draft("chips", recipe_of("potato", is_fried: true))
  for branch in ["soho", "leeds"] { @fry(branch, "main", ["chips"]) }
}

// Both branches have published a burger with two swaps, chips and a salad.
pub fn open_burger_bars() -> Group {
  group = open_group()
  group.add_chips()
  for plain in ["patty", "leaves"] { group.stock(plain, `{"contains":[]}`) }
  group.stock("bun", `{"contains":["gluten"]}`)
  group.stock("cheese", `{"contains":["milk"]}`)
  group.stock("mayo", `{"contains":["eggs"]}`)
  group.stock("dressing", `{"contains":["sesame"]}`)
  group.draft("sauce", recipe_of("mayo"))
  swaps = [swap_of("no-cheese", "cheese", ""), swap_of("no-sauce", "@sauce", "")]
  group.draft("burger", recipe_of("bun patty cheese @sauce", swaps: swaps))
  group.draft("salad", recipe_of("leaves dressing"))
  for branch in ["soho", "leeds"] { group.publish(branch, ["burger", "chips", "salad"]) }
  group
}

// The admin has every duty. Both branches have published chips.
pub fn open_chip_shops() -> Group {
  login = send_password("/login", "admin")
  admin = as_user("admin").with_login(login)
  for branch in ["soho", "leeds"] { must_put(admin, "/branches/{branch}", `{"name":"A branch"}`) }
  duties = `{"is_chef":true,"is_buyer":true,"manages":["soho","leeds"]}`
  must_put(admin, "/staff/{login.text_at("id")}", duties)

  group = Group { admin, chef: admin, buyer: admin, manager: admin }
  group.add_chips()
  for branch in ["soho", "leeds"] { group.publish(branch, ["chips"]) }
  group
}

// What a diner sees.
pub fn menu_at(branch: Str, query: Str = "") -> MenuView {
  json.decode<MenuView>(anonymous().get("/branches/{branch}/menu?{query}").body)
}

// What staff see.
pub fn Group.publication(self, branch: Str) -> Reply { @chef.get("/branches/{branch}/publication") }

// The entries in a page of pulls, as "soho/burger".
pub fn listed_pulls(page: Reply) -> List<Text> {
  List.filled_by(page.int_at("pulls.size"), i => {
    "{page.text_at("pulls.{i}.branch")}/{page.text_at("pulls.{i}.dish.id")}"
  })
}

// A list of allergens, as "mustard soya".
pub fn names_at(reply: Reply, path: Str) -> Text {
  json.decode<List<Text>>(reply.json_at(path)).join(" ")
}

// The reverse of `summary`. Each list is in the order of the words.
fn label_of(words: Str) -> LabelView {
  contains = words.words().filter_map(word => Allergen.from_name(word))
  may_contain = words.words().filter_map(word => Allergen.from_name(try word.strip_prefix("~")))
  rest = Allergen.all.filter(allergen => not (contains + may_contain).has(allergen))
  if words.has('?') {
    LabelView { contains, may_contain, unknown: rest, free_of: [] }
  } else {
    LabelView { contains, may_contain, unknown: [], free_of: rest }
  }
}

// Each swap is an id and a label.
pub fn proposal_of(recipe: Str, label: Str, swaps: [(Str, Str)] = []) -> Proposal {
  Proposal {
    recipe: Id(recipe),
    label: label_of(label),
    swaps: swaps.map(((id, words)) => ProposedSwap { id: Id(id), label: label_of(words) }),
  }
}

pub fn amendment_of(publish: [Proposal], remove: [Text] = []) -> Text {
  json.object().put("publish", publish).put("remove", remove).finish()
}

pub fn Group.amend(self, branch: Str, publish: [Proposal], remove: [Text] = []) {
  expect @manager.post("/branches/{branch}/amendments", amendment_of(publish, remove)).status()
    == 204
}
