// Starts the server on menus whose rows are written out here, as the first release with two tables
// for them saved them. The answers are that release's, byte for byte.
import server/rules
import server/saved_state
import server/scenarios
import server/store
import ./branches { Branch, Fryer }
import ./causes { Cause }
import ./labels { Allergen, Label }
import ./main
import ./menus { Dish, Menu, Offer, Pull }
import ./products { Product }
import ./recipes { Recipes }
import ./scenes { admin_settings, hire, log_in, recipe_of }
import ./substitutions { Substitution, Substitutions }

// `State`'s tables under the names that they're saved with, and without its rules.
type Rows {
  branches: store.Table<Text, Branch> = store.Table(),
  products: store.Table<Text, Product> = store.Table(),
  usual_products: store.Table<Text, Text> = store.Table(),
  substitutions: Substitutions = store.Table(),
  recipes: Recipes = store.Table(),
  fryers: store.Table<(Text, Text), Fryer> = store.Table(),
  menus: store.Table<Text, Menu> = store.Table(),
  pulls: store.Table<Text, List<DishPulls>> = store.Table(),
}

Rows is store.Tables

Rows is saved_state.Stored {
  fn rules(_before: Rows, _after: Rows, edit _tx: saved_state.Tx) {}
}

const milk = Label.declared([:milk], [])

fn Rows.stock_kitchens(edit self) {
  for (id, label) in [("potato", milk), ("oil", Label.empty()), ("plain", Label.empty())] {
    @products.put(id, Product { name: "A product", supplier: "Acme", label })
  }

  for id in ["potato", "oil"] { @usual_products.put(id, id) }
  until = Moment.from_seconds(4_076_028_000)
  @substitutions.put(("soho", "oil"), Substitution { product: "plain", until })
  @recipes.put("chips", recipe_of("potato", is_fried: true))
  @recipes.put("mash", recipe_of("potato"))
  for branch in ["soho", "leeds"] {
    @branches.put(branch, Branch { name: "A branch" })
    @fryers.put((branch, "main"), Fryer { oil: "oil", recipes: ["chips"] })
  }
}

fn second(count: Int) -> Moment { Moment.from_seconds(count) }

fn pull_noting(strongest: [Allergen]) -> Pull {
  Pull { at: second(2), actual: milk, cause: 0, strongest: Label.declared(strongest, []) }
}

// Milk in the potato pulled the chips. Soho's oil then had peanuts for a while, and it added mash
// by an amendment, so its edition has that pull too. After that, the usual oil had soya for a
// while.
fn Rows.serve_chips(edit self) {
  chips = Offer { id: "chips", name: "A recipe", label: Label.empty() }
  causes: List<Cause> = [Cause { kind: :product, id: "potato" }]
  dishes = [Dish { usual: chips, swaps: [] }]
  @menus.put("leeds", Menu { edition: 1, published_at: second(1), dishes })
  @pulls.put("leeds", [DishPulls { usual: pull_noting([:milk, :soya]), swaps: [], causes }])

  amended = [
    Dish { usual: Offer { ..chips, pull: pull_noting([:milk, :peanuts]) }, swaps: [], causes },
    Dish { usual: Offer { id: "mash", name: "A recipe", label: milk }, swaps: [] },
  ]
  @menus.put("soho", Menu { edition: 2, published_at: second(3), dishes: amended, places: [0] })
  @pulls.put("soho", [
    DishPulls { usual: pull_noting([:milk, :peanuts, :soya]), swaps: [], causes },
    DishPulls { usual: none, swaps: [], causes: [] },
  ])
}

fn save_rows() {
  database = saved_state.Database<Rows>.new()
  with saved_state.Store = database.open() {
    database.change(rules.no_caller(), (rows, _) => {
      rows.stock_kitchens()
      rows.serve_chips()
    })
  }
}

fn main_on_saved_rows() -> u8 {
  save_rows() catch _ { return 1 }
  main.main()
}

// Each name in capitals stands for a piece that the answers repeat.
const pieces = [
  ("CHIPS", `{"id":"chips","name":"A recipe","label":PLAIN,"pulled":PULLED,"swaps":[]}`),
  ("MASH", `{"id":"mash","name":"A recipe","label":MILKY,"swaps":[]}`),
  ("PULLED", `{"at":"1970-01-01T00:00:02.000Z","actual":MILKY,"cause":CAUSE}`),
  ("CAUSE", `{"kind":"product","id":"potato"}`),
  ("REVIEW", `"proposal":{"recipe":"chips","label":MILKY,"swaps":[]},"adds":["milk"]`),
  ("LEEDS", `"edition":1,"published_at":"1970-01-01T00:00:01.000Z"`),
  ("SOHO", `"edition":2,"published_at":"1970-01-01T00:00:03.000Z"`),
  ("PLAIN", `{"contains":[],"may_contain":[],"unknown":[],"free_of":[FIRST,"milk",LAST]}`),
  ("MILKY", `{"contains":["milk"],"may_contain":[],"unknown":[],"free_of":[FIRST,LAST]}`),
  ("FIRST", `"celery","crustaceans","eggs","fish","gluten","lupin"`),
  ("LAST", `"molluscs","mustard","peanuts","sesame","soya","sulphites","tree_nuts"`),
]

const answers = [
  (
    "/pulls",
    `{"pulls":[{"branch":"leeds","dish":CHIPS,REVIEW,"drops":["soya"]},`
      + `{"branch":"soho","dish":CHIPS,REVIEW,"drops":["peanuts","soya"]}]}`,
  ),
  ("/branches/leeds/menu", `{LEEDS,"free_of":[],"dishes":[],"only_with_swap":[]}`),
  ("/branches/leeds/publication", `{LEEDS,"dishes":[CHIPS]}`),
  ("/branches/leeds/substitutions", `{"ingredients":[]}`),
  ("/branches/soho/menu", `{SOHO,"free_of":[],"dishes":[MASH],"only_with_swap":[]}`),
  ("/branches/soho/publication", `{SOHO,"dishes":[CHIPS,MASH]}`),
  (
    "/branches/soho/substitutions",
    `{"ingredients":[{"ingredient":"oil","product":"plain","until":"2099-03-01T06:00:00.000Z"}]}`,
  ),
]

test "pulls that were saved in either table, or in both, are read as they were" with scenarios {
  scenarios.run(main_on_saved_rows, settings: admin_settings(), () => {
    chef = hire(log_in("admin"), "chef", `{"is_chef":true}`)
    for (path, answer) in answers {
      var expected = Text(answer)
      for (name, piece) in pieces { expected = expected.replace(name, piece) }
      expect chef.get(path).body == expected
    }
  })
}
