// A week in which dishes are pulled and brought back one by one, and amendments amid other work.
import json
import tasks
import server/scenarios { anonymous, kill, start }
import ./labels { Allergen }
import ./proposals { Proposal }
import ./scenes {
  Group, amendment_of, listed_pulls, names_at, open_burger_bars, proposal_of, recipe_of, summary,
  swap_of, with_server,
}

with scenarios

const soho = "/branches/soho/amendments"

fn ids_at(reply: scenarios.Reply, list: Str) -> List<Text> {
  List.filled_by(reply.int_at("{list}.size"), i => reply.text_at("{list}.{i}.id"))
}

fn first_proposal(group: Group, branch: Str) -> Proposal {
  json.decode<Proposal>(group.chef.get("/pulls?branch={branch}").json_at("pulls.0.proposal"))
}

// Pulls both burgers and Soho's chips. reviewing.tests has what the list then shows.
fn refuse_stale_proposal(group: Group) {
  group.record("dressing", `{"contains":[]}`)
  group.record("mayo", `{"contains":["eggs","mustard"]}`)
  stale = first_proposal(group, "soho")
  group.substitute("soho", "oil", "groundnut")
  expect group.buyer.delete("/branches/soho/substitutions/oil").status() == 204
  group.record("mayo", `{"contains":["eggs","mustard"],"may_contain":["soya"]}`)

  refused = group.manager.post(soho, amendment_of([stale]))
  expect refused.status() == 409 and refused.text_at("error") == "label_changed"
  expect group.publication("soho").int_at("edition") == 1
}

fn bring_back_burger(group: Group) {
  (chips, leeds) = (group.publication("soho").json_at("dishes.1"), group.publication("leeds"))
  group.amend("soho", [first_proposal(group, "soho")])
  menu = anonymous().get("/branches/soho/menu")
  expect menu.int_at("edition") == 2 and ids_at(menu, "dishes") == ["burger", "salad"]
  expect ids_at(menu, "dishes.0.swaps") == ["no-cheese", "no-sauce"]
  expect summary(menu.json_at("dishes.1.label")) == "sesame"
  expect group.publication("soho").json_at("dishes.1") == chips
  expect group.publication("leeds").body == leeds.body

  expect listed_pulls(group.chef.get("/pulls")) == ["leeds/burger", "soho/chips"]
  kill()
  start([])
  expect listed_pulls(group.chef.get("/pulls")) == ["leeds/burger", "soho/chips"]
}

fn drop_rewritten_swap(group: Group) {
  swaps = [swap_of("no-cheese", "cheese", "patty"), swap_of("no-sauce", "@sauce", "")]
  group.draft("burger", recipe_of("bun patty cheese @sauce", swaps: swaps))
  expect ids_at(anonymous().get("/branches/soho/menu"), "dishes") == ["burger", "salad"]
  list = group.chef.get("/pulls")
  expect listed_pulls(list) == ["leeds/burger", "soho/burger", "soho/chips"]
  expect list.json_at("pulls.0.dish.swaps.0.pulled.cause") == `{"kind":"product","id":"mayo"}`
  expect list.json_at("pulls.1.dish.swaps.0.pulled.cause") == `{"kind":"recipe","id":"burger"}`
  expect list.json_at("pulls.1.dish").count(`"pulled"`) == 1
  expect names_at(list, "pulls.1.adds") == "" and names_at(list, "pulls.1.drops") == ""

  label = "eggs gluten milk mustard ~soya"
  fishy = proposal_of("burger", label, [("no-sauce", "fish gluten milk")])
  refused = group.manager.post(soho, amendment_of([fishy]))
  expect refused.status() == 409 and refused.text_at("error") == "label_changed"
  expect refused.text_at("field") == "burger.no-sauce"

  group.amend("soho", [proposal_of("burger", label, [("no-sauce", "gluten milk")])])
  expect ids_at(group.publication("soho"), "dishes.0.swaps") == ["no-sauce"]
  expect listed_pulls(group.chef.get("/pulls?branch=soho")) == ["soho/chips"]
}

fn remove_unfried_chips(group: Group) {
  expect group.manager.delete("/branches/leeds/fryers/main").status() == 204
  list = group.chef.get("/pulls?branch=leeds")
  expect list.json_at("pulls.1.dish.pulled.cause") == `{"kind":"fryer","id":"main"}`
  expect list.json_at("pulls.1") == `{"branch":"leeds","dish":` + list.json_at("pulls.1.dish") + "}"

  burger = first_proposal(group, "leeds")
  body = amendment_of([burger, proposal_of("chips", "")])
  refused = group.manager.post("/branches/leeds/amendments", body)
  expect refused.status() == 409 and refused.text_at("error") == "no_fryer"
  expect group.chef.get("/pulls?branch=leeds").body == list.body

  group.amend("leeds", [burger], ["chips"])
  leeds = group.publication("leeds")
  expect leeds.int_at("edition") == 2 and ids_at(leeds, "dishes") == ["burger", "salad"]
  expect listed_pulls(group.chef.get("/pulls?branch=leeds")).is_empty()
}

fn add_sauce_and_lose_leaves(group: Group) {
  group.amend("soho", [proposal_of("sauce", "eggs mustard ~soya"), proposal_of("salad", "")])
  menu = group.publication("soho")
  expect menu.int_at("edition") == 4
  expect ids_at(menu, "dishes") == ["burger", "chips", "salad", "sauce"]
  expect summary(group.publication("leeds").json_at("dishes.1.label")) == "sesame"

  expect group.buyer.delete("/ingredients/leaves").status() == 204
  list = group.chef.get("/pulls")
  expect listed_pulls(list) == ["leeds/salad", "soho/chips", "soho/salad"]
  for salad in ["pulls.0", "pulls.2"] {
    expect list.json_at("{salad}.dish.pulled.cause") == `{"kind":"ingredient","id":"leaves"}`
    expect list.int_at("{salad}.proposal.label.unknown.size") == 14
  }

  all = Allergen.all.map(allergen => "{allergen.name}").sorted().join(" ")
  expect names_at(list, "pulls.2.adds") == all and names_at(list, "pulls.2.drops") == ""
  expect names_at(list, "pulls.0.adds") == all.replace("sesame ", "")
  expect names_at(list, "pulls.0.drops") == "sesame"
}

fn refuse_bad_amendments(group: Group) {
  chips = amendment_of([proposal_of("chips", "")])
  both = amendment_of([proposal_of("chips", "")], ["chips"])
  for body in [`{}`, both, chips.replace(`"lupin",`, ""), `{"remove":["soup"]}`] {
    expect group.manager.post(soho, body).status() == 400
  }

  expect group.publication("soho").int_at("edition") == 4
}

test "dishes are pulled for each kind of cause, and come back one by one" {
  with_server(() => {
    group = open_burger_bars()
    refuse_stale_proposal(group)
    bring_back_burger(group)
    drop_rewritten_swap(group)
    remove_unfried_chips(group)
    add_sauce_and_lose_leaves(group)
    refuse_bad_amendments(group)
  })
}

test "amendments that race each other and a recall all count, and leave no false label" {
  with_server(() => {
    group = open_burger_bars()
    group.record("mayo", `{"contains":["eggs","mustard"]}`)
    burger = amendment_of([first_proposal(group, "soho")])
    statuses = simulate(only: [], () => tasks.map_index(4, i => match i {
      0 => group.manager.post(soho, burger).status()
      1 => group.manager.post(soho, `{"remove":["chips"]}`).status()
      2 => group.manager.post(soho, `{"remove":["salad"]}`).status()
      else => group.buyer.put("/ingredients/mayo", `{"product":"groundnut"}`).status()
    }))

    expect statuses[0] is 204 | 409
    expect statuses[1..] == [204, 204, 204]
    menu = group.publication("soho")
    expect menu.int_at("edition") == 1 + statuses[..3].count(status => status == 204)
    expect ids_at(menu, "dishes") == ["burger"]
    expect anonymous().get("/branches/soho/menu").int_at("dishes.size") == 0
  })
}

test "whatever fails, an amendment is saved whole or not at all, and kept once acknowledged" {
  with_server(() => {
    group = open_burger_bars()
    group.record("mayo", `{"contains":["eggs","mustard"]}`)
    body = amendment_of([first_proposal(group, "soho")], ["chips"])
    reply = simulate(() => group.manager.post(soho, body))

    menu = anonymous().get("/branches/soho/menu")
    is_saved = menu.int_at("edition") == 2
    if reply.end is :status(204) { expect is_saved }
    expect ids_at(menu, "dishes") == [if is_saved { "burger" } else { "chips" }, "salad"]
  })
}
