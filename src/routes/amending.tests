import server/scenarios { anonymous, kill, start }
import /src/labels { Allergen }
import /src/recipes { Recipe }
import /src/scenes {
  Group, amendment_of, hire, listed_pulls, must_put, open_burger_bars, proposal_of, recipe_of,
  summary, with_server,
}

with scenarios

const soho = "/branches/soho/amendments"

test "an amendment brings a dish back with today's names, and leaves the others alone" {
  with_server(() => {
    group = open_burger_bars()
    group.record("dressing", `{"contains":[]}`)
    for product in ["patty", "potato"] { group.record(product, `{"contains":["soya"]}`) }
    group.draft("chips", Recipe { ..recipe_of("potato", is_fried: true), name: "Soya chips" })
    before = group.publication("soho")
    group.amend("soho", [proposal_of("chips", "soya")])

    kill()
    start([])
    after = group.publication("soho")
    expect after.int_at("edition") == 2 and after.int_at("dishes.size") == 3
    for other in ["dishes.0", "dishes.2"] { expect after.json_at(other) == before.json_at(other) }
    expect anonymous().get("/branches/soho/menu").text_at("dishes.0.name") == "Soya chips"

    group.substitute("soho", "oil", "groundnut")
    expect listed_pulls(group.chef.get("/pulls?branch=soho")) == ["soho/burger", "soho/chips"]
  })
}

test "a dish gets just the swaps sent, in that order, and each list of a label may be in any" {
  with_server(() => {
    group = open_burger_bars()
    swaps = [("no-sauce", "milk gluten"), ("no-cheese", "gluten eggs")]
    group.amend("soho", [proposal_of("burger", "milk eggs gluten", swaps)])
    menu = anonymous().get("/branches/soho/menu")
    expect menu.text_at("dishes.0.swaps.0.id") == "no-sauce"
    expect summary(menu.json_at("dishes.0.swaps.1.label")) == "eggs gluten"

    body = amendment_of([proposal_of("burger", "eggs gluten milk")]).replace(`,"swaps":[]`, "")
    expect not body.contains("swaps") and group.manager.post(soho, body).status() == 204
    expect anonymous().get("/branches/soho/menu").int_at("dishes.0.swaps.size") == 0
  })
}

test "a label that's weaker or stronger than today's is refused" {
  label = each("", "~sesame", "sesame ~soya", "sesame soya", "sesame ?", "mixed")
  with_server(() => {
    group = open_burger_bars()
    before = group.publication("soho").body
    var salad = proposal_of("salad", if label == "mixed" { "sesame" } else { label })
    if label == "mixed" { salad.label.unknown.push(salad.label.free_of.remove(0)) }

    refused =
      group.manager.post(soho, amendment_of([proposal_of("sauce", "eggs"), salad], ["chips"]))
    expect refused.status() == 409 and refused.text_at("error") == "label_changed"
    expect refused.text_at("field") == "salad" and group.publication("soho").body == before
  })
}

test "each 400 comes ahead of either 409, and no_fryer ahead of label_changed" {
  with_server(() => {
    group = open_burger_bars()
    expect group.manager.delete("/branches/soho/fryers/main").status() == 204
    before = group.publication("soho").body
    conflicts = [proposal_of("salad", ""), proposal_of("chips", "")]
    expect group.manager.post(soho, amendment_of(conflicts)).text_at("error") == "no_fryer"

    var bad = proposal_of("burger", "", [("no-sauce", "")]), remove = List<Text>()
    match each(0..10) {
      0 => bad = conflicts[0]
      1 => remove = ["burger"]
      2 => (bad, remove) = (proposal_of("sauce", ""), ["burger", "burger"])
      3 => remove = ["sauce"]
      4 => bad.recipe = "soup"
      5 => bad.swaps[0].id = "no-bun"
      6 => bad.swaps.push(bad.swaps[0])
      7 => bad.label.contains.push(:milk)
      8 => bad.label.free_of[0] = Allergen.milk
      else => _ = bad.swaps[0].label.free_of.pop()
    }

    expect group.manager.post(soho, amendment_of(conflicts + [bad], remove)).status() == 400
    expect group.publication("soho").body == before
  })
}

test "an amendment names up to 50 dishes, and leaves up to 300" {
  with_server(() => {
    group = open_burger_bars()
    ids = List.filled_by(326, i => "dish-{i}")
    for id in ids { group.draft(id, recipe_of("patty")) }
    group.publish("soho", ids[..300])
    dishes = ids.map(id => proposal_of(id, ""))
    for body in [
      `{"publish":[],"remove":[]}`,
      amendment_of(dishes[..51]),
      amendment_of(dishes[..25], ids[25..51]),
      amendment_of(dishes[299..301]),
      amendment_of(dishes[300..325], ids[..24]),
    ] {
      expect group.manager.post(soho, body).status() == 400
    }

    group.amend("soho", dishes[..50])
    group.amend("soho", dishes[300..325], ids[..25])
    expect anonymous().get("/branches/soho/menu").int_at("dishes.size") == 300
    expect group.chef.delete("/recipes/dish-0").status() == 204
  })
}

test "an amendment needs a branch that has published, and its own manager" {
  with_server(() => {
    group = open_burger_bars()
    must_put(group.admin, "/branches/york", `{"name":"York"}`)
    other = hire(group.admin, "other", `{"manages":["leeds","york"]}`)
    body = `{"remove":["chips"]}`
    for client in [other, group.chef, group.buyer] {
      expect client.post(soho, body).status() == 403
    }

    for branch in ["york", "nowhere"] {
      for sent in [body, `{}`] {
        expect other.post("/branches/{branch}/amendments", sent).status() == 404
      }
    }
  })
}
