import server/scenarios { anonymous, checkpoint, kill, start, wait }
import /src/scenes {
  Group, hire, listed_pulls, must_put, names_at, open_burger_bars, open_chip_shops, proposal_of,
  recipe_of, sign_up, summary, swap_of, with_server,
}

with scenarios

test "the list has each pulled dish, with its cause and what could replace it" {
  with_server(() => {
    group = open_burger_bars()
    group.record("dressing", `{"contains":[]}`)
    expect group.chef.get("/pulls").body == `{"pulls":[]}`

    group.record("mayo", `{"contains":["eggs","mustard"]}`)
    list = group.chef.get("/pulls")
    expect listed_pulls(list) == ["leeds/burger", "soho/burger"]
    for i, branch in ["leeds", "soho"] {
      (dish, proposal) = ("pulls.{i}.dish", "pulls.{i}.proposal")
      publication = group.publication(branch)
      expect list.json_at(dish) == publication.json_at("dishes.0")
      for offer in [dish, "{dish}.swaps.0"] {
        expect list.json_at("{offer}.pulled.cause") == `{"kind":"product","id":"mayo"}`
      }

      expect not list.json_at("{dish}.swaps.1").contains("pulled")
      expect summary(list.json_at("{proposal}.label")) == "eggs gluten milk mustard"
      expect summary(list.json_at("{proposal}.swaps.0.label")) == "eggs gluten mustard"
      expect summary(list.json_at("{proposal}.swaps.1.label")) == "gluten milk"
      expect names_at(list, "pulls.{i}.adds") == "mustard"
        and names_at(list, "pulls.{i}.drops") == ""
    }

    kill()
    start([])
    expect group.chef.get("/pulls").body == list.body
  })
}

test "a warning that only the pull had is dropped, and a proposal follows later changes" {
  with_server(() => {
    group = open_burger_bars()
    group.record("mayo", `{"contains":["eggs","mustard"]}`)
    group.substitute("soho", "oil", "groundnut")
    expect group.buyer.delete("/branches/soho/substitutions/oil").status() == 204
    list = group.chef.get("/pulls")
    expect listed_pulls(list) == ["leeds/burger", "soho/burger", "soho/chips"]
    expect list.json_at("pulls.2.dish.pulled.cause") == `{"kind":"substitution","id":"oil"}`
    expect summary(list.json_at("pulls.2.proposal.label")) == ""
    expect list.json_at("pulls.2.proposal.swaps") == "[]"
    expect names_at(list, "pulls.2.adds") == "" and names_at(list, "pulls.2.drops") == "peanuts"

    group.record("mayo", `{"contains":["eggs","mustard"],"may_contain":["soya"]}`)
    later = group.chef.get("/pulls")
    for i in 0..2 {
      expect later.json_at("pulls.{i}.dish") == list.json_at("pulls.{i}.dish")
      expect names_at(later, "pulls.{i}.adds") == "mustard soya"
    }
  })
}

// The `adds` and `drops` of the branch's first entry.
fn differences(group: Group, branch: Str) -> (Text, Text) {
  list = group.chef.get("/pulls?branch={branch}")
  (names_at(list, "pulls.0.adds"), names_at(list, "pulls.0.drops"))
}

test "a warning that came and went while a dish was pulled is dropped, until it's published" {
  with_server(() => {
    group = open_chip_shops()
    group.record("potato", `{"contains":["milk"]}`)
    group.substitute("soho", "oil", "groundnut", until: Moment.from_ms(checkpoint().at) + 3s)
    expect differences(group, "soho") == ("milk peanuts", "")

    kill()
    wait(4s)
    start([])
    expect differences(group, "soho") == ("milk", "peanuts")
    expect differences(group, "leeds") == ("milk", "")
    list = group.chef.get("/pulls?branch=soho")
    expect list.json_at("pulls.0.dish.pulled.cause") == `{"kind":"product","id":"potato"}`
    expect summary(list.json_at("pulls.0.dish.pulled.actual")) == "milk"

    body = `{"publish":[` + list.json_at("pulls.0.proposal") + "]}"
    expect group.manager.post("/branches/soho/amendments", body).status() == 204
    group.record("potato", `{"contains":["milk","soya"]}`)
    expect differences(group, "soho") == ("soya", "")
  })
}

test "a warning that rose and then weakened on a pulled swap is both added and dropped" {
  with_server(() => {
    group = open_chip_shops()
    group.stock("bun", `{"contains":["gluten"]}`)
    group.stock("cheese", `{"contains":["milk"]}`)
    group.stock("leaves", `{"contains":[]}`)
    group.draft("burger", recipe_of("bun cheese", swaps: [swap_of("green", "cheese", "leaves")]))
    group.publish("soho", ["burger"])
    group.record("leaves", `{"contains":["celery"]}`)
    group.record("leaves", `{"contains":["celery","mustard"]}`)
    group.record("leaves", `{"contains":["celery"],"may_contain":["mustard"]}`)

    menu = anonymous().get("/branches/soho/menu")
    expect menu.text_at("dishes.0.id") == "burger" and menu.int_at("dishes.0.swaps.size") == 0
    expect differences(group, "soho") == ("celery mustard", "mustard")
  })
}

test "a time when a dish was unknown counts toward its drops, unless it couldn't be made" {
  with_server(() => {
    group = open_chip_shops()
    group.record("potato", `{"contains":["milk"]}`)
    expect group.manager.delete("/branches/soho/fryers/main").status() == 204
    group.fry("soho", "main", ["chips"])
    expect differences(group, "soho") == ("milk", "")

    expect group.buyer.delete("/ingredients/oil").status() == 204
    must_put(group.buyer, "/ingredients/oil", `{"product":"oil"}`)
    others = "celery crustaceans eggs fish gluten lupin molluscs mustard peanuts sesame soya "
      + "sulphites tree_nuts"
    for branch in ["soho", "leeds"] { expect differences(group, branch) == ("milk", others) }
  })
}

test "a pull's cause and its drops outlast an amendment of another dish, and a kill" {
  with_server(() => {
    group = open_chip_shops()
    group.record("potato", `{"contains":["milk"]}`)
    group.substitute("soho", "oil", "groundnut")
    expect group.buyer.delete("/branches/soho/substitutions/oil").status() == 204
    group.draft("mash", recipe_of("potato"))
    group.amend("soho", [proposal_of("mash", "milk")])
    for list in [`{"contains":["soya"]}`, `{"contains":[]}`] { group.record("oil", list) }

    kill()
    start([])
    menu = anonymous().get("/branches/soho/menu")
    expect menu.int_at("dishes.size") == 1 and menu.text_at("dishes.0.id") == "mash"
    expect group.chef.get("/pulls?branch=soho").json_at("pulls.0.dish.pulled.cause")
      == `{"kind":"product","id":"potato"}`
    expect differences(group, "soho") == ("milk", "peanuts soya")
    expect differences(group, "leeds") == ("milk", "soya")
  })
}

test "a recall of a product that's no longer bought pulls nothing until it's substituted again" {
  with_server(() => {
    group = open_chip_shops()
    group.record("plain", `{"contains":[]}`)
    group.substitute("soho", "oil", "plain")
    expect group.buyer.delete("/branches/soho/substitutions/oil").status() == 204
    group.record("plain", `{"contains":["sesame"]}`)
    expect group.chef.get("/pulls").body == `{"pulls":[]}`

    group.substitute("soho", "oil", "plain")
    list = group.chef.get("/pulls")
    expect listed_pulls(list) == ["soho/chips"] and names_at(list, "pulls.0.adds") == "sesame"
    expect list.json_at("pulls.0.dish.pulled.cause") == `{"kind":"substitution","id":"oil"}`
  })
}

test "an empty branch keeps every branch in the list" {
  with_server(() => {
    group = open_chip_shops()
    group.record("potato", `{"contains":["milk"]}`)
    list = group.chef.get("/pulls?branch=")
    expect listed_pulls(list) == ["leeds/chips", "soho/chips"]
    expect list.body == group.chef.get("/pulls").body
  })
}

test "a proposal leaves out what can't be made, and a swap that wasn't published" {
  with_server(() => {
    group = open_burger_bars()
    group.draft("rings", recipe_of("onion", is_fried: true))
    swaps = [swap_of("no-bun", "bun", ""), swap_of("no-sauce", "@sauce", "@rings")]
    group.draft("burger", recipe_of("bun patty cheese @sauce", swaps: swaps))
    expect group.manager.delete("/branches/leeds/fryers/main").status() == 204

    list = group.chef.get("/pulls?branch=leeds")
    expect listed_pulls(list) == ["leeds/burger", "leeds/chips"]
    expect list.json_at("pulls.0.proposal.swaps") == "[]"
    expect list.json_at("pulls.1")
      == `{"branch":"leeds","dish":` + list.json_at("pulls.1.dish") + "}"
  })
}

test "the list comes in pages, and a cursor from elsewhere gets the first" {
  limit = each(1, 2, 4)
  with_server(() => {
    group = open_burger_bars()
    for product in ["bun", "leaves"] { group.record(product, `null`) }
    all: List<Text> = ["leeds/burger", "leeds/salad", "soho/burger", "soho/salad"]
    var from = ""
    for at in 0..4 by limit {
      page = group.chef.get("/pulls?limit={limit}&from={from}")
      expect listed_pulls(page) == all[at..at + limit]
      expect page.contains(`"next"`) == (at + limit < 4)
      if at + limit < 4 { from = page.text_at("next") }
    }

    expect listed_pulls(group.chef.get("/pulls?branch=leeds&from={from}")) == all[..2]
    for odd in ["soho", "soho.", "soho.x", "soho.-1", "york.0", "%C3%A9"] {
      expect listed_pulls(group.chef.get("/pulls?from={odd}")) == all
    }
  })
}

test "a dish that stays pulled is on just one page, whatever is amended between pages" {
  ids = List.filled_by(6, i => "dish-{i}")
  with_server(() => {
    group = open_burger_bars()
    for id in ids { group.draft(id, recipe_of("patty")) }
    group.publish("soho", ids)
    group.record("patty", `{"contains":["soya"]}`)
    group.amend("soho", [], ["dish-0"])
    first = group.chef.get("/pulls?branch=soho&limit=2")
    expect listed_pulls(first) == ["soho/dish-1", "soho/dish-2"]

    // What was removed comes back last, and is pulled again.
    removed = ids[1..5].filter(_ => each(false, true))
    for id in removed { group.amend("soho", [], [id]) }
    for id in removed { group.amend("soho", [proposal_of(id, "soya")]) }
    group.record("patty", `{"contains":["soya","fish"]}`)
    rest = listed_pulls(group.chef.get("/pulls?branch=soho&from={first.text_at("next")}"))
    expect rest == (ids[3..].filter(id => not removed.has(id)) + removed).map(id => "soho/{id}")
  })
}

test "the list is for staff, and takes only its own parameters" {
  with_server(() => {
    group = open_burger_bars()
    must_put(group.admin, "/branches/york", `{"name":"York"}`)
    expect hire(group.admin, "other", `{"manages":["leeds"]}`).get("/pulls").status() == 200
    expect anonymous().get("/pulls").status() == 401
    expect sign_up("ann").get("/pulls").status() == 403
    expect group.chef.get("/pulls?branch=york").body == `{"pulls":[]}`
    for missing in ["nowhere", "Soho", "x".repeat(10_000)] {
      expect group.chef.get("/pulls?branch={missing}").status() == 404
    }

    for query in ["brunch=soho", "limit=0", "limit=201"] {
      expect group.chef.get("/pulls?{query}").status() == 400
    }
  })
}
