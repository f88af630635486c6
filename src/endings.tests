import json
import tasks
import server/scenarios {
  anonymous, checkpoint, kill, move_clock, power_loss, set_disk_fault, start, wait,
}
import ./scenes {
  Group, amendment_of, listed_pulls, menu_at, must_put, open_burger_bars, open_group, proposal_of,
  recipe_of, summary, with_server,
}

with scenarios

const oil_path = "/branches/soho/substitutions/oil"

fn from_now(time: Duration) -> Moment { Moment.from_ms(checkpoint().at) + time }
fn soon() -> Moment { from_now(3s) }

// Buys groundnut oil.
fn substitute(group: Group, until: Moment?, branch: Str = "soho") {
  group.substitute(branch, "oil", "groundnut", until)
}

fn listed(group: Group, branch: Str = "soho") -> Text {
  group.buyer.get("/branches/{branch}/substitutions").json_at("ingredients")
}

fn listing(until: Moment?) -> Text {
  end = until.map(time => ",\"until\":\"{time}\"") else ""
  `[{"ingredient":"oil","product":"groundnut"` + end + "}]"
}

fn chips_label(group: Group, branch: Str = "soho") -> Text {
  summary(group.chef.get("/branches/{branch}/recipes/chips/label").body)
}

test "a substitution counts until its end, and then is gone" {
  with_server(() => {
    group = open_group()
    group.add_chips()
    until = soon()
    substitute(group, until)
    expect listed(group) == listing(until)
    expect chips_label(group) == "peanuts" and chips_label(group, "leeds") == ""
    expect group.buyer.delete("/products/groundnut").status() == 409

    wait(4s)
    expect chips_label(group) == "" and listed(group) == "[]"
    expect group.chef.get("/branches/soho/recipes/chips/trace").int_at("sources.size") == 0
    expect group.buyer.delete(oil_path).status() == 404
    expect group.buyer.delete("/products/groundnut").status() == 204
  })
}

test "an ending that only removes an allergen leaves the menu as it was published" {
  with_server(() => {
    group = open_group()
    group.add_chips()
    substitute(group, soon())
    group.publish("soho", ["chips"])
    wait(4s)
    menu = anonymous().get("/branches/soho/menu")
    expect menu.int_at("edition") == 1 and summary(menu.json_at("dishes.0.label")) == "peanuts"

    stale = amendment_of([proposal_of("chips", "peanuts")])
    reply = group.manager.post("/branches/soho/amendments", stale)
    expect reply.status() == 409 and reply.text_at("error") == "label_changed"
    group.amend("soho", [proposal_of("chips", "")])
  })
}

test "saving a substitution again replaces its end" {
  with_server(() => {
    group = open_group()
    group.add_chips()
    for later in [some(from_now(1h)), none] {
      substitute(group, soon())
      substitute(group, later)
      wait(4s)
      expect listed(group) == listing(later) and chips_label(group) == "peanuts"
    }

    substitute(group, soon())
    expect group.buyer.delete(oil_path).status() == 204
    substitute(group, none)
    wait(4s)
    expect listed(group) == listing(none)

    substitute(group, each(some(from_now(1h)), none))
    substitute(group, soon())
    wait(4s)
    expect listed(group) == "[]"
  })
}

test "a substitution ends while the server is stopped, and a later one outlasts that" {
  with_server(() => {
    group = open_group()
    group.add_chips()
    later = from_now(1h)
    substitute(group, soon())
    substitute(group, later, "leeds")
    kill()
    wait(4s)
    start([])
    expect chips_label(group) == "" and listed(group) == "[]"
    expect listed(group, "leeds") == listing(later) and chips_label(group, "leeds") == "peanuts"
  })
}

fn until_json(until: Str) -> Text { `{"product":"groundnut","until":` + until + "}" }

test "an end has to be a UTC time in the future" {
  with_server(() => {
    group = open_group()
    group.add_chips()
    substitute(group, none)
    for until in [
      json.encode(from_now(-1m)),
      json.encode(from_now(0s)),
      `"monday"`,
      `"2099-03-01"`,
      `5`,
      `""`,
      `"2099-02-30T06:00:00Z"`,
      `"2099-03-01T06:00:00"`,
      `"2099-03-01T06:00:00+01:00"`,
    ] {
      reply = group.buyer.put(oil_path, until_json(until))
      expect reply.status() == 400 and reply.text_at("field") == "until"
      expect listed(group) == listing(none)
    }

    for (sent, shown) in [
      ("2099-03-01T06:00:00Z", "2099-03-01T06:00:00.000Z"),
      ("2099-03-01T06:00:00.5+00:00", "2099-03-01T06:00:00.500Z"),
      ("9999-12-31T23:59:59.999999999Z", "9999-12-31T23:59:59.999Z"),
    ] {
      body = until_json(json.quote(sent))
      must_put(group.buyer, oil_path, body)
      expect group.chef.get("/branches/soho/substitutions").text_at("ingredients.0.until") == shown
      expect group.chef.put(oil_path, body).status() == 403
      expect group.buyer.put("/ingredients/oil", body).status() == 400
    }

    must_put(group.buyer, oil_path, until_json("null"))
    expect listed(group) == listing(none)
  })
}

test "a substitution that has ended doesn't count toward its branch's 500" {
  with_server(() => {
    group = open_group()
    group.add_chips()
    for i in 0..500 {
      must_put(group.buyer, "/ingredients/spice-{i}", `{"product":"potato"}`)
    }

    for i in 0..499 { group.substitute("soho", "spice-{i}", "potato") }
    substitute(group, soon())
    last = "/branches/soho/substitutions/spice-499"
    expect group.buyer.put(last, `{"product":"potato"}`).status() == 409
    wait(4s)
    must_put(group.buyer, last, `{"product":"potato"}`)
  })
}

// The usual oil has peanuts. Soho has published chips while it buys a plain one, which ends soon.
fn open_with_safer_oil() -> (Group, Moment) {
  group = open_group()
  group.add_chips()
  end = soon()
  must_put(group.buyer, "/ingredients/oil", `{"product":"groundnut"}`)
  group.substitute("soho", "oil", "oil", end)
  for branch in ["soho", "leeds"] { group.publish(branch, ["chips"]) }
  (group, end)
}

// `path` leads to a dish or a swap.
fn expect_ended(reply: scenarios.Reply, path: Str, ingredient: Str, until: Moment) {
  expect reply.text_at("{path}.pulled.at") == "{until}"
  expect reply.json_at("{path}.pulled.cause")
    == json.object().put("kind", "substitution").put("id", ingredient).finish()
}

fn expect_chips_pulled(group: Group, until: Moment) {
  expect menu_at("soho").dishes.size == 0 and menu_at("leeds").dishes.size == 1
  publication = group.publication("soho")
  expect publication.int_at("edition") == 1
  expect_ended(publication, "dishes.0", "oil", until)
  expect listed_pulls(group.chef.get("/pulls")) == ["soho/chips"]
}

test "an ending that adds a warning pulls the dish, until it's published again" {
  with_server(() => {
    (group, until) = open_with_safer_oil()
    match each("peanuts", "no list", "no usual product") {
      "no list" => {
        group.substitute("leeds", "oil", "oil")
        group.record("groundnut", `null`)
      }
      "no usual product" => {
        group.substitute("leeds", "oil", "oil")
        expect group.buyer.delete("/ingredients/oil").status() == 204
      }
      else => {}
    }

    expect menu_at("soho").dishes.size == 1
    is_stopped = each(false, true)
    if is_stopped { kill() }
    wait(4s)
    if is_stopped { start([]) }
    expect_chips_pulled(group, until)

    group.substitute("soho", "oil", "oil")
    expect_chips_pulled(group, until)
    group.amend("soho", [proposal_of("chips", "")])
    expect menu_at("soho").dishes.size == 1
  })
}

test "when several end together, each pull is put down to the first that made its label false" {
  with_server(() => {
    group = open_burger_bars()
    group.record("plain", `{"contains":[]}`)
    ends = [1s, 2s, 3s, 4s, 5s].map(time => from_now(time))
    for i, ingredient in ["potato", "mayo", "dressing", "cheese", "bun"] {
      group.substitute("soho", ingredient, "plain", ends[i])
    }

    group.publish("soho", ["burger", "chips", "salad"])
    kill()
    wait(6s)
    start([])
    menu = group.publication("soho")
    for burger in ["dishes.0", "dishes.0.swaps.0"] { expect_ended(menu, burger, "mayo", ends[1]) }
    expect_ended(menu, "dishes.0.swaps.1", "cheese", ends[3])
    expect_ended(menu, "dishes.2", "dressing", ends[2])
    expect menu_at("soho").dishes.size == 1 and menu_at("leeds").dishes.size == 3
  })
}

// The job only notices a moved clock a little later, so the next request gets there first.
fn outrun_job() { move_clock(4s) }

test "a change that comes before an ending is saved finds the substitution gone" {
  with_server(() => {
    group = open_group()
    group.add_chips()
    substitute(group, soon())
    outrun_job()
    match each(0..3) {
      0 => expect group.buyer.delete(oil_path).status() == 404
      1 => expect group.buyer.delete("/products/groundnut").status() == 204
      else => {
        group.publish("soho", ["chips"])
        expect summary(anonymous().get("/branches/soho/menu").json_at("dishes.0.label")) == ""
      }
    }
  })
}

test "a change that comes before an ending is saved doesn't undo its pull" {
  with_server(() => {
    (group, until) = open_with_safer_oil()
    outrun_job()
    match each(0..4) {
      0 => group.substitute("soho", "oil", "oil")
      1 => must_put(group.buyer, "/ingredients/oil", `{"product":"oil"}`)
      2 => group.record("groundnut", `{"contains":[]}`)
      else => group.fry("soho", "main", ["chips"], oil: "potato")
    }

    expect_chips_pulled(group, until)
  })
}

test "a change that comes before an ending is saved is the cause of its own pulls" {
  with_server(() => {
    group = open_group()
    group.add_chips()
    group.stock("nuts", `{"contains":["tree_nuts"]}`)
    substitute(group, soon())
    group.publish("soho", ["chips"])
    outrun_job()
    cause = each(("recipe", "chips"), ("substitution", "potato"), ("substitution", "oil"))
    if cause.0 == "recipe" {
      group.draft("chips", recipe_of("potato nuts", is_fried: true))
    } else {
      group.substitute("soho", cause.1, "nuts")
    }

    expect group.publication("soho").json_at("dishes.0.pulled.cause")
      == json.object().put("kind", cause.0).put("id", cause.1).finish()
  })
}

// Each read that an ending changes, and whether it shows that one.
fn shows_ending(group: Group, question: Int) -> Bool {
  match question {
    0 => menu_at("soho").dishes.size == 0
    1 => listed(group) == "[]"
    2 => chips_label(group) == "peanuts"
    3 => group.chef.get("/branches/soho/recipes/chips/trace").contains("groundnut")
    4 => group.publication("soho").contains("pulled")
    5 => group.chef.get("/pulls?branch=soho").int_at("pulls.size") == 1
    else => group.chef.get("/pulls").int_at("pulls.size") == 1
  }
}

test "each read shows an ending from its very moment, and that's final once it's shown" {
  question = each(0..7)
  with_server(() => {
    (group, until) = open_with_safer_oil()
    early = each(1ms, 0ms)
    move_clock(until - from_now(early))
    expect shows_ending(group, question) == (early == 0ms)
    expect shows_ending(group, question)  // A request takes 50 ms here.

    power_loss()
    move_clock(-1h)
    start([])
    expect_chips_pulled(group, until)
  })
}

test "reads show an ending that can't be saved, and it's saved once the disk has room" {
  with_server(() => {
    (group, until) = open_with_safer_oil()
    set_disk_fault(:full)
    is_stopped = each(false, true)
    if is_stopped { kill() }
    wait(4s)
    if is_stopped { start([]) }
    for question in 0..7 { expect shows_ending(group, question) }
    expect_chips_pulled(group, until)

    set_disk_fault(:ok)
    wait(2m)
    kill()
    move_clock(-1h)
    start([])
    expect_chips_pulled(group, until)
  })
}

test "nobody is shown an ending while a later end that came in time is being saved" {
  with_server(() => {
    (group, until) = open_with_safer_oil()
    wait(until - from_now(100ms))
    set_disk_fault(:slow(1s))
    _ = tasks.map_index(2, i => {
      if i == 0 {
        group.substitute("soho", "oil", "oil", from_now(1h))
      } else {
        _ = tasks.sleep(200ms)
        expect menu_at("soho").dishes.size == 1
      }

      i
    })

    expect menu_at("soho").dishes.size == 1
  })
}

test "a buyer, a manager and a diner who race an ending leave no false label" {
  with_server(() => {
    (group, until) = open_with_safer_oil()
    wait(until - from_now(each(0ms, 1ms)))
    _ = simulate(only: [], () => tasks.map_index(3, i => {
      match i {
        0 => group.substitute("soho", "potato", "oil", from_now(1h))
        1 => group.publish("soho", ["chips"])
        else => {
          is_late = from_now(0s) >= until
          safe = menu_at("soho", "free_of=peanuts").dishes.size
          if is_late { expect safe == 0 }
        }
      }

      i
    }))

    wait(1s)
    expect menu_at("soho", "free_of=peanuts").dishes.size == 0
    expect listed(group).contains("potato") and chips_label(group) == "peanuts"
  })
}

// No server could tell that its clock has jumped.
test "whatever fails, a substitution ends just when it was last saved to" {
  with_server(() => {
    (group, _) = open_with_safer_oil()
    until = from_now(1h)
    group.substitute("soho", "oil", "oil", until)
    body = json.object().put("product", "oil").put("until", until + 1h).finish()
    reply = simulate(except: [:clock_jump], () => group.buyer.put(oil_path, body))
    is_extended = listed(group).contains("{until + 1h}")
    if reply.end is :status(204) { expect is_extended }

    move_clock(until - from_now(0s))
    menu = simulate(except: [:clock_jump], () => anonymous().get("/branches/soho/menu"))
    if menu.end is :status(200) { expect (menu.int_at("dishes.size") == 1) == is_extended }
    expect (menu_at("soho").dishes.size == 1) == is_extended

    move_clock(1h)
    expect_chips_pulled(group, if is_extended { until + 1h } else { until })
  })
}

test "an ending is saved though nobody asks, even if it comes before one that's already waiting" {
  with_server(() => {
    group = open_group()
    group.add_chips()
    later = from_now(2h)
    substitute(group, later, "leeds")
    substitute(group, from_now(1h))
    if each(true, false) { wait(1h) } else { move_clock(1h) }
    wait(2s)
    kill()
    move_clock(-1h)
    start([])
    expect listed(group) == "[]" and listed(group, "leeds") == listing(later)
  })
}
