import json
import server/scenarios { anonymous, checkpoint, kill, start, wait }
import ./scenes {
  Group, amendment_of, must_put, open_group, proposal_of, recipe_of, summary, with_server,
}

with scenarios

// Each branch fries chips in plain oil, and has published nothing.
fn open_with_chips() -> Group {
  group = open_group()
  for plain in ["potato", "oil"] { group.stock(plain, `{"contains":[]}`) }
  group.record("groundnut", `{"contains":["peanuts"]}`)
  group.draft("chips", recipe_of("potato", is_fried: true))
  for branch in ["soho", "leeds"] { group.fry(branch, "main", ["chips"]) }
  group
}

const oil_path = "/branches/soho/substitutions/oil"

fn from_now(time: Duration) -> Moment { Moment.from_ms(checkpoint().at) + time }
fn soon() -> Moment { from_now(3s) }

// Buys groundnut oil.
fn substitute(group: Group, until: Moment?, branch: Str = "soho") {
  group.substitute(branch, "oil", "groundnut", until)
}

fn listed(group: Group, branch: Str = "soho") -> Text {
  group.buyer.get("/branches/{branch}/substitutions").json_at("ingredients")
}

fn listing(until: Moment?) -> Text {
  end = until.map(time => ",\"until\":\"{time}\"") else ""
  `[{"ingredient":"oil","product":"groundnut"` + end + "}]"
}

fn chips_label(group: Group, branch: Str = "soho") -> Text {
  summary(group.chef.get("/branches/{branch}/recipes/chips/label").body)
}

test "a substitution counts until its end, and then is gone" {
  with_server(() => {
    group = open_with_chips()
    until = soon()
    substitute(group, until)
    expect listed(group) == listing(until)
    expect chips_label(group) == "peanuts" and chips_label(group, "leeds") == ""
    expect group.buyer.delete("/products/groundnut").status() == 409

    wait(4s)
    expect chips_label(group) == "" and listed(group) == "[]"
    expect group.chef.get("/branches/soho/recipes/chips/trace").int_at("sources.size") == 0
    expect group.buyer.delete(oil_path).status() == 404
    expect group.buyer.delete("/products/groundnut").status() == 204
  })
}

test "an ending that only removes an allergen leaves the menu as it was published" {
  with_server(() => {
    group = open_with_chips()
    substitute(group, soon())
    group.publish("soho", ["chips"])
    wait(4s)
    menu = anonymous().get("/branches/soho/menu")
    expect menu.int_at("edition") == 1 and summary(menu.json_at("dishes.0.label")) == "peanuts"

    stale = amendment_of([proposal_of("chips", "peanuts")])
    reply = group.manager.post("/branches/soho/amendments", stale)
    expect reply.status() == 409 and reply.text_at("error") == "label_changed"
    group.amend("soho", [proposal_of("chips", "")])
  })
}

test "saving a substitution again replaces its end" {
  with_server(() => {
    group = open_with_chips()
    for later in [some(from_now(1h)), none] {
      substitute(group, soon())
      substitute(group, later)
      wait(4s)
      expect listed(group) == listing(later) and chips_label(group) == "peanuts"
    }

    substitute(group, soon())
    expect group.buyer.delete(oil_path).status() == 204
    substitute(group, none)
    wait(4s)
    expect listed(group) == listing(none)

    substitute(group, each(some(from_now(1h)), none))
    substitute(group, soon())
    wait(4s)
    expect listed(group) == "[]"
  })
}

test "a substitution ends while the server is stopped, and a later one outlasts that" {
  with_server(() => {
    group = open_with_chips()
    later = from_now(1h)
    substitute(group, soon())
    substitute(group, later, "leeds")
    kill()
    wait(4s)
    start([])
    expect chips_label(group) == "" and listed(group) == "[]"
    expect listed(group, "leeds") == listing(later) and chips_label(group, "leeds") == "peanuts"
  })
}

fn until_json(until: Str) -> Text { `{"product":"groundnut","until":` + until + "}" }

test "an end has to be a UTC time in the future" {
  with_server(() => {
    group = open_with_chips()
    substitute(group, none)
    for until in [
      json.encode(from_now(-1m)),
      json.encode(from_now(0s)),
      `"monday"`,
      `"2099-03-01"`,
      `5`,
      `""`,
      `"2099-02-30T06:00:00Z"`,
      `"2099-03-01T06:00:00"`,
      `"2099-03-01T06:00:00+01:00"`,
    ] {
      reply = group.buyer.put(oil_path, until_json(until))
      expect reply.status() == 400 and reply.text_at("field") == "until"
      expect listed(group) == listing(none)
    }

    for (sent, shown) in [
      ("2099-03-01T06:00:00Z", "2099-03-01T06:00:00.000Z"),
      ("2099-03-01T06:00:00.5+00:00", "2099-03-01T06:00:00.500Z"),
      ("9999-12-31T23:59:59.999999999Z", "9999-12-31T23:59:59.999Z"),
    ] {
      body = until_json(json.quote(sent))
      must_put(group.buyer, oil_path, body)
      expect group.chef.get("/branches/soho/substitutions").text_at("ingredients.0.until") == shown
      expect group.chef.put(oil_path, body).status() == 403
      expect group.buyer.put("/ingredients/oil", body).status() == 400
    }

    must_put(group.buyer, oil_path, until_json("null"))
    expect listed(group) == listing(none)
  })
}

test "a substitution that has ended doesn't count toward its branch's 500" {
  with_server(() => {
    group = open_with_chips()
    for i in 0..500 {
      must_put(group.buyer, "/ingredients/spice-{i}", `{"product":"potato"}`)
    }

    for i in 0..499 { group.substitute("soho", "spice-{i}", "potato") }
    substitute(group, soon())
    last = "/branches/soho/substitutions/spice-499"
    expect group.buyer.put(last, `{"product":"potato"}`).status() == 409
    wait(4s)
    must_put(group.buyer, last, `{"product":"potato"}`)
  })
}
