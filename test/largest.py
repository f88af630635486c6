#!/usr/bin/env python3
"""Fills the built server to its quotas, times its costliest requests, and then kills it.

It opens only three branches, unless BRANCHES says otherwise.
"""
import http.client
import json
import os
import subprocess
import threading
import time
from concurrent.futures import FIRST_COMPLETED, ThreadPoolExecutor, wait
from datetime import datetime, timezone

BRANCHES = int(os.environ.get("BRANCHES", 3))
PRODUCTS, INGREDIENTS, RECIPES = 20_000, 10_000, 2_000
SUBSTITUTIONS, FRYERS, FRIED, DISHES = 500, 10, 100, 300
PARTS, SWAPS, SWAPPED = 50, 10, 10
IMPORTED, CROWD, AMENDED = 200, 16, 50
LONGEST_WAIT = 25  # seconds, for a turn

local = threading.local()
token = ""


def start(*wrapper):
    settings = {"ADMIN_NAME": "admin", "ADMIN_PASSWORD": "a long password", "DATA": "data"}
    settings["STET_MEMORY"] = "1G"  # README.md says that this is enough.
    server = subprocess.Popen(
        [*wrapper, os.environ["PROGRAM"]],
        env=os.environ | settings,
        stdout=subprocess.PIPE,
        stderr=open("server.log", "a"),
    )
    assert server.stdout.readline(), "the server didn't start"
    local.connection = None
    return server


def call(method, path, body=None, status=None, may_be_busy=False):
    if not getattr(local, "connection", None):
        local.connection = http.client.HTTPConnection("127.0.0.1", int(os.environ["PORT"]), 60)
    headers = {"content-type": "application/json"}
    if token:
        headers["authorization"] = f"Bearer {token}"
    began = time.monotonic()
    encoded = body if isinstance(body, bytes) else body and json.dumps(body).encode()
    local.connection.request(method, path, encoded, headers)
    reply = local.connection.getresponse()
    text = reply.read()
    if may_be_busy and reply.status == 503:
        if method == "GET":
            waited = time.monotonic() - began
            assert json.loads(text)["error"] == "busy" and waited >= LONGEST_WAIT, (path, text, waited)
        return json.loads(text)["error"]
    assert reply.status == status if status else reply.status < 300, (path, reply.status, text[:200])
    return json.loads(text) if text else None


def timed(what, *request):
    began = time.monotonic()
    reply = call(*request)
    print(f"{what}: {time.monotonic() - began:.3f} s", flush=True)
    return reply


def put_all(what, requests, clients=16):
    began = time.monotonic()
    with ThreadPoolExecutor(clients) as pool:
        count = len(list(pool.map(lambda request: call("PUT", *request), requests)))
    print(f"{count} {what}: {time.monotonic() - began:.1f} s", flush=True)


def long_id(kind, number):
    return f"{kind}-{number}".rjust(64, "x")


def ingredient(number):
    return {"ingredient": long_id("i", number % INGREDIENTS)}


def recipe(number):
    """Each recipe has the one before, so the last is 2,000 deep. Only the first has ingredient 0."""
    parts = [ingredient(1 + (number * PARTS + i) % (INGREDIENTS - 1)) for i in range(PARTS - 1)]
    parts.append({"recipe": recipe_id(number - 1)} if number else ingredient(0))
    swaps = {
        long_id("s", s): {
            "name": "s" * 200,
            "remove": parts[s : s + SWAPPED],
            "add": [ingredient(1 + (number + s * 97 + 2 * i) % (INGREDIENTS - 1)) for i in range(SWAPPED)],
        }
        for s in range(SWAPS)
    }
    return {"name": "r" * 200, "parts": parts, "is_fried": False, "swaps": swaps}


def recipe_id(number):
    """Outer recipes sort first, which makes the server go down the whole chain at once."""
    return long_id("r", f"{RECIPES - 1 - number:04}")


def product(*allergens):
    return {"name": "p" * 200, "supplier": "s" * 200, "allergens": {"contains": allergens}}


MENU = {"dishes": [{"recipe": recipe_id(RECIPES - 1 - d * 6)} for d in range(DISHES)]}


def buy_products(branches):
    put_all("products", [(f"/products/p{p}", product(*["milk"][: p % 2])) for p in range(PRODUCTS)])
    put_all("ingredients", [(f"/ingredients/{long_id('i', i)}", {"product": f"p{i}"}) for i in range(INGREDIENTS)])
    put_all("substitutions", [
        (f"/branches/{b}/substitutions/{long_id('i', 1 + i)}", {"product": f"p{INGREDIENTS + i}"})
        for b in branches for i in range(SUBSTITUTIONS)
    ])


def fill(buys_products=True):
    global token
    admin = call("POST", "/login", {"name": "admin", "password": "a long password"})
    token = admin["token"]
    branches = [f"b{b}" for b in range(BRANCHES)]
    put_all("branches", [(f"/branches/{b}", {"name": b}) for b in branches])
    call("PUT", f"/staff/{admin['id']}", {"is_chef": True, "is_buyer": True, "manages": branches})

    if buys_products:
        buy_products(branches)
    put_all("recipes", [(f"/recipes/{recipe_id(r)}", recipe(r)) for r in range(RECIPES)], clients=1)

    # Neighbouring fryers share a recipe, so traces have to cross all ten.
    put_all("fryers", [
        (f"/branches/{b}/fryers/f{f}", {
            "oil": long_id("i", 2),
            "recipes": [recipe_id(RECIPES - 1 - f * (FRIED - 1) - i) for i in range(FRIED)],
        })
        for b in branches for f in range(FRYERS)
    ])
    put_all("menus", [(f"/branches/{b}/publication", MENU) for b in branches], clients=1)


def check_rewrite():
    """Each swap of the deepest dish adds a helping less, which leaves their labels true."""
    rewritten = recipe(RECIPES - 1)
    for swap in rewritten["swaps"].values():
        swap["add"].pop()
    timed("rewriting a dish's swaps", "PUT", f"/recipes/{recipe_id(RECIPES - 1)}", rewritten)
    for b in range(BRANCHES):
        offered = [len(dish["swaps"]) for dish in call("GET", f"/branches/b{b}/menu")["dishes"]]
        assert offered == [0] + [SWAPS] * (DISHES - 1)


def check_import(recheck_seconds):
    """A catalogue that changes no dish mustn't keep a recall waiting for a recheck of each row."""
    unbought = range(INGREDIENTS + SUBSTITUTIONS, INGREDIENTS + SUBSTITUTIONS + IMPORTED)
    began = time.monotonic()
    put_all("products that nobody buys", [(f"/products/p{p}", product("fish")) for p in unbought])
    assert time.monotonic() - began < IMPORTED * recheck_seconds / 4, "each row rechecked the menus"


def dish_count(branch):
    return len(call("GET", f"/branches/{branch}/menu")["dishes"])


def amid(crowd, what, *request):
    """Sends the request while the whole crowd waits, and returns how many of them finish first."""
    with ThreadPoolExecutor(len(crowd)) as pool:
        sent = [pool.submit(call, *other, may_be_busy=True) for other in crowd]
        wait(sent, return_when=FIRST_COMPLETED)
        earlier = sum(other.done() for other in sent)
        timed(what, *request)
        ahead = sum(other.done() for other in sent) - earlier
    for other in sent:
        other.result()
    return ahead


def check_recall_amid(what, crowd):
    """A recall that waited for all of the crowd would get 503, and leave its dishes up."""
    path = f"/branches/b0/substitutions/{long_id('i', 1)}"
    ahead = amid(crowd, f"a substitution amid {what}", "PUT", path, {"product": "eggs"})
    assert ahead < CROWD / 2, f"the recall waited for {ahead} {what}"
    assert dish_count("b0") == 0
    call("PUT", path, {"product": f"p{INGREDIENTS}"})
    call("PUT", "/branches/b0/publication", MENU)


def largest_amendment(branch):
    """Publishes the first dishes again, with the labels that they have."""
    dishes = call("GET", f"/branches/{branch}/publication")["dishes"][:AMENDED]
    proposals = [
        {"recipe": dish["id"], "label": dish["label"], "swaps": [{"id": s["id"], "label": s["label"]} for s in dish["swaps"]]}
        for dish in dishes
    ]
    return "POST", f"/branches/{branch}/amendments", {"publish": proposals}


def check_heavy_crowd():
    """Amendments that can't all wait in memory are turned away at once, so a recall still has room."""
    method, path, amendment = largest_amendment("b1")
    padded = json.dumps(amendment).encode().ljust(1 << 20)
    began = time.monotonic()

    def is_turned_away(_):
        if call(method, path, padded, may_be_busy=True) == "busy":
            return time.monotonic() - began < LONGEST_WAIT

    with ThreadPoolExecutor(64) as pool:
        assert any(list(pool.map(is_turned_away, range(64)))), "they all waited"


def check_way_back():
    """Every dish is pulled."""
    assert len(timed("the largest page of pulls", "GET", "/pulls?limit=200")["pulls"]) == 200
    branch, entries, page = f"b{BRANCHES - 1}", [], {"next": ""}
    while "next" in page:
        page = call("GET", f"/pulls?branch={branch}&from={page['next']}")
        entries += page["pulls"]
    assert [entry["dish"]["id"] for entry in entries] == [dish["recipe"] for dish in MENU["dishes"]]

    indented = json.dumps({"publish": [entry["proposal"] for entry in entries[:AMENDED]]}, indent=4)
    timed("the largest amendment", "POST", f"/branches/{branch}/amendments", indented.encode(), 204)
    assert dish_count(branch) == AMENDED


def utc(seconds):
    return datetime.fromtimestamp(int(seconds), timezone.utc).strftime("%Y-%m-%dT%H:%M:%S.000Z")


if __name__ == "__main__":
    server = start()
    try:
        fill()
        top = f"/branches/b0/recipes/{recipe_id(RECIPES - 1)}"
        assert len(timed("menu", "GET", "/branches/b0/menu?free_of=eggs")["dishes"]) == DISHES
        assert timed("label", "GET", f"{top}/label")["contains"] == ["milk"]
        timed("publication", "GET", "/branches/b0/publication")
        timed("trace", "GET", f"{top}/trace?from=4900")
        began = time.monotonic()
        timed("a recipe's edit", "PUT", f"/recipes/{recipe_id(RECIPES - 1)}", recipe(RECIPES - 1) | {"name": "New"})
        check_import(recheck_seconds=time.monotonic() - began)
        check_rewrite()
        assert len(timed("a pull at each branch", "GET", "/pulls?limit=200")["pulls"]) == BRANCHES
        timed("a loop", "PUT", f"/recipes/{recipe_id(0)}", recipe(RECIPES - 1), 409)
        timed("deleting a product", "DELETE", f"/products/p{PRODUCTS - 1}")

        call("PUT", "/products/eggs", product("eggs"))
        check_recall_amid("recipes' edits", [
            ("PUT", f"/recipes/{recipe_id(r)}", recipe(r) | {"name": "New"}) for r in range(CROWD)
        ])
        check_recall_amid("publications", [("PUT", "/branches/b1/publication", MENU)] * CROWD)
        check_recall_amid("amendments", [largest_amendment("b1")] * CROWD)
        check_heavy_crowd()
        check_recall_amid("lists of pulls", [("GET", "/pulls?limit=200")] * CROWD)
        check_recall_amid("fryers' edits", [
            ("PUT", "/branches/b1/fryers/f0", {"oil": long_id("i", 2), "recipes": [recipe_id(r)]})
            for r in range(CROWD)
        ])
        timed("a substitution", "PUT", f"/branches/b0/substitutions/{long_id('i', 1)}", {"product": "eggs"})
        assert (dish_count("b0"), dish_count("b1")) == (0, DISHES)
        questions = [("GET", f"{top}/label"), ("GET", f"{top}/trace"), ("GET", "/pulls?limit=200")] * BRANCHES
        amid(questions, "a supplier's change that pulls every dish", "PUT", "/products/p0", product("peanuts"))
        source = call("GET", f"{top}/trace?allergen=peanuts")["sources"][0]
        assert len(source["path"]) == RECIPES
        timed("the first page of pulls", "GET", "/pulls", None, 200)

        server.kill()
        server.wait()
        server = start()
        assert all(dish_count(f"b{b}") == 0 for b in range(BRANCHES)), "a pull was lost"
        check_way_back()
        server.terminate()
        assert server.wait(30) == 0
    finally:
        server.kill()
