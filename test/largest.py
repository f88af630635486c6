#!/usr/bin/env python3
"""Fills the built server to its quotas, times its costliest requests, and then kills it.

It opens only three branches, unless BRANCHES says otherwise.
"""
import json
import sys
import time
from concurrent.futures import ThreadPoolExecutor

sys.dont_write_bytecode = True
from support.crowds import CROWD, amid
from support.quotas import AMENDED, BRANCHES, DEEPEST, DISHES, INGREDIENTS, MENU, PRODUCTS, RECIPES, SUBSTITUTIONS, SWAPS
from support.quotas import fill, long_id, recipe, recipe_id
from support.server import LONGEST_WAIT, product, start

IMPORTED = 200


def check_rewrite(staff):
    """Each swap of the deepest dish adds a helping less, which leaves their labels true."""
    rewritten = recipe(RECIPES - 1)
    for swap in rewritten["swaps"].values():
        swap["add"].pop()
    staff.timed("rewriting a dish's swaps", "PUT", f"/recipes/{recipe_id(RECIPES - 1)}", rewritten)
    for b in range(BRANCHES):
        offered = [len(dish["swaps"]) for dish in staff.call("GET", f"/branches/b{b}/menu")["dishes"]]
        assert offered == [0] + [SWAPS] * (DISHES - 1)


def check_import(staff, recheck_seconds):
    """A catalogue that changes no dish mustn't keep a recall waiting for a recheck of each row."""
    unbought = range(INGREDIENTS + SUBSTITUTIONS, INGREDIENTS + SUBSTITUTIONS + IMPORTED)
    began = time.monotonic()
    staff.put_all("products that nobody buys", [(f"/products/p{p}", product("fish")) for p in unbought])
    assert time.monotonic() - began < IMPORTED * recheck_seconds / 4, "each row rechecked the menus"


def check_recall_amid(staff, what, crowd):
    """A recall that waited for all of the crowd would get 503, and leave its dishes up."""
    path = f"/branches/b0/substitutions/{long_id('i', 1)}"
    ahead = amid(staff, crowd, f"a substitution amid {what}", "PUT", path, {"product": "eggs"})
    assert ahead < CROWD / 2, f"the recall waited for {ahead} {what}"
    assert staff.dish_count("b0") == 0
    staff.call("PUT", path, {"product": f"p{INGREDIENTS}"})
    staff.call("PUT", "/branches/b0/publication", MENU)


def largest_amendment(staff, branch):
    """Publishes the first dishes again, with the labels that they have."""
    dishes = staff.call("GET", f"/branches/{branch}/publication")["dishes"][:AMENDED]
    proposals = [
        {"recipe": dish["id"], "label": dish["label"], "swaps": [{"id": s["id"], "label": s["label"]} for s in dish["swaps"]]}
        for dish in dishes
    ]
    return "POST", f"/branches/{branch}/amendments", {"publish": proposals}


def check_heavy_crowd(staff):
    """Amendments that can't all wait in memory are turned away at once, so a recall still has room."""
    method, path, amendment = largest_amendment(staff, "b1")
    padded = json.dumps(amendment).encode().ljust(1 << 20)
    began = time.monotonic()

    def is_turned_away(_):
        if staff.call(method, path, padded, may_be_busy=True) == "busy":
            return time.monotonic() - began < LONGEST_WAIT

    with ThreadPoolExecutor(64) as pool:
        assert any(list(pool.map(is_turned_away, range(64)))), "they all waited"


def check_way_back(staff):
    """Every dish is pulled."""
    assert len(staff.timed("the largest page of pulls", "GET", "/pulls?limit=200")["pulls"]) == 200
    branch, entries, page = f"b{BRANCHES - 1}", [], {"next": ""}
    while "next" in page:
        page = staff.call("GET", f"/pulls?branch={branch}&from={page['next']}")
        entries += page["pulls"]
    assert [entry["dish"]["id"] for entry in entries] == [dish["recipe"] for dish in MENU["dishes"]]

    indented = json.dumps({"publish": [entry["proposal"] for entry in entries[:AMENDED]]}, indent=4)
    staff.timed("the largest amendment", "POST", f"/branches/{branch}/amendments", indented.encode(), 204)
    assert staff.dish_count(branch) == AMENDED


server = start()
try:
    staff = fill()
    assert len(staff.timed("menu", "GET", "/branches/b0/menu?free_of=eggs")["dishes"]) == DISHES
    assert staff.timed("label", "GET", f"{DEEPEST}/label")["contains"] == ["milk"]
    staff.timed("publication", "GET", "/branches/b0/publication")
    staff.timed("trace", "GET", f"{DEEPEST}/trace?from=4900")
    began = time.monotonic()
    staff.timed("a recipe's edit", "PUT", f"/recipes/{recipe_id(RECIPES - 1)}", recipe(RECIPES - 1) | {"name": "New"})
    check_import(staff, recheck_seconds=time.monotonic() - began)
    check_rewrite(staff)
    assert len(staff.timed("a pull at each branch", "GET", "/pulls?limit=200")["pulls"]) == BRANCHES
    staff.timed("a loop", "PUT", f"/recipes/{recipe_id(0)}", recipe(RECIPES - 1), 409)
    staff.timed("deleting a product", "DELETE", f"/products/p{PRODUCTS - 1}")

    staff.call("PUT", "/products/eggs", product("eggs"))
    check_recall_amid(staff, "recipes' edits", [
        ("PUT", f"/recipes/{recipe_id(r)}", recipe(r) | {"name": "New"}) for r in range(CROWD)
    ])
    check_recall_amid(staff, "publications", [("PUT", "/branches/b1/publication", MENU)] * CROWD)
    check_recall_amid(staff, "amendments", [largest_amendment(staff, "b1")] * CROWD)
    check_heavy_crowd(staff)
    check_recall_amid(staff, "lists of pulls", [("GET", "/pulls?limit=200")] * CROWD)
    check_recall_amid(staff, "fryers' edits", [
        ("PUT", "/branches/b1/fryers/f0", {"oil": long_id("i", 2), "recipes": [recipe_id(r)]})
        for r in range(CROWD)
    ])
    staff.timed("a substitution", "PUT", f"/branches/b0/substitutions/{long_id('i', 1)}", {"product": "eggs"})
    assert (staff.dish_count("b0"), staff.dish_count("b1")) == (0, DISHES)
    questions = [("GET", f"{DEEPEST}/label"), ("GET", f"{DEEPEST}/trace"), ("GET", "/pulls?limit=200")] * BRANCHES
    amid(staff, questions, "a supplier's change that pulls every dish", "PUT", "/products/p0", product("peanuts"))
    source = staff.call("GET", f"{DEEPEST}/trace?allergen=peanuts")["sources"][0]
    assert len(source["path"]) == RECIPES
    staff.timed("the first page of pulls", "GET", "/pulls", None, 200)

    server.kill()
    server.wait()
    server = start()
    assert all(staff.dish_count(f"b{b}") == 0 for b in range(BRANCHES)), "a pull was lost"
    check_way_back(staff)
    server.terminate()
    assert server.wait(30) == 0
finally:
    server.kill()
