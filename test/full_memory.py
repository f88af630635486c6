#!/usr/bin/env python3
"""Fills the built server's memory, and then makes each kind of change that has to pull a dish."""
import sys
import time
from datetime import datetime, timezone

sys.dont_write_bytecode = True
from support.server import Client, log_in_admin, product, sign_up, start

diner = Client()
spare_ids = iter(range(19_900))  # within the quota of products


def recipe(*ingredients):
    return {"name": "A dish", "parts": [{"ingredient": id} for id in ingredients], "is_fried": False}


# Each of these puts peanuts in the dish of that name.
RECALLS = {
    "soup": ("/products/soup", product("peanuts")),
    "pie": ("/ingredients/pie", {"product": "peanut-oil"}),
    "salad": ("/branches/soho/substitutions/salad", {"product": "peanut-oil"}),
    "curry": ("/recipes/curry", recipe("curry", "peanut-oil")),
    "chips": ("/branches/soho/fryers/main", {"oil": "peanut-oil", "recipes": ["chips"]}),
}


def open_soho():
    """Returns someone who has every duty. The store always has room for an admin."""
    admin, cook = log_in_admin(), sign_up("cook")
    admin.put("/branches/soho", {"name": "Soho"})
    admin.put("/branches/leeds", {"name": "Leeds"})
    admin.put(f"/staff/{cook.id}", {"is_chef": True, "is_buyer": True, "manages": ["soho", "leeds"]})

    cook.put("/products/peanut-oil", product("peanuts"))
    cook.put("/ingredients/peanut-oil", {"product": "peanut-oil"})
    for id in RECALLS:
        cook.put(f"/products/{id}", product())
        cook.put(f"/ingredients/{id}", {"product": id})
        cook.put(f"/recipes/{id}", recipe(id))
    cook.put("/branches/soho/publication", {"dishes": [{"recipe": id} for id in RECALLS]})
    return cook


def fill_memory(cook):
    """The first refusal may be for memory that's about to be freed, so this waits for 20 in a row."""
    refusals = 0
    while refusals < 20:
        status, _ = cook.send("PUT", f"/products/{next(spare_ids):064}", product())
        assert status in (204, 507), status
        refusals = refusals + 1 if status == 507 else 0


def free_of_peanuts():
    return [dish["id"] for dish in diner.call("GET", "/branches/soho/menu?free_of=peanuts")["dishes"]]


def serve_stew(cook):
    """Leeds' stew is free of peanuts until a substitution ends. Returns when that is."""
    until = time.time() + 10
    end = datetime.fromtimestamp(until, timezone.utc).isoformat()
    cook.put("/branches/leeds/substitutions/peanut-oil", {"product": "pie", "until": end})
    cook.put("/recipes/stew", recipe("peanut-oil"))
    cook.put("/branches/leeds/publication", {"dishes": [{"recipe": "stew"}]})
    return until


def check_ending(until):
    """If the ending couldn't be saved, the read would first wait 10 s for it."""
    time.sleep(max(0, until - time.time()) + 0.01)
    began = time.monotonic()
    assert diner.call("GET", "/branches/leeds/menu")["dishes"] == []
    assert time.monotonic() - began < 9, "it wasn't saved"


# Less leaves no room to hash a password, and the quota of products can't fill much more.
server = start(memory="22M")
try:
    cook = open_soho()
    until = serve_stew(cook)
    fill_memory(cook)
    check_ending(until)
    for dish, (path, body) in RECALLS.items():
        fill_memory(cook)
        assert dish in free_of_peanuts()
        cook.put(path, body)
        assert dish not in free_of_peanuts()
finally:
    server.kill()
