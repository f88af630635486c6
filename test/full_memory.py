#!/usr/bin/env python3
"""Fills the built server's memory, and then makes each kind of change that has to pull a dish."""
import http.client
import json
import os
import subprocess
import time
from datetime import datetime, timezone

connection = http.client.HTTPConnection("127.0.0.1", int(os.environ["PORT"]), 60)
spare_ids = iter(range(19_900))  # within the quota of products


def call(method, path, body=None, token=""):
    headers = {"content-type": "application/json"}
    if token:
        headers["authorization"] = f"Bearer {token}"
    connection.request(method, path, body and json.dumps(body).encode(), headers)
    reply = connection.getresponse()
    return reply.status, json.loads(reply.read() or "null")


def put(path, body, token):
    reply = call("PUT", path, body, token)
    assert reply[0] == 204, (path, reply)


def product(*allergens):
    return {"name": "p" * 200, "supplier": "s" * 200, "allergens": {"contains": allergens}}


def recipe(*ingredients):
    return {"name": "A dish", "parts": [{"ingredient": id} for id in ingredients], "is_fried": False}


# Each of these puts peanuts in the dish of that name.
RECALLS = {
    "soup": ("/products/soup", product("peanuts")),
    "pie": ("/ingredients/pie", {"product": "peanut-oil"}),
    "salad": ("/branches/soho/substitutions/salad", {"product": "peanut-oil"}),
    "curry": ("/recipes/curry", recipe("curry", "peanut-oil")),
    "chips": ("/branches/soho/fryers/main", {"oil": "peanut-oil", "recipes": ["chips"]}),
}


def open_soho():
    """Returns the token of someone who has every duty. The store always has room for an admin."""
    admin = call("POST", "/login", {"name": "admin", "password": "a long password"})[1]["token"]
    cook = call("POST", "/join", {"name": "cook", "password": "another long password"})[1]
    put("/branches/soho", {"name": "Soho"}, admin)
    put("/branches/leeds", {"name": "Leeds"}, admin)
    put(f"/staff/{cook['id']}", {"is_chef": True, "is_buyer": True, "manages": ["soho", "leeds"]}, admin)

    token = cook["token"]
    put("/products/peanut-oil", product("peanuts"), token)
    put("/ingredients/peanut-oil", {"product": "peanut-oil"}, token)
    for id in RECALLS:
        put(f"/products/{id}", product(), token)
        put(f"/ingredients/{id}", {"product": id}, token)
        put(f"/recipes/{id}", recipe(id), token)
    put("/branches/soho/publication", {"dishes": [{"recipe": id} for id in RECALLS]}, token)
    return token


def fill_memory(token):
    """The first refusal may be for memory that's about to be freed, so this waits for 20 in a row."""
    refusals = 0
    while refusals < 20:
        status, _ = call("PUT", f"/products/{next(spare_ids):064}", product(), token)
        assert status in (204, 507), status
        refusals = refusals + 1 if status == 507 else 0


def free_of_peanuts():
    return [dish["id"] for dish in call("GET", "/branches/soho/menu?free_of=peanuts")[1]["dishes"]]


def serve_stew(token):
    """Leeds' stew is free of peanuts until a substitution ends. Returns when that is."""
    until = time.time() + 10
    end = datetime.fromtimestamp(until, timezone.utc).isoformat()
    put("/branches/leeds/substitutions/peanut-oil", {"product": "pie", "until": end}, token)
    put("/recipes/stew", recipe("peanut-oil"), token)
    put("/branches/leeds/publication", {"dishes": [{"recipe": "stew"}]}, token)
    return until


def check_ending(until):
    """If the ending couldn't be saved, the read would first wait 10 s for it."""
    time.sleep(max(0, until - time.time()) + 0.01)
    began = time.monotonic()
    assert call("GET", "/branches/leeds/menu")[1]["dishes"] == []
    assert time.monotonic() - began < 9, "it wasn't saved"


# Less leaves no room to hash a password, and the quota of products can't fill much more.
settings = {"ADMIN_NAME": "admin", "ADMIN_PASSWORD": "a long password", "STET_MEMORY": "22M"}
server = subprocess.Popen(
    [os.environ["PROGRAM"]],
    env=os.environ | settings,
    stdout=subprocess.PIPE,
    stderr=open("server.log", "a"),
)
try:
    assert server.stdout.readline(), "the server didn't start"
    token = open_soho()
    until = serve_stew(token)
    fill_memory(token)
    check_ending(until)
    for dish, (path, body) in RECALLS.items():
        fill_memory(token)
        assert dish in free_of_peanuts()
        put(path, body, token)
        assert dish not in free_of_peanuts()
finally:
    server.kill()
