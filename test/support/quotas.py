"""Fills the server to its quotas, with the largest rows that it takes.

It opens only three branches, unless BRANCHES says otherwise.
"""
import os

from .server import log_in_admin, product

BRANCHES = int(os.environ.get("BRANCHES", 3))
PRODUCTS, INGREDIENTS, RECIPES = 20_000, 10_000, 2_000
SUBSTITUTIONS, FRYERS, FRIED, DISHES = 500, 10, 100, 300
PARTS, SWAPS, SWAPPED, AMENDED = 50, 10, 10, 50


def long_id(kind, number):
    return f"{kind}-{number}".rjust(64, "x")


def ingredient(number):
    return {"ingredient": long_id("i", number % INGREDIENTS)}


def recipe(number):
    """Each recipe has the one before, so the last is 2,000 deep. Only the first has ingredient 0."""
    parts = [ingredient(1 + (number * PARTS + i) % (INGREDIENTS - 1)) for i in range(PARTS - 1)]
    parts.append({"recipe": recipe_id(number - 1)} if number else ingredient(0))
    swaps = {
        long_id("s", s): {
            "name": "s" * 200,
            "remove": parts[s : s + SWAPPED],
            "add": [ingredient(1 + (number + s * 97 + 2 * i) % (INGREDIENTS - 1)) for i in range(SWAPPED)],
        }
        for s in range(SWAPS)
    }
    return {"name": "r" * 200, "parts": parts, "is_fried": False, "swaps": swaps}


def recipe_id(number):
    """Outer recipes sort first, which makes the server go down the whole chain at once."""
    return long_id("r", f"{RECIPES - 1 - number:04}")


MENU = {"dishes": [{"recipe": recipe_id(RECIPES - 1 - d * 6)} for d in range(DISHES)]}
DEEPEST = f"/branches/b0/recipes/{recipe_id(RECIPES - 1)}"


def buy_products(admin, branches):
    admin.put_all("products", [(f"/products/p{p}", product(*["milk"][: p % 2])) for p in range(PRODUCTS)])
    admin.put_all("ingredients", [(f"/ingredients/{long_id('i', i)}", {"product": f"p{i}"}) for i in range(INGREDIENTS)])
    admin.put_all("substitutions", [
        (f"/branches/{b}/substitutions/{long_id('i', 1 + i)}", {"product": f"p{INGREDIENTS + i}"})
        for b in branches for i in range(SUBSTITUTIONS)
    ])


def fill(buys_products=True):
    """Returns the admin, who has every duty."""
    admin = log_in_admin()
    branches = [f"b{b}" for b in range(BRANCHES)]
    admin.put_all("branches", [(f"/branches/{b}", {"name": b}) for b in branches])
    admin.call("PUT", f"/staff/{admin.id}", {"is_chef": True, "is_buyer": True, "manages": branches})

    if buys_products:
        buy_products(admin, branches)
    admin.put_all("recipes", [(f"/recipes/{recipe_id(r)}", recipe(r)) for r in range(RECIPES)], at_once=1)

    # Neighbouring fryers share a recipe, so traces have to cross all ten.
    admin.put_all("fryers", [
        (f"/branches/{b}/fryers/f{f}", {
            "oil": long_id("i", 2),
            "recipes": [recipe_id(RECIPES - 1 - f * (FRIED - 1) - i) for i in range(FRIED)],
        })
        for b in branches for f in range(FRYERS)
    ])
    admin.put_all("menus", [(f"/branches/{b}/publication", MENU) for b in branches], at_once=1)
    return admin
