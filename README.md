# Menus with traced allergens

An HTTP service for one restaurant group. Chefs draft recipes and swaps, buyers record suppliers'
allergen lists, and managers publish each branch's menu. The service derives every label through
nested recipes and shared fryers, and pulls a dish as soon as a change makes its label false.

## Running it

    stet build
    ADMIN_NAME=admin ADMIN_PASSWORD='a long password' tmp/main

It listens on `HOST` and `PORT` (127.0.0.1:8080), and saves in the folder `DATA` (data). Set `HOSTS`
to the names that it answers to when it's deployed. The two admin settings create the first account.

In another shell, with curl and Python, the admin takes on every duty and puts chips on a menu:

```sh
api=127.0.0.1:8080
login=$(curl -s $api/login --json '{"name":"admin","password":"a long password"}')
field() { echo "$login" | python3 -c "import json, sys; print(json.load(sys.stdin)['$1'])"; }
put() { curl -s -X PUT "$api$1" -H "Authorization: Bearer $(field token)" --json "$2"; }

put /branches/soho '{"name":"Soho"}'
put /staff/$(field id) '{"is_chef":true,"is_buyer":true,"manages":["soho"]}'
put /products/piper '{"name":"Maris Piper","supplier":"Acme","allergens":{"contains":[]}}'
put /products/rapeseed '{"name":"Rapeseed oil","supplier":"Acme","allergens":{"contains":[]}}'
put /ingredients/potato '{"product":"piper"}'
put /ingredients/oil '{"product":"rapeseed"}'
put /recipes/chips '{"name":"Chips","parts":[{"ingredient":"potato"}],"is_fried":true}'
put /branches/soho/fryers/main '{"oil":"oil","recipes":["chips"]}'
put /branches/soho/publication '{"dishes":[{"recipe":"chips"}]}'
curl -s "$api/branches/soho/menu?free_of=peanuts"  # The chips are listed.

put /products/groundnut '{"name":"Groundnut oil","supplier":"Acme","allergens":{"contains":["peanuts"]}}'
put /branches/soho/substitutions/oil '{"product":"groundnut"}'
curl -s $api/branches/soho/menu  # They're gone, until the menu is published again.
curl -s $api/branches/soho/recipes/chips/trace -H "Authorization: Bearer $(field token)"
```

## Labels
A label puts each allergen in one of four lists: `contains`, `may_contain`, `unknown` or `free_of`.
The allergens are celery, crustaceans, eggs, fish, gluten, lupin, milk, molluscs, mustard, peanuts,
sesame, soya, sulphites and tree_nuts.

- A recipe names *ingredients*. A branch buys the group's usual *product* for each, or a substitute.
- An ingredient with no product, or whose product has no allergen list, is unknown.
- A fried recipe contains its fryer's oil, and may contain whatever else goes in that fryer.

## Routes
Bodies are JSON. You choose ids, of up to 64 lower-case letters, digits and hyphens. A PUT creates or
replaces, and answers 204. "Staff" is anyone with a duty.

| Route | Who | |
|-|-|-|
| `GET /branches` | anyone | |
| `GET /branches/:branch/menu` | anyone | The live menu. Filter it with `?free_of=milk&free_of=eggs`. Dishes that suit only with a swap are apart, in `only_with_swap`. Each swap says what it `removes` and `adds`. |
| `POST /join`, `POST /login` | anyone | `{name, password}` returns your `id`, and a bearer `token`. |
| `POST /logout`, `DELETE /me` | yourself | |
| `PUT /branches/:branch` | admin | `{name}` |
| `GET /staff`, `PUT /staff/:id` | admin | `{is_chef, is_buyer, manages: [branch]}`. `{}` takes every duty away. |
| `PUT`, `DELETE /products/:id` | buyer | `{name, supplier, allergens: {contains, may_contain}}`. Leave out `allergens` if they're unknown. |
| `PUT`, `DELETE /ingredients/:id` | buyer | `{product}` is the usual one. |
| `PUT`, `DELETE /branches/:branch/substitutions/:ingredient` | buyer | `{product}` |
| `PUT`, `DELETE /recipes/:id` | chef | `{name, parts, is_fried, swaps: {id: {name, remove, add}}}`. `parts`, `remove` and `add` list `{"ingredient": id}` or `{"recipe": id}`. |
| `PUT`, `DELETE /branches/:branch/fryers/:id` | its manager | `{oil, recipes}`. The oil is an ingredient. |
| `PUT /branches/:branch/publication` | its manager | `{dishes: [{recipe, swaps: [id]}]}`. Leave out `swaps` to offer them all. |
| `GET /branches/:branch/publication` | staff | The whole menu. What has left it says when, in `pulled`, with its `actual` label. |
| `GET /branches/:branch/recipes/:id/label` | staff | The label as it would be published now. It takes `?swap=`. |
| `GET /branches/:branch/recipes/:id/trace` | staff | Each source of that label, with its product and a path to it. It takes `?swap=` and `?allergen=`. |
| `GET /products`, `/ingredients`, `/recipes`, `/recipes/:id`, `/branches/:branch/substitutions`, `/branches/:branch/fryers` | staff | |
| `GET /healthz` | anyone | |

If a reply has `next`, send that as `?from=` for the rest. NOTES.md has the quotas and finer rules.

## How sure it is
**Proved:**
- Given the links between a kitchen's ingredients, recipes and fryers, a recipe is free of an
  allergen only if everything that leads to it is known to be, at any depth. No warning is invented.
- A recheck of a menu keeps a dish or a swap live exactly if it was live, can still be made, and has
  a published label that warns at least as strongly as the label derived now.
- A diner is shown no pulled dish or swap, and each `free_of` list is the published one. Under a
  filter, every entry of `dishes` and every swap is free of all that was named, and no live dish that
  suits as it's written is left out.

**Checked on every change, before it's saved:** no recipe contains itself, each kind of data is
changed only by those whose duty it is, and nothing pulled returns without a new edition of the menu.

**Only tested:** building those links from the stored recipes, purchases and fryers, and combining a
dish's or a swap's parts into its label; that each change rechecks every menu that it affects;
reading a diner's filter; and traces. Those are compared with a separate model, over random changes.
Also tested are who may read what, pulls under crashes and races, and the built server with its
quotas full. There, a change that pulls every dish at 100 branches took 1.3 s, and the server's
memory peaked at about 600 MB.
