# Menus with traced allergens

This HTTP service keeps the allergen labels on one restaurant group's menus true. Chefs draft
recipes, buyers record suppliers' allergen lists, and managers publish each branch's menu. The
service derives every label through nested recipes and shared fryers. Diners can filter the live
menu by allergen, and staff can trace any label to its source.

This page uses a few words in its own way.
- A *duty* is being a chef, a buyer or a branch's manager. An admin gives people their duties.
- A recipe names *ingredients*. For each, a branch buys the group's usual *product*, unless a buyer
  has made a *substitution* there.
- A *swap* is a change that a diner may ask for, such as no cheese. It has a label of its own.
- When a change makes a published label false, the service *pulls* that dish or swap, which takes it
  off the live menu at once. A *recall* is a buyer's change that does this.
- An *amendment* is how a manager brings back, adds or removes a few dishes, and leaves the rest
  alone. Each amendment or whole publication is a new *edition* of the menu.

## Running it
Build the server and start it. The two settings create the first account, which is the admin's.

    stet build
    ADMIN_NAME=admin ADMIN_PASSWORD='a long password' tmp/main

Run this in another shell, with curl and Python. The admin takes on every duty and puts chips on a
menu. Then a new oil pulls them, and an amendment brings them back.

```sh
api=127.0.0.1:8080
login=$(curl -s $api/login --json '{"name":"admin","password":"a long password"}')
field() { echo "$login" | python3 -c "import json, sys; print(json.load(sys.stdin)['$1'])"; }
put() { curl -s -X PUT "$api$1" -H "Authorization: Bearer $(field token)" --json "$2"; }
post() { curl -s "$api$1" -H "Authorization: Bearer $(field token)" --json "$2"; }
get() { curl -s "$api$1" -H "Authorization: Bearer $(field token)"; }

put /branches/soho '{"name":"Soho"}'
put /staff/$(field id) '{"is_chef":true,"is_buyer":true,"manages":["soho"]}'
put /products/piper '{"name":"Maris Piper","supplier":"Acme","allergens":{"contains":[]}}'
put /products/rapeseed '{"name":"Rapeseed oil","supplier":"Acme","allergens":{"contains":[]}}'
put /ingredients/potato '{"product":"piper"}'
put /ingredients/oil '{"product":"rapeseed"}'
put /recipes/chips '{"name":"Chips","parts":[{"ingredient":"potato"}],"is_fried":true}'
put /branches/soho/fryers/main '{"oil":"oil","recipes":["chips"]}'
put /branches/soho/publication '{"dishes":[{"recipe":"chips"}]}'
curl -s "$api/branches/soho/menu?free_of=peanuts"  # The chips are listed.

put /products/groundnut '{"name":"Groundnut oil","supplier":"Acme","allergens":{"contains":["peanuts"]}}'
put /branches/soho/substitutions/oil '{"product":"groundnut"}'
curl -s $api/branches/soho/menu  # They're gone.
get /branches/soho/recipes/chips/trace
pulls=$(get /pulls?branch=soho)
echo "$pulls"  # The cause is the substitution for oil, and the proposal adds peanuts.

proposal=$(echo "$pulls" | python3 -c "import json, sys; print(json.dumps(json.load(sys.stdin)['pulls'][0]['proposal']))")
post /branches/soho/amendments "{\"publish\":[$proposal]}"
curl -s $api/branches/soho/menu  # They're back, and contain peanuts.
```

The server listens on `HOST` and `PORT` (127.0.0.1:8080), and saves in the folder `DATA` (data). When
you deploy it, set `HOSTS` to the names that it answers to. Give it at least 1 GB of memory, which
leaves room for a recall with every quota full.

## Labels
A label puts each allergen in one of four lists. From the weakest warning to the strongest, they are
`free_of`, `unknown`, `may_contain` and `contains`. The allergens are the 14 that UK and EU menus
have to declare: celery, crustaceans, eggs, fish, gluten, lupin, milk, molluscs, mustard, peanuts,
sesame, soya, sulphites and tree_nuts.

- Any rise in any allergen pulls a dish, whether it came from a substitution, a supplier's list, a
  recipe or a fryer.
- An ingredient with no product, or whose product has no allergen list, is unknown.
- A fried recipe contains its fryer's oil, and may contain whatever else goes in that fryer.
- Each mention of a part is one helping, so a swap has to remove them all to take it off the label.
- Changing what a swap removes or adds pulls it at every branch, even if its label is still true,
  since its published name may now mislead. It returns when a branch publishes it again.

## Buying
- A substitution's ingredient has to be *known*: it has a usual product, or is a part of a recipe, or
  is added by a swap, or is a fryer's oil at any branch. Otherwise it gets 400, with `field` set to
  `ingredient`. To work ahead of the chefs, record the usual product first.
- A substitution may have an `until`, such as `2027-03-01T06:00:00Z`. At that moment it *ends*, even
  if the server was stopped, and the branch buys whichever product is usual by then. That pulls any
  dish whose label it makes false, as deleting it would. Saving it again replaces its end, or takes
  the end away if `until` is left out.
- A recall reaches only products that are bought now. If a branch may still hold one that it has
  stopped buying, the buyer substitutes it there again.
- A misspelled id in `PUT /products/:id` or `PUT /ingredients/:id` can't be told from a new one, so
  it's saved, and pulls nothing. A change that's refused, as for a quota or for want of time or
  memory, pulls nothing either. After a recall, check that its dishes have left the menu.

## Bringing a dish back
`GET /pulls` lists each dish that's pulled or has a pulled swap, by branch and then in menu order.
- Each entry has its `branch`, and the `dish` as the publication shows it. A pull's `cause` is a
  `{kind, id}` that names the `product`, `ingredient`, `substitution`, `recipe` or `fryer` whose
  saving, deletion or ending pulled it.
- `proposal` is `{recipe, label, swaps: [{id, label}]}`, with today's labels. It has the dish's
  published swaps that can still be made.
- `adds` has the allergens whose warning would be stronger than as published, on the dish or a swap.
- `drops` has those whose warning would be weaker than it has been at any time since the dish was
  last published at that branch. The dish and each proposed swap are compared with themselves, and a
  time when one couldn't be made doesn't count. An allergen can be in both lists.

A dish that can't be made has only `branch` and `dish`. Give it a fryer, or remove it.

An amendment publishes proposals and removes dishes, up to 50 in all, as one new edition. A dish
that's published may be pulled, live or new. It gets today's names and just the swaps sent, and keeps
its place, or goes last if it's new. Every other dish stays as it is. If a label isn't exactly
today's, the answer is 409 `label_changed`, so read the list again. If a dish or a swap can't be
made, it's 409 `no_fryer`. Both name it in `field`, as in `burger.no-sauce`.

**Managers: check that the old stock and oil are gone before you accept a proposal with `drops`.**
Republishing the whole menu drops any warning that the records no longer call for, from every dish,
so use an amendment to bring one back.

## Routes
Bodies are JSON. You choose the ids, which have up to 64 lower-case letters, digits and hyphens. A
PUT creates or replaces, and answers 204. "Staff" means anyone with a duty.

| Route | Who | What it takes or returns |
|-|-|-|
| `GET /branches` | anyone | |
| `GET /branches/:branch/menu` | anyone | The live menu. Filter it with `?free_of=milk&free_of=eggs`. Dishes that suit only with a swap are apart, in `only_with_swap`. Each swap says what it `removes` and `adds`. |
| `POST /join`, `POST /login` | anyone | `{name, password}` returns your `id`, and a bearer `token`. |
| `POST /logout`, `DELETE /me` | yourself | |
| `PUT /branches/:branch` | admin | `{name}` |
| `GET /staff`, `PUT /staff/:id` | admin | `{is_chef, is_buyer, manages: [branch]}`. `{}` takes every duty away. |
| `PUT`, `DELETE /products/:id` | buyer | `{name, supplier, allergens: {contains, may_contain}}`. Leave out `allergens` if they're unknown. |
| `PUT`, `DELETE /ingredients/:id` | buyer | `{product}` is the usual one. |
| `PUT`, `DELETE /branches/:branch/substitutions/:ingredient` | buyer | `{product, until}`. `until` is optional, and is a UTC time in the future. The branch's list shows it. |
| `PUT`, `DELETE /recipes/:id` | chef | `{name, parts, is_fried, swaps: {id: {name, remove, add}}}`. `parts`, `remove` and `add` list `{"ingredient": id}` or `{"recipe": id}`. |
| `PUT`, `DELETE /branches/:branch/fryers/:id` | its manager | `{oil, recipes}`. The oil is an ingredient. |
| `PUT /branches/:branch/publication` | its manager | `{dishes: [{recipe, swaps: [id]}]}`. Leave out `swaps` to offer them all. |
| `GET /branches/:branch/publication` | staff | The whole menu. What has left it says when, in `pulled`, with its `actual` label and its `cause`. |
| `GET /pulls` | staff | What has been pulled, and what could replace it. It takes `?branch=`. |
| `POST /branches/:branch/amendments` | its manager | `{publish: [proposal], remove: [recipe]}` answers 204. Either list may be left out. |
| `GET /branches/:branch/recipes/:id/label` | staff | The label as it would be published now. It takes `?swap=`. |
| `GET /branches/:branch/recipes/:id/trace` | staff | Each source of that label, with its product and a path to it. It takes `?swap=` and `?allergen=`. |
| `GET /products`, `/ingredients`, `/recipes`, `/recipes/:id`, `/branches/:branch/substitutions`, `/branches/:branch/fryers` | staff | |
| `GET /healthz` | anyone | |

If a reply has `next`, send that as `?from=` for the rest. NOTES.md has the quotas and finer rules.

## Replacing a lost admin
If the admin's account is lost or closed, restart with a new name in `ADMIN_NAME`. A start that
creates an admin closes every earlier admin's account, as `DELETE /me` would. Their tokens and
password stop working, and their duties go. Other members, and all that the old admin recorded, stay,
so check `GET /staff` for duties that they gave to others.

A start that creates no admin closes none. So a new `ADMIN_PASSWORD` alone changes nothing, and nor
does a name that a member has, or that was ever an admin's.

## Upgrading
**Back up the folder `DATA` first, since an older release refuses the newer data.**
- Every start rechecks the saved menus, and pulls what has a false label. Those pulls have no
  `cause`, and nor do those of a release that didn't record one.
- A start doesn't look for swaps that were rewritten under an older release, or for recipes that
  contain themselves.
- For a pull from a release that didn't note later warnings, `drops` counts the published label, the
  `actual`, and everything from the first start of one that does. That start needs room to save them.
- Older releases left the earlier admins' accounts open. If you replaced an admin under one, do it
  once more, with another new name.

## What is proved
src/truth.stet says what a label should be, in terms of the stored recipes, swaps, products,
substitutions and fryers. A label is *true* if the food can be made at that branch, and the label
warns at least as strongly as everything that reaches it, at any depth of recipes and fryers.

The proofs are about what has been recorded, and they take the store's library at its word. They end
at the values that handlers receive and return, and they count a substitution until it's removed.

**Of the saved data, for every route:**
- Every live dish and swap has a true label.
- A recheck of the menus only pulls what has a false label, or a swap that the change rewrites. It
  changes nothing else, except to note the warnings of what's pulled.
- A change to what a swap removes or adds leaves that swap live at no branch.
- No recipe contains itself, even by a swap. Every change is checked for a loop, and it's proved that
  the check refuses just those that would make one.
- Each kind of data is changed only by those whose duty it is. Three things need no duty: pulling a
  dish or a swap, removing a substitution once its `until` has come, and giving up your own duties.
- Nothing that's pulled returns until its branch's manager publishes or amends the menu.
- A substitution is only saved for a known ingredient, and a known one is never refused as unknown.
  Substituting any other couldn't have made a label false.

**Of labels and menus:**
- A label that's derived for a dish or a swap hides no warning and invents none. Labelling a dish
  for a new menu fails only if it, or a swap that's offered with it, can't be made.
- A diner is shown no pulled dish or swap. Each has its published name and all four lists of its
  published label, and a swap's `removes` and `adds` are right.
- Under a filter, every entry of `dishes` and every swap is free of all that was named. No live dish
  or swap that suits is left out, and `only_with_swap` has just the dishes that need one.
- If a diner is told that something is free of an allergen, then every ingredient in it, in its oil
  and in whatever shares that oil has a product whose recorded list rules that allergen out.
  src/harms.stet says this in its own terms, as a check on truth.stet.

**Of pulls and amendments:**
- A pull's `at`, `actual` and `cause` stay as they are until a new edition.
- After every change, each pulled dish or swap that can be made has a note of every warning that it
  calls for, and none is forgotten within an edition. Rechecking a dish or a swap notes no other.
- An amendment that's accepted puts each dish that was sent live, with labels that were sent for it
  and that hide no warning and invent none. The dishes that it removes are gone, and every dish that
  it doesn't name is still there, unchanged.
- The search for pulls misses none at the branches that it's given, if it begins at the first page.
- A pulled dish has a proposal exactly if it can be made, and the proposal's labels hide no warning
  and invent none.
- If nothing has changed, an amendment of just that proposal passes every check on its contents,
  given a menu of up to 300 dishes with no swap listed twice.

**Of endings:**
- Ending what's overdue removes every substitution whose `until` has come, and leaves every other as
  it was. It makes no new edition, and leaves every live dish and swap with a true label.
- A read that looks for endings is given no substitution that was overdue at its branch when it
  began, even if the ending can't be saved. The live labels that it's given are true of the records
  that it's given.

## What is only tested
The tests compare traces, the diner's menu, the staff's and the list of pulls with a separate model,
over random edits, amendments, deletions, endings and restarts. They also put pulls, amendments and
endings through crashes and races, and endings through a full disk. None of the following is proved.
- **Requests.** Tests cover signing in, who may read what, and the limits on sizes. They also cover
  reading a request (including a diner's filter and an `until`), passing its values on, and writing
  the reply.
- **Quotas and references.** Every change is checked against the quotas. It's also checked that the
  products and recipes that other rows name exist, and aren't deleted.
- **Traces and pulls.** Tests cover traces, and which `at`, `actual` and `cause` a pull is given.
  For the list of pulls, they cover which branches it searches, how it's cut into pages, its `adds`
  and `drops`, and that a proposal keeps every swap that can be made.
- **Editions.** Tests cover the order and the names of an amendment's dishes, and that no swap that
  was sent is left out. They also check that a menu has at most 300 dishes, and lists no swap twice.
- **Endings.** Tests check that every route, and the job that saves endings, removes a substitution
  on time. They also check that a read sees what saving an ending would have left.
- **Starts.** Tests check that the recheck runs at the start. That a new admin closes the earlier
  ones' accounts is tested over random starts and crashes.
- **Time and memory.** Scripts run the built server with its quotas full. Labels, traces and the
  other large reads are tested in a crowd under valgrind, which stands for a machine that's some 6
  times slower. A page of pulls and an amendment are each tested there alone. To test a recall's room
  in memory, slow/every_route.py crowds each route with 6,000 connections, and then all of them at
  once.

These were measured with the quotas full.
- A change that pulls every dish at 100 branches took about 1 s, and the server 280 MB in all. Amid
  those crowds, it took up to 4 s, and the server up to 700 MB. In 1 GB, requests are refused for
  memory from 768 MB. With thousands of connections on every route at once, about one in 100 of a
  buyer's changes got 503 because the server's queue was full.
- Ending all 50,000 substitutions at once, which pulled every dish, took about 4 s and 330 MB.
- The deepest label or trace took about 0.2 s, a page of pulls 0.25 s to 0.9 s, and the largest
  amendment 0.4 s.
